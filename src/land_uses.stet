// Checks a job's list of land uses, and looks them up by their codes.

import ./problem { Problem }

// A land-use code, and how densely homes stand on it compared with the others. A weight of 0
// excludes it, as does leaving it out of the list. `ceiling` is the most homes on one whole cell of
// it, and is at least 1. Without one there's no limit.
pub data LandUse { code: i32, weight: F64, ceiling: Int? = none }

pub spec fn are_good_uses(uses: [LandUse]) -> Bool {
  uses.all(use => has_good_numbers(use)) and uses.all_distinct(use => use.code)
}

pub spec fn has_good_numbers(use: LandUse) -> Bool {
  0.0 <= use.weight < F64.infinity()
    and if use.ceiling is some(ceiling) { ceiling >= 1 } else { true }
}

pub spec fn is_bad_use(uses: [LandUse], index: Int) -> Bool {
  use = uses.get(index) else return false
  not has_good_numbers(use) or any i in 0..index { uses[i].code == use.code }
}

pub spec fn have_no_ceiling(uses: [LandUse]) -> Bool {
  every use in uses { use.ceiling is none }
}

// `free` is the same list as `uses`, with no ceilings.
pub spec fn lack_only_ceilings(free: [LandUse], uses: [LandUse]) -> Bool {
  free.size == uses.size
    and every i, use in uses { identical(free[i], LandUse { ..use, ceiling: none }) }
}

// The land uses, and their indexes by code, since a job may list one for each of its parcels.
pub type LandUseIndex {
  pub readonly uses: [LandUse],
  by_code: Map<Int, Int>,
  pub readonly has_ceilings: Bool,
}

pub spec fn LandUseIndex.is_valid(self) -> Bool {
  are_good_uses(@uses) and is_index_of(@by_code, @uses) and @has_ceilings != have_no_ceiling(@uses)
}

spec fn is_index_of(by_code: Map<Int, Int>, uses: [LandUse]) -> Bool {
  (every index, use in uses { by_code.get(Int(use.code)) == index }) and every code, _ in by_code {
    any use in uses { use.code == code }
  }
}

pub fn LandUseIndex.new(uses: [LandUse]) -> LandUseIndex fails Problem {
  claim succeeds == are_good_uses(uses)
  claim if succeeds { result.is_valid() and identical(result.uses, uses) }
  claim if fails problem { problem is :bad_land_use(index) and is_bad_use(uses, index) }

  var by_code = Map<Int, Int>()
  for index, use in uses {
    invariant are_good_uses(uses[..index]) and is_index_of(by_code, uses[..index])

    if not (use.weight.is_finite() and use.weight >= 0.0) { fail :bad_land_use(index) }
    if use.ceiling is some(ceiling) and ceiling < 1 { fail :bad_land_use(index) }
    if by_code.has(Int(use.code)) { fail :bad_land_use(index) }
    by_code[Int(use.code)] = index
  }

  LandUseIndex { uses, by_code, has_ceilings: uses.any(use => use.ceiling is not none) }
}

// Returns none unless the code is listed with a weight above 0.
pub fn LandUseIndex.get(self, code: F64) -> LandUse? {
  proved require @is_valid()
  claim identical(result, @uses.first_where(use => F64(use.code) == code and use.weight > 0.0))

  whole = try code.to_int(-(1 << 31), (1 << 31) - 1)
  use = @uses[try @by_code.get(whole)]
  if F64(whole) == code and use.weight > 0.0 { use } else { none }
}

// Places a district's homes when some of its cells have a ceiling.

import ./placement { Placement, are_fair, homes_at, place, to_placements }
import ./problem { Problem }
import ./rooms { Filling, Lot, all_fit, fill, last_round, total_room, total_weight }
import ./site { Site }

pub spec fn sites_in(lots: [Lot]) -> [Site] { lots.map(lot => lot.site) }

spec fn are_apart(lots: [Lot]) -> Bool { lots.all_distinct(lot => (lot.site.row, lot.site.column)) }

// Each placement has homes, and is on a lot with room for them.
pub spec fn are_on_lots(placements: [Placement], lots: [Lot]) -> Bool {
  every at in placements {
    any lot in lots {
      lot.site.row == at.row and lot.site.column == at.column and 0 < at.homes <= lot.room
    }
  }
}

// The lots that the rounds fill get exactly their room, and the others their shares of the rest.
pub spec fn follow_rounds(placements: [Placement], homes: Int, lots: [Lot]) -> Bool {
  last = last_round([], lots, homes)
  (every lot in last.full { homes_at(placements, lot.site) == lot.room })
    and are_fair(placements, last.left, sites_in(last.open))
}

pub fn place_within(homes: Int, lots: [Lot]) -> List<Placement> fails Problem {
  proved require homes >= 0 and not lots.is_empty() and are_apart(lots)

  claim if any lot in lots { lot.site.weight.overflows() } {
    fails :overflow
  } else if total_room(lots) < homes {
    fails :too_little_room(room) and room == total_room(lots)
  } else {
    succeeds
  }

  claim if succeeds { result.sum(placement => placement.homes) == homes }
  claim if succeeds { are_on_lots(result, lots) }
  claim if succeeds { result.all_distinct(at => (at.row, at.column)) }
  claim if succeeds { follow_rounds(result, homes, lots) }
  claim if succeeds and all_fit(homes, lots) {
    result == place(homes, lots.map(lot => lot.site)) and are_fair(result, homes, sites_in(lots))
  }

  if lots.any(lot => lot.site.weight.overflows()) { fail :overflow }
  room = lots.sum(lot => i128(lot.room))
  if room < homes { fail :too_little_room(Int(room)) }

  // A full lot's homes are whole already, so it carries no rounding to the lots after it, and the
  // open ones can be placed as if they were alone.
  Filling { full, open, left } = fill(homes, lots)
  proof parts_are_apart(full, open, lots)
  shared = place(left, open.map(lot => lot.site))
  filled = to_placements(full.map(lot => lot.site), full.map(lot => Int(lot.room)))

  proof shares_stay_in_rooms(shared, left, open)
  proof within_rooms(filled, full)
  proof parts_join(shared, filled, full, open, lots, left)
  shared + filled
}

spec fn share_no_cell(full: [Lot], open: [Lot]) -> Bool {
  every a in full {
    every b in open { a.site.row != b.site.row or a.site.column != b.site.column }
  }
}

proof fn parts_are_apart(full: [Lot], open: [Lot], lots: [Lot]) {
  require are_apart(lots), is_permutation(full + open, lots)

  claim are_apart(full) and are_apart(open) and share_no_cell(full, open)
  claim every lot in full {
    any other in lots { identical(lot, other) }
  }

  claim every lot in open {
    any other in lots { identical(lot, other) }
  }
}

spec fn are_on_sites(placements: [Placement], sites: [Site]) -> Bool {
  every at in placements {
    at.homes > 0 and any site in sites { site.row == at.row and site.column == at.column }
  }
}

proof fn within_rooms(placements: [Placement], lots: [Lot]) {
  require are_on_sites(placements, sites_in(lots))
  require every lot in lots { homes_at(placements, lot.site) <= lot.room }
  claim are_on_lots(placements, lots)
}

// A room is whole, so rounding a share that's at most the room can't pass it.
proof fn shares_stay_in_rooms(placements: [Placement], homes: Int, lots: [Lot]) {
  require all_fit(homes, lots), are_fair(placements, homes, sites_in(lots))
  require are_on_sites(placements, sites_in(lots))
  claim are_on_lots(placements, lots)

  spec whole = total_weight(lots)
  prove every lot in lots {
    homes_at(placements, lot.site) * whole < lot.room * whole + whole
  }
}

proof fn parts_join(
  shared: [Placement],
  filled: [Placement],
  full: [Lot],
  open: [Lot],
  lots: [Lot],
  left: Int,
) {
  require are_apart(lots), is_permutation(full + open, lots)
  require are_on_lots(shared, open), are_on_lots(filled, full)
  require shared.all_distinct(at => (at.row, at.column)),
    filled.all_distinct(at => (at.row, at.column))
  require are_fair(shared, left, sites_in(open))
  require every lot in full { homes_at(filled, lot.site) == lot.room }

  spec all = shared + filled
  claim are_on_lots(all, lots) and all.all_distinct(at => (at.row, at.column))
  claim are_fair(all, left, sites_in(open))
  claim every lot in full { homes_at(all, lot.site) == lot.room }

  parts_are_apart(full, open, lots)
}

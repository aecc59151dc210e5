// Places a district's homes on its sites, by their weights alone.

import ./problem { Cell, Problem }
import ./site { Site, are_apart, total_site_weight, without_limits }
import ./split { is_near_share, split }
import ./z_order { z_order, z_order_has_no_ties }

pub data Placement { row: Int, column: Int, homes: Int }

pub spec fn homes_at(placements: [Placement], site: Site) -> Int {
  placements.sum(at => if at.row == site.row and at.column == site.column { at.homes } else { 0 })
}

// Each placement has homes, and is on one of the sites.
pub spec fn are_on_sites(placements: [Placement], sites: [Site]) -> Bool {
  every at in placements {
    at.homes > 0 and any site in sites { site.row == at.row and site.column == at.column }
  }
}

// Each site's homes are less than 1 from its share.
pub spec fn are_fair(placements: [Placement], homes: Int, sites: [Site]) -> Bool {
  whole = total_site_weight(sites)
  every site in sites {
    is_near_share(homes_at(placements, site), homes, site.weight.value(), whole)
  }
}

// Gives each site its share of the homes, whatever its room.
pub fn place(homes: Int, take sites: List<Site>) -> List<Placement> fails Problem {
  require homes >= 0, not sites.is_empty()
  proved require are_apart(sites)

  claim if any site in old sites { site.weight.overflows() } { fails :overflow } else { succeeds }

  claim if succeeds { result.sum(placement => placement.homes) == homes }
  claim if succeeds { are_on_sites(result, old sites) }
  claim if succeeds { result.all_distinct(at => (at.row, at.column)) }
  claim if succeeds { are_fair(result, homes, old sites) }

  if sites.any(site => site.weight.overflows()) { fail :overflow }

  ordered = in_z_order(sites)
  placements = to_placements(ordered, split(homes, ordered.map(site => site.weight)))
  spec whole = total_site_weight(old sites)
  prove every site in ordered {
    is_near_share(homes_at(placements, site), homes, site.weight.value(), whole)
  }

  placements
}

fn in_z_order(take sites: List<Site>) -> List<Site> {
  claim is_permutation(result, old sites) and result.sorted(is_earlier)

  sites.sort_by_int(site => z_order(site.row, site.column))
  sites
}

spec fn is_earlier(a: Site, b: Site) -> Bool { z_order(a.row, a.column) < z_order(b.row, b.column) }

spec fn positions(sites: [Site]) -> [Cell] {
  sites.map(site => Cell { row: site.row, column: site.column })
}

// The placements of the cells that get any of these shares, in the same order.
spec fn listing(cells: [Cell], shares: [Int]) -> [Placement] {
  homes = shares.last() else return []
  earlier = listing(cells, shares[..shares.size - 1])
  Cell { row, column } = cells.get(shares.size - 1) else return earlier
  if 0 < homes <= Int.max_value() { earlier + [Placement { row, column, homes }] } else { earlier }
}

// Gives each site the share at the same index, and leaves out those that get none.
pub fn to_placements(sites: [Site], shares: [Int]) -> List<Placement> {
  require shares.size == sites.size
  proved require every share in shares { share >= 0 }
  proved require are_apart(sites)

  claim result == listing(positions(sites), shares)
  claim result.sum(placement => placement.homes) == shares.sum()
  claim are_on_sites(result, sites)
  claim result.all_distinct(at => (at.row, at.column))
  claim every i, site in sites { homes_at(result, site) == shares[i] }

  var placements = List<Placement>()
  for i, site in sites {
    invariant every j, other in sites {
      homes_at(placements, other) == if j < i { shares[j] } else { 0 }
    }

    invariant placements.sum(placement => placement.homes) == shares[..i].sum()

    if shares[i] > 0 {
      placements.push(Placement { row: site.row, column: site.column, homes: shares[i] })
    }
  }

  placements
}

// The sites' rooms make no difference to `place`, not even to the placements' order.
pub proof fn rooms_are_ignored(homes: Int, sites: [Site]) {
  require homes >= 0, not sites.is_empty(), are_apart(sites)
  claim if place(homes, sites) returns limited {
    if place(homes, without_limits(sites)) returns free { limited == free }
  }

  spec limited = in_z_order(sites)
  spec free = in_z_order(without_limits(sites))
  orders_agree(sites, limited, free)
  prove identical(limited.map(site => site.weight), free.map(site => site.weight))
  prove positions(limited) == positions(free)
}

// No two cells tie in the z order, so there's only one way to sort them.
proof fn orders_agree(sites: [Site], limited: [Site], free: [Site]) {
  require are_apart(sites)
  require is_permutation(limited, sites), limited.sorted(is_earlier)
  require is_permutation(free, without_limits(sites)), free.sorted(is_earlier)
  claim identical(free, without_limits(limited))

  permutation_map(limited, sites, site => site.without_limit())
  prove every i in 1..limited.size { is_earlier(limited[i - 1], limited[i]) } by {
    z_order_has_no_ties(
      limited[i - 1].row,
      limited[i - 1].column,
      limited[i].row,
      limited[i].column,
    )
  }

  // So dropping the rooms after sorting gives the one sorted order of the sites without them.
  permutation_sorted(free, without_limits(limited), is_earlier)
}

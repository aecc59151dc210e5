// Places a district's homes on its sites, by their weights alone.

import ./problem { Problem }
import ./site { Site }
import ./split { is_near_share, split }
import ./z_order { z_order }

pub data Placement { row: Int, column: Int, homes: Int }

pub spec fn homes_at(placements: [Placement], site: Site) -> Int {
  placements.sum(at => if at.row == site.row and at.column == site.column { at.homes } else { 0 })
}

// Each site's homes are less than 1 from its true share.
pub spec fn are_fair(placements: [Placement], homes: Int, sites: [Site]) -> Bool {
  whole = sites.sum(site => site.weight.value())
  every site in sites {
    is_near_share(homes_at(placements, site), homes, site.weight.value(), whole)
  }
}

pub fn place(homes: Int, take sites: List<Site>) -> List<Placement> fails Problem {
  require homes >= 0, not sites.is_empty()
  proved require sites.all_distinct(site => (site.row, site.column))

  claim if any site in old sites { site.weight.overflows() } { fails :overflow } else { succeeds }

  claim if succeeds { result.sum(placement => placement.homes) == homes }
  claim if succeeds {
    every at in result {
      at.homes > 0 and any site in old sites { site.row == at.row and site.column == at.column }
    }
  }

  claim if succeeds { result.all_distinct(at => (at.row, at.column)) }
  claim if succeeds { are_fair(result, homes, old sites) }

  if sites.any(site => site.weight.overflows()) { fail :overflow }

  sites.sort_by_int(site => z_order(site.row, site.column))
  placements = to_placements(sites, split(homes, sites.map(site => site.weight)))
  spec whole = (old sites).sum(site => site.weight.value())
  prove every site in sites {
    is_near_share(homes_at(placements, site), homes, site.weight.value(), whole)
  }

  placements
}

// Gives each site the share at the same index, and leaves out those that get none.
pub fn to_placements(sites: [Site], shares: [Int]) -> List<Placement> {
  require shares.size == sites.size
  proved require every share in shares { share >= 0 }
  proved require sites.all_distinct(site => (site.row, site.column))

  claim result.sum(placement => placement.homes) == shares.sum()
  claim every at in result {
    at.homes > 0 and any site in sites { site.row == at.row and site.column == at.column }
  }

  claim result.all_distinct(at => (at.row, at.column))
  claim every i, site in sites { homes_at(result, site) == shares[i] }

  var placements = List<Placement>()
  for i, site in sites {
    invariant every j, other in sites {
      homes_at(placements, other) == if j < i { shares[j] } else { 0 }
    }

    invariant placements.sum(placement => placement.homes) == shares[..i].sum()

    if shares[i] > 0 {
      placements.push(Placement { row: site.row, column: site.column, homes: shares[i] })
    }
  }

  placements
}

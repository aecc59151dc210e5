// Places a district's homes when some of its cells have a ceiling.

import ./placement { Placement, are_fair, are_on_sites, homes_at, place, to_placements }
import ./problem { Problem }
import ./rooms { Filling, all_fit, fill, last_round }
import ./site { Site, are_apart, total_room, total_site_weight }

// Each placement has homes, and is on a site with room for them.
pub spec fn are_within_rooms(placements: [Placement], sites: [Site]) -> Bool {
  every at in placements {
    any site in sites {
      site.row == at.row and site.column == at.column and 0 < at.homes <= site.room
    }
  }
}

// The sites that the rounds fill get exactly their room, and the others their shares of the rest.
pub spec fn follow_rounds(placements: [Placement], homes: Int, sites: [Site]) -> Bool {
  last = last_round([], sites, homes)
  (every site in last.full { homes_at(placements, site) == site.room })
    and are_fair(placements, last.left, last.open)
}

pub fn place_within(homes: Int, take sites: List<Site>) -> List<Placement> fails Problem {
  proved require homes >= 0 and not sites.is_empty() and are_apart(sites)

  spec given = old sites
  claim if any site in given { site.weight.overflows() } {
    fails :overflow
  } else if total_room(given) < homes {
    fails :too_little_room(room) and room == total_room(given)
  } else {
    succeeds
  }

  claim if succeeds { result.sum(placement => placement.homes) == homes }
  claim if succeeds { are_within_rooms(result, given) }
  claim if succeeds { result.all_distinct(at => (at.row, at.column)) }
  claim if succeeds { follow_rounds(result, homes, given) }
  claim if succeeds and all_fit(homes, given) {
    result == place(homes, given) and are_fair(result, homes, given)
  }

  if sites.any(site => site.weight.overflows()) { fail :overflow }
  room = sites.sum(site => i128(site.room))
  if room < homes { fail :too_little_room(Int(room)) }

  // A full site's homes are whole already, so it carries no rounding to the sites after it, and the
  // open ones can be placed as if they were alone.
  Filling { full, open, left } = fill(homes, sites)
  proof parts_are_apart(full, open, given)
  spec unfilled = open
  shared = place(left, open)
  filled = to_placements(full, full.map(site => Int(site.room)))

  proof shares_stay_in_rooms(shared, left, unfilled)
  proof homes_within_rooms(filled, full)
  proof parts_join(shared, filled, full, unfilled, given, left)
  shared + filled
}

spec fn share_no_cell(full: [Site], open: [Site]) -> Bool {
  every a in full {
    every b in open { a.row != b.row or a.column != b.column }
  }
}

proof fn parts_are_apart(full: [Site], open: [Site], sites: [Site]) {
  require are_apart(sites), is_permutation(full + open, sites)

  claim are_apart(full) and are_apart(open) and share_no_cell(full, open)
  claim every site in full {
    any other in sites { identical(site, other) }
  }

  claim every site in open {
    any other in sites { identical(site, other) }
  }
}

proof fn homes_within_rooms(placements: [Placement], sites: [Site]) {
  require are_on_sites(placements, sites)
  require every site in sites { homes_at(placements, site) <= site.room }
  claim are_within_rooms(placements, sites)
}

// A room is whole, so rounding a share that's at most the room can't pass it.
proof fn shares_stay_in_rooms(placements: [Placement], homes: Int, sites: [Site]) {
  require all_fit(homes, sites), are_fair(placements, homes, sites)
  require are_on_sites(placements, sites)
  claim are_within_rooms(placements, sites)
}

proof fn parts_join(
  shared: [Placement],
  filled: [Placement],
  full: [Site],
  open: [Site],
  sites: [Site],
  left: Int,
) {
  require are_apart(sites), is_permutation(full + open, sites)
  require are_within_rooms(shared, open), are_within_rooms(filled, full)
  require shared.all_distinct(at => (at.row, at.column)),
    filled.all_distinct(at => (at.row, at.column))
  require are_fair(shared, left, open)
  require every site in full { homes_at(filled, site) == site.room }

  spec all = shared + filled
  claim are_within_rooms(all, sites) and all.all_distinct(at => (at.row, at.column))
  claim are_fair(all, left, open)
  claim every site in full { homes_at(all, site) == site.room }

  parts_are_apart(full, open, sites)
}

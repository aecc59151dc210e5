// Works out each cell's room, and which cells are filled to it.

import big { Integer, exponents_add, power, power_of_two_is_shift }
import ./amount { Amount }
import ./coverage { Cover, whole_cell }
import ./site { Room, Site, no_limit, total_room, total_site_weight }
import ./site_weight { Unit }

// The ceiling times the covered fraction, to the nearest whole number, with a half going up.
pub fn room_of(ceiling: Int?, cover: Cover) -> Room {
  proved require (ceiling else 1) >= 1

  claim if ceiling is some(most) {
    -whole_cell < 2 * (result * whole_cell - most * cover) <= whole_cell and result <= most
  } else {
    result == no_limit
  }

  most = ceiling else return no_limit
  Int((i128(most) * cover + whole_cell / 2) / whole_cell)
}

// The site's share of the homes is above its room, when they're shared among these sites.
pub spec fn is_over(site: Site, homes: Int, sites: [Site]) -> Bool {
  homes * site.weight.value() > site.room * total_site_weight(sites)
}

pub spec fn all_fit(homes: Int, sites: [Site]) -> Bool {
  every site in sites { not is_over(site, homes, sites) }
}

spec fn over_sites(homes: Int, sites: [Site]) -> [Site] {
  sites.filter(site => is_over(site, homes, sites))
}

spec fn other_sites(homes: Int, sites: [Site]) -> [Site] {
  sites.filter(site => not is_over(site, homes, sites))
}

pub spec data Round { full: [Site], open: [Site], left: Int }

// Fills each open site whose share is above its room, and repeats that until none is.
pub spec fn last_round(full: [Site], open: [Site], left: Int) -> Round {
  decreases open.size

  if all_fit(left, open) { return Round { full, open, left } }
  over = over_sites(left, open)
  last_round(full + over, other_sites(left, open), left - total_room(over))
}

// Homes that are shared among some sites, whose weights add up to `whole` units. `leading` is that
// without its last `dropped` bits.
type Sharing { homes: Int, unit: Unit, whole: Amount, leading: i128, dropped: Size }
  where homes >= 0 and 0 <= leading < 1 << 64
  claim @leading * power(2, @dropped) <= @whole.value()

spec fn Sharing.is_among(self, sites: [Site]) -> Bool {
  @whole.value() * @unit.value() == total_site_weight(sites)
    and every site in sites { @unit.measures(site.weight) }
}

fn Sharing.new(homes: Int, unit: Unit, whole: Integer) -> Sharing {
  proved require homes >= 0 and whole.value() >= 0
  claim result.homes == homes and identical(result.unit, unit)
  claim result.whole.value() == whole.value()

  dropped = max(whole.magnitude.bit_length() - 64, 0)
  proof leading_bits_fit(whole.value(), whole.magnitude.bit_length(), dropped)
  shifted = whole.shr(dropped)
  prove 0 <= shifted.value() < 1 << 64
  leading = shifted.to_i128() else never
  Sharing { homes, unit, whole: Amount.of(whole), leading, dropped }
}

proof fn leading_bits_fit(number: Int, length: Int, dropped: Int) {
  require length >= 0, number < power(2, length), dropped == max(length - 64, 0)
  claim number < (1 << 64) * power(2, dropped)

  exponents_add(2, dropped, length - dropped)
  power_of_two_is_shift(length - dropped)
}

fn Sharing.overfills(self, site: Site) -> Bool {
  proved require @unit.measures(site.weight)
  claim result == (@homes * site.weight.value() > site.room * (@whole.value() * @unit.value()))

  not @clearly_fits(site)
    and @unit.count(site.weight).times(@homes).is_above(@whole.times(site.room))
}

// Weights that are far apart take thousands of bits, and may need hundreds of rounds. This settles
// most sites by the leading bits alone.
fn Sharing.clearly_fits(self, site: Site) -> Bool {
  claim if result {
    @homes * site.weight.value() <= site.room * (@whole.value() * @unit.value())
  }

  weight = @unit.count_roughly(site.weight, @dropped) else return false
  if not 0 < weight < 1 << 64 or weight * @homes > @leading * site.room { return false }

  spec step = power(2, @dropped) * @unit.value()
  prove step > 0 and @leading * step <= @whole.value() * @unit.value()
  prove @homes * site.weight.value() <= @homes * (weight * step)
  true
}

// The full sites get exactly their room, and the open ones share the homes that are left.
pub data Filling { full: List<Site>, open: List<Site>, left: Int }

// Fills the sites whose shares are above their rooms, and repeats that until none is.
//
// There are few rounds, however many land uses there are, since each but the last at least halves
// either the open weight or the homes that are above their rooms.
pub fn fill(homes: Int, take sites: List<Site>) -> Filling {
  proved require 0 <= homes <= total_room(sites) and not sites.is_empty()

  spec last = last_round([], old sites, homes)
  claim identical(result.full[..], last.full) and identical(result.open[..], last.open)
  claim result.left == last.left and all_fit(result.left, result.open)
  claim result.left >= 0 and result.left + total_room(result.full) == homes
  claim is_permutation(result.full + result.open, old sites) and not result.open.is_empty()

  weights = sites.map(site => site.weight)
  unit = Unit.for_all(weights)
  var full = List<Site>()
  var open = sites
  var sharing = Sharing(homes, unit, unit.count_all(weights).to_big())
  loop {
    invariant identical(last_round(full, open, sharing.homes), last)
    invariant sharing.homes <= total_room(open) and sharing.homes + total_room(full) == homes
    invariant sharing.is_among(open) and identical(sharing.unit, unit)
    invariant is_permutation(full + open, old sites) and not open.is_empty()
    decreases open.size

    proof one_round(sharing.homes, open)
    over = take_overfilled(sharing, edit open)
    if over.is_empty() { return Filling { full, open, left: sharing.homes } }

    prove 0 <= total_room(over) < sharing.homes
    filled = unit.count_all(over.map(site => site.weight))
    prove filled.value() * unit.value() == total_site_weight(over)
    prove (sharing.whole.value() - filled.value()) * unit.value() == total_site_weight(open)
    prove total_site_weight(open) >= 0
    prove sharing.whole.value() >= filled.value()
    left = sharing.homes - over.sum(site => site.room)
    sharing = Sharing(left, unit, sharing.whole.to_big().sub(filled.to_big()))
    full.append(over)
  }
}

// Removes the sites whose shares are above their rooms, and returns them.
fn take_overfilled(sharing: Sharing, edit sites: List<Site>) -> List<Site> {
  proved require sharing.is_among(sites)

  claim identical(result[..], over_sites(sharing.homes, old sites))
  claim identical(sites[..], other_sites(sharing.homes, old sites))

  spec all = old sites
  var over = List<Site>(), kept = 0
  for i in 0..sites.size {
    invariant 0 <= kept <= i and sites.size == all.size and identical(sites[i..], all[i..])
    invariant identical(over[..], all[..i].filter(site => is_over(site, sharing.homes, all)))
    invariant identical(
      sites[..kept],
      all[..i].filter(site => not is_over(site, sharing.homes, all)),
    )

    if sharing.overfills(sites[i]) {
      over.push(sites[i])
    } else {
      sites[kept] = sites[i]
      kept += 1
    }
  }

  sites.truncate(kept)
  over
}

// A round that fills some sites always leaves homes for the others.
proof fn one_round(homes: Int, sites: [Site]) {
  require homes >= 0

  spec over = over_sites(homes, sites)
  spec others = other_sites(homes, sites)
  claim is_permutation(over + others, sites) and over.size + others.size == sites.size
  claim total_room(over) + total_room(others) == total_room(sites)
  claim total_site_weight(over) + total_site_weight(others) == total_site_weight(sites)
  claim if over.is_empty() {
    all_fit(homes, sites) and identical(others, sites)
  } else {
    not all_fit(homes, sites) and 0 <= total_room(over) < homes
  }

  spec whole = total_site_weight(sites)
  rooms_are_below_shares(over, homes, whole)
  prove 0 <= total_site_weight(over) <= whole
  prove homes * total_site_weight(over) <= homes * whole
}

proof fn rooms_are_below_shares(over: [Site], homes: Int, whole: Int) {
  require every site in over { homes * site.weight.value() > site.room * whole }
  claim homes * total_site_weight(over) >= total_room(over) * whole + over.size
}

pub proof fn shares_that_fit_have_room(homes: Int, sites: [Site]) {
  claim if all_fit(homes, sites) and not sites.is_empty() { homes <= total_room(sites) }

  spec whole = total_site_weight(sites)
  if all_fit(homes, sites) {
    sum_le(sites, site => homes * site.weight.value(), site => site.room * whole)
  }
}

pub proof fn no_limits_always_fit(homes: Int, sites: [Site]) {
  require 0 <= homes <= no_limit, every site in sites { site.room == no_limit }
  claim all_fit(homes, sites)
}

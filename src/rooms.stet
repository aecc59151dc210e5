// Works out each cell's room, and which cells are filled to it.

import ./coverage { Cover, whole_cell }
import ./distribution { Site }
import ./weight { Scale, largest_of }

pub type Room = Int where it >= 0

// No district has more homes than this.
pub const no_limit = Int.max_value()

// A suitable cell, with the most homes that it may get.
pub data Lot { site: Site, room: Room }

// The ceiling times the covered fraction, to the nearest whole number, with a half going up.
pub fn room_of(ceiling: Int?, cover: Cover) -> Room {
  proved require (ceiling else 1) >= 1

  claim if ceiling is some(most) {
    -whole_cell < 2 * (result * whole_cell - most * cover) <= whole_cell and result <= most
  } else {
    result == no_limit
  }

  most = ceiling else return no_limit
  Int((i128(most) * cover + whole_cell / 2) / whole_cell)
}

pub spec fn total_room(lots: [Lot]) -> Int { lots.sum(lot => lot.room) }

pub spec fn scale_of(lots: [Lot]) -> Scale {
  Scale.up_to(largest_of(lots.map(lot => lot.site.weight)))
}

pub spec fn total_weight(lots: [Lot], scale: Scale) -> Int {
  lots.sum(lot => scale.whole(lot.site.weight))
}

// The lot's share of the homes is above its room, when they're shared among these lots.
pub spec fn is_over(lot: Lot, homes: Int, lots: [Lot]) -> Bool {
  homes * scale_of(lots).whole(lot.site.weight) > lot.room * total_weight(lots, scale_of(lots))
}

pub spec fn all_fit(homes: Int, lots: [Lot]) -> Bool {
  every lot in lots { not is_over(lot, homes, lots) }
}

spec fn over_lots(homes: Int, lots: [Lot]) -> [Lot] {
  lots.filter(lot => is_over(lot, homes, lots))
}

spec fn other_lots(homes: Int, lots: [Lot]) -> [Lot] {
  lots.filter(lot => not is_over(lot, homes, lots))
}

pub spec data Round { full: [Lot], open: [Lot], left: Int }

// Fills each open lot whose share is above its room, and repeats that until none is.
pub spec fn last_round(full: [Lot], open: [Lot], left: Int) -> Round {
  decreases open.size

  if all_fit(left, open) { return Round { full, open, left } }
  over = over_lots(left, open)
  last_round(full + over, other_lots(left, open), left - total_room(over))
}

// Homes that are shared among some lots. `whole` is the sum of their weights on this scale.
type Sharing { homes: Int, scale: Scale, whole: i128 } where whole >= 0

fn sharing_of(homes: Int, lots: [Lot]) -> Sharing {
  claim result.homes == homes and identical(result.scale, scale_of(lots))
  claim result.whole == total_weight(lots, result.scale)
  claim lots.size <= result.whole <= lots.size * (1 << 52)

  var heaviest = 0.0
  for done, lot in lots {
    invariant identical(heaviest, largest_of(lots[..done].map(earlier => earlier.site.weight)))

    if lot.site.weight > heaviest { heaviest = lot.site.weight }
  }

  scale = Scale.up_to(heaviest)
  var whole: i128 = 0
  for lot in lots { whole += scale.whole(lot.site.weight) }
  Sharing { homes, scale, whole }
}

// The share `homes * weight / whole` is above the room.
fn is_above(homes: Int, weight: Int, whole: i128, room: Room) -> Bool {
  require whole >= 0
  claim result == (homes * weight > room * whole)

  i128(room).checked_mul(whole) is some(most) and i128(homes) * weight > most
}

fn Sharing.overfills(self, lot: Lot) -> Bool {
  claim result == (@homes * @scale.whole(lot.site.weight) > lot.room * @whole)

  is_above(@homes, @scale.whole(lot.site.weight), @whole, lot.room)
}

// A whole weight is less than this from the exact one, after its roundings to a double, of its
// product with the cover, and to a whole number.
const weight_error = 2

// No share is above its room, if its own weight was rounded up and the others down by that much.
pub spec fn all_nearly_fit(homes: Int, lots: [Lot]) -> Bool {
  scale = scale_of(lots)
  largest_whole = total_weight(lots, scale) + weight_error * lots.size
  every lot in lots {
    homes * (scale.whole(lot.site.weight) - weight_error) <= lot.room * largest_whole
  }
}

// Some share is above its room, but none by more than the rounding of the weights could explain.
pub fn is_barely_over(homes: Int, lots: [Lot]) -> Bool {
  proved require homes >= 0
  claim result == (not all_fit(homes, lots) and all_nearly_fit(homes, lots))

  sharing = sharing_of(homes, lots)
  largest_whole = sharing.whole + weight_error * lots.size
  lots.any(lot => sharing.overfills(lot)) and not lots.any(lot => {
    is_above(homes, sharing.scale.whole(lot.site.weight) - weight_error, largest_whole, lot.room)
  })
}

// The full lots get exactly their room, and the open ones share the homes that are left.
pub data Filling { full: List<Lot>, open: List<Lot>, left: Int }

// Fills the lots whose shares are above their rooms, and repeats that until none is. Their weights
// have to be finite.
//
// Each round scales its own weights, or light lots would lose their ratios beside a heavy one
// that's already full. There are few rounds, however many land uses there are, since each but the
// last at least halves either the open weight or the homes that are above their rooms.
pub fn fill(homes: Int, take lots: List<Lot>) -> Filling {
  proved require 0 <= homes <= total_room(lots) and not lots.is_empty()

  spec last = last_round([], old lots, homes)
  claim identical(result.full[..], last.full) and identical(result.open[..], last.open)
  claim result.left == last.left and all_fit(result.left, result.open)
  claim result.left >= 0 and result.left + total_room(result.full) == homes
  claim is_permutation(result.full + result.open, old lots) and not result.open.is_empty()

  var full = List<Lot>(), open = lots, left = homes
  loop {
    invariant identical(last_round(full, open, left), last)
    invariant 0 <= left <= total_room(open) and left + total_room(full) == homes
    invariant is_permutation(full + open, old lots) and not open.is_empty()
    decreases open.size

    proof one_round(left, open)
    over = take_overfilled(left, edit open)
    if over.is_empty() { return Filling { full, open, left } }

    left -= over.sum(lot => lot.room)
    full.append(over)
  }
}

// Removes the lots whose shares are above their rooms, and returns them.
fn take_overfilled(homes: Int, edit lots: List<Lot>) -> List<Lot> {
  proved require homes >= 0

  claim identical(result[..], over_lots(homes, old lots))
  claim identical(lots[..], other_lots(homes, old lots))

  sharing = sharing_of(homes, lots)
  prove every lot in lots { sharing.overfills(lot) == is_over(lot, homes, lots) }
  over = lots.filter(lot => sharing.overfills(lot))
  lots.retain(lot => not sharing.overfills(lot))
  over
}

// A round that fills some lots always leaves homes for the others.
proof fn one_round(homes: Int, lots: [Lot]) {
  require homes >= 0

  spec over = over_lots(homes, lots)
  spec others = other_lots(homes, lots)
  claim is_permutation(over + others, lots) and over.size + others.size == lots.size
  claim total_room(over) + total_room(others) == total_room(lots)
  claim if over.is_empty() {
    all_fit(homes, lots) and identical(others, lots)
  } else {
    not all_fit(homes, lots) and 0 <= total_room(over) < homes
  }

  spec scale = scale_of(lots)
  spec whole = total_weight(lots, scale)
  rooms_are_below_shares(over, homes, scale, whole)
  prove 0 <= total_weight(over, scale) <= whole
  prove homes * total_weight(over, scale) <= homes * whole
}

proof fn rooms_are_below_shares(over: [Lot], homes: Int, scale: Scale, whole: Int) {
  require every lot in over { homes * scale.whole(lot.site.weight) > lot.room * whole }
  claim homes * total_weight(over, scale) >= total_room(over) * whole + over.size
}

// Works out each cell's room, and which cells are filled to it.

import ./coverage { Cover, whole_cell }
import ./distribution { Site }
import ./weight { Scale }

pub type Room = Int where it >= 0

// No district has more homes than this.
const no_limit = Int.max_value()

// A suitable cell, with the most homes that it may get.
pub data Lot { site: Site, room: Room }

// The ceiling times the covered fraction, to the nearest whole number, with a half going up.
pub fn room_of(ceiling: Int?, cover: Cover) -> Room {
  most = ceiling else return no_limit
  Int((i128(most) * cover + whole_cell / 2) / whole_cell)
}

// Homes that are shared among some lots. `whole` is the sum of their weights on this scale.
type Sharing { homes: Int, scale: Scale, whole: i128 }

fn sharing_of(homes: Int, lots: [Lot]) -> Sharing {
  var heaviest = 0.0
  for lot in lots {
    if lot.site.weight > heaviest { heaviest = lot.site.weight }
  }

  scale = Scale.up_to(heaviest)
  var whole: i128 = 0
  for lot in lots { whole += scale.whole(lot.site.weight) }
  Sharing { homes, scale, whole }
}

// The share `homes * weight / whole` is above the room.
fn is_above(homes: Int, weight: Int, whole: i128, room: Room) -> Bool {
  i128(room).checked_mul(whole) is some(most) and i128(homes) * weight > most
}

fn Sharing.overfills(self, lot: Lot) -> Bool {
  lot.room < @homes and is_above(@homes, @scale.whole(lot.site.weight), @whole, lot.room)
}

// A whole weight is less than this from the exact one, after its roundings to a double, of its
// product with the cover, and to a whole number.
const weight_error = 2

// Some share is above its room, but none by more than the rounding of the weights could explain.
pub fn is_barely_over(homes: Int, lots: [Lot]) -> Bool {
  sharing = sharing_of(homes, lots)
  largest_whole = sharing.whole + weight_error * lots.size
  lots.any(lot => sharing.overfills(lot)) and not lots.any(lot => {
    is_above(homes, sharing.scale.whole(lot.site.weight) - weight_error, largest_whole, lot.room)
  })
}

// The full lots get exactly their room, and the open ones share the homes that are left.
pub data Filling { full: List<Lot>, open: List<Lot>, left: Int }

// Fills the lots whose shares are above their rooms, and repeats that until none is. Their weights
// have to be finite.
//
// Each round scales its own weights, or light lots would lose their ratios beside a heavy one
// that's already full. There are few rounds, however many land uses there are, since each but the
// last at least halves either the open weight or the homes that are above their rooms.
pub fn fill(homes: Int, take lots: List<Lot>) -> Filling {
  proved require 0 <= homes <= lots.sum(lot => lot.room) and not lots.is_empty()

  var full = List<Lot>(), open = lots, left = homes
  loop {
    decreases open.size

    sharing = sharing_of(left, open)
    over = open.filter(lot => sharing.overfills(lot))
    if over.is_empty() { return Filling { full, open, left } }

    open.retain(lot => not sharing.overfills(lot))
    left -= over.sum(lot => lot.room)
    full.append(over)
  }
}

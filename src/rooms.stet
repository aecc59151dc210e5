// Works out each cell's room, and which cells are filled to it.

import ./coverage { Cover, whole_cell }
import ./distribution { Site }
import ./weight { Scale, Weight }

pub type Room = Int where it >= 0

// No district has more homes than this.
const no_limit = Int.max_value()

// A suitable cell, with the most homes that it may get.
pub data Lot { site: Site, room: Room }

// The ceiling times the covered fraction, to the nearest whole number, with a half going up.
pub fn room_of(ceiling: Int?, cover: Cover) -> Room {
  most = ceiling else return no_limit
  Int((i128(most) * cover + whole_cell / 2) / whole_cell)
}

// Homes that are shared among some lots. `whole` is the sum of their weights on this scale.
type Sharing { homes: Int, scale: Scale, whole: i128 }

fn sharing_of(homes: Int, lots: [Lot]) -> Sharing {
  var heaviest = 0.0
  for lot in lots {
    if lot.site.weight > heaviest { heaviest = lot.site.weight }
  }

  scale = Scale.up_to(heaviest)
  var whole: i128 = 0
  for lot in lots { whole += scale.whole(lot.site.weight) }
  Sharing { homes, scale, whole }
}

// The lot's share is above its room.
fn Sharing.overfills(self, lot: Lot) -> Bool {
  lot.room < @homes
    and i128(lot.room).checked_mul(@whole) is some(most)
    and i128(@homes) * @scale.whole(lot.site.weight) > most
}

// The full lots get exactly their room, and the open ones share the homes that are left.
pub data Filling { full: List<Lot>, open: List<Lot>, left: Int }

// Fills the lots whose shares are above their rooms, and repeats that until none is. Their weights
// have to be finite.
//
// Each round scales its own weights, or light lots would lose their ratios beside a heavy one
// that's already full. There are few rounds, however many land uses there are, since each but the
// last at least halves either the open weight or the homes that are above their rooms.
pub fn fill(homes: Int, take lots: List<Lot>) -> Filling {
  proved require 0 <= homes <= lots.sum(lot => lot.room) and not lots.is_empty()

  var full = List<Lot>(), open = lots, left = homes
  loop {
    decreases open.size

    sharing = sharing_of(left, open)
    over = open.filter(lot => sharing.overfills(lot))
    if over.is_empty() { return Filling { full, open, left } }

    open.retain(lot => not sharing.overfills(lot))
    left -= over.sum(lot => lot.room)
    full.append(over)
  }
}

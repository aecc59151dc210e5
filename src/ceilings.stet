// Places a district's homes when some of its cells have a ceiling.

import ./distribution { Placement, place, to_placements }
import ./problem { Problem }
import ./rooms { Filling, Lot, fill, is_barely_over }

pub fn place_within(homes: Int, take lots: List<Lot>) -> List<Placement> fails Problem {
  if lots.any(lot => lot.site.weight == F64.infinity()) { fail :overflow }
  room = lots.sum(lot => i128(lot.room))
  if room < homes { fail :too_little_room(Int(room)) }

  // With weights such as 1.1, a share that equals its room can come out a hair above it. Filling
  // that lot could swap the roundings of two others, although no ceiling is passed.
  if is_barely_over(homes, lots) {
    plain = place(homes, lots.map(lot => lot.site))
    if are_within_rooms(plain, lots) { return plain }
  }

  // A full lot's homes are whole already, so it carries no rounding to the lots after it, and the
  // open ones can be placed as if they were alone.
  Filling { full, open, left } = fill(homes, lots)
  place(left, open.map(lot => lot.site))
    + to_placements(full.map(lot => lot.site), full.map(lot => Int(lot.room)))
}

fn are_within_rooms(placements: [Placement], lots: [Lot]) -> Bool {
  rooms = Map.of(lots, lot => ((Int(lot.site.row), Int(lot.site.column)), lot.room))
  placements.all(at => rooms.get((at.row, at.column)) is some(room) and at.homes <= room)
}

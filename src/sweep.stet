// Merges a few parts into one. A sweep goes down the rows, and keeps the stretches of each edge
// that have the zone on just one side.
//
// The sweep stops wherever an edge begins or ends, and wherever two cross. Long parts can cross
// millions of times, so a stop only looks at the edges that it's about, and their neighbors.
//
// `from` and `to` are always heights. `start` and `end` are slots of the front, from left to right.

import ./edge { Edge, Ring, parts_per_sweep }
import ./frame { Position, max_position }
import ./front { Front }
import ./line { Border, Crossing, Stretch }

// A polygon on the grid, or several that were merged. Each list of stretches encloses the ground
// that has an odd number of them to its left.
pub data Part { outer: List<Stretch>, holes: List<List<Stretch>> = [] }
  where holes.size <= parts_per_sweep

pub fn borders_of_union(parts: [Part]) -> List<Border> {
  require parts.size <= parts_per_sweep

  var edges = List<Edge>()
  edges.reserve(parts.sum(part => part.outer.size))
  for part, Part { outer, holes } in parts {
    add_edges(edit edges, outer, Ring { part: u8(part), bit: outer_bit })
    for hole, stretches in holes {
      add_edges(edit edges, stretches, Ring { part: u8(part), bit: outer_bit << (1 + hole) })
    }
  }

  edges.sort_by_int(edge => edge.stretch.to)
  sweep(edges)
}

fn add_edges(edit edges: List<Edge>, stretches: [Stretch], ring: Ring) {
  for stretch in stretches { edges.push(Edge { stretch, ring }) }
}

// For each part, the bits of the rings that a place is inside.
type Inside = [u16; parts_per_sweep]

const outside_all: Inside = [0; parts_per_sweep]
const outer_bit: u16 = 1

// Returns what happens to someone who goes from one place to the other, if anything does.
//
// A place is in the zone if it's inside some part's outer ring and none of that part's holes. That
// part's bits are then exactly outer_bit. So `has`, which compares whole items, is the right test,
// and a test of just that one bit would fill the holes.
fn crossing_between(left: Inside, right: Inside) -> Crossing? {
  match (left.has(outer_bit), right.has(outer_bit)) {
    (false, true) => :enters
    (true, false) => :leaves
    else => none
  }
}

// What the sweep knows of one edge.
type Track {
  // What the edge has been since y = `since`, which is none while it isn't a border.
  crossing: Crossing? = none,
  since: Position,
  // The ground just right of it.
  inside: Inside = outside_all,
  // It stays left of the edge `neighbor` until y = `due`.
  neighbor: Size = 0,
  due: Position = -max_position,
}

// An edge that passes its right neighbor at y, unless it has got another by then.
data Meeting { y: Position, edge: Size }

fn is_earlier(a: Meeting, b: Meeting) -> Bool { a.y < b.y }

// An edge that begins at y. `slot` is then set to that of the edge which it goes before.
data Arrival { y: Position, edge: Size, slot: Size = 0 }

// Each edge's track is at the same index.
type Sweep {
  edges: [Edge],
  tracks: List<Track>,
  front: Front,
  y: Int = -max_position - 1,
  meetings: Heap<Meeting> = Heap(),
  borders: List<Border> = [],
}
  claim @tracks.size == @edges.size and @front.slots.size == @edges.size
  claim every i, edge in @edges { edge.stretch.from <= @tracks[i].since }
  claim every i in @front.order { @edges[i].spans(@y) }
  claim every meeting in @meetings.items() { meeting.y > @y and meeting.edge < @edges.size }
  claim is_heap(@meetings.items(), is_earlier)

// The edges are in the order that they end.
fn sweep(edges: [Edge]) -> List<Border> {
  proved require every j, edge in edges {
    every i in 0..j { edges[i].stretch.to <= edge.stretch.to }
  }

  var arrivals = List.filled_by(edges.size, edge => Arrival { y: edges[edge].stretch.from, edge })
  arrivals.sort_by_int(arrival => arrival.y)

  tracks = edges.map(edge => Track { since: edge.stretch.from })
  var state = Sweep { edges, tracks, front: Front(edges.size) }, ended = 0, begun = 0
  state.borders.reserve(edges.size)
  while ended < edges.size {
    invariant every i, edge in edges { (i < ended) == (edge.stretch.to <= state.y) }

    // No edge stays in the front past its end, so each has an x at the next stop.
    invariant every i in state.front.order { i >= ended }
    invariant are_waiting(arrivals[begun..], edges, state.y)
    decreases max_position - state.y

    var y = edges[ended].stretch.to
    if arrivals.get(begun) is some(arrival) { y = min(y, arrival.y) }
    if state.meetings.peek() is some(meeting) { y = min(y, meeting.y) }

    var live = ended, arrived = begun
    while live < edges.size and edges[live].stretch.to == y { live += 1 }
    while arrived < arrivals.size and arrivals[arrived].y == y { arrived += 1 }

    state.advance(y)
    state.exchange(ended, live, edit arrivals[begun..arrived])
    (ended, begun) = (live, arrived)
  }

  take state.borders
}

// The arrivals are of different edges that begin below y, in the order that they do.
spec fn are_waiting(arrivals: [Arrival], edges: [Edge], y: Int) -> Bool {
  arrivals.all_distinct(arrival => arrival.edge) and every j, arrival in arrivals {
    arrival.edge < edges.size
      and y < arrival.y
      and arrival.y == edges[arrival.edge].stretch.from
      and every i in 0..j { arrivals[i].y <= arrival.y }
  }
}

// Moves down to y, and lets the edges that meet there pass each other.
fn Sweep.advance(edit self, y: Position) {
  proved require every i in @front.order { @edges[i].spans(y) }
  claim @y == y and is_permutation(@front.order, old @front.order)

  var slots = List<Size>()
  while @meetings.peek() is some(meeting) and meeting.y <= y {
    decreases @meetings.size

    edge = meeting.edge
    if @tracks[edge].due == y and @front.slot_of(edge) is some(slot) { slots.push(slot) }
    @meetings.pop(is_earlier)
  }

  @y = y
  if slots.size > 1 { slots.sort() }
  for slot in slots { @mend(slot, slot + 1) }
}

// The front's slots from `start` to before `end`. It's empty if they're equal, but still marks a
// place between two slots. If `start` is beyond `end`, it doesn't even do that.
data Window { start: Size, end: Size }

// The window is within the front, and has the slot of each edge there whose index is below `live`.
spec fn Window.has_ended_edges(self, order: [Size], live: Int) -> Bool {
  @start <= order.size and @end <= order.size and every slot, i in order {
    if i < live { @start <= slot < @end }
  }
}

// The arrivals are of different edges from index `live` on, which all begin at y.
spec fn are_arriving(arrivals: [Arrival], edges: [Edge], live: Int, y: Int) -> Bool {
  arrivals.all_distinct(arrival => arrival.edge) and every arrival in arrivals {
    live <= arrival.edge < edges.size and edges[arrival.edge].stretch.from == y
  }
}

// Takes the edges from index `ended` to before `live` out of the front, and puts the arrivals in.
fn Sweep.exchange(edit self, ended: Size, live: Size, edit arrivals: [Arrival]) {
  proved require ended <= live <= @edges.size
  proved require every i in ended..live { @edges[i].stretch.to == @y }
  proved require every i in @front.order { i >= ended and @edges[i].stretch.from < @y }
  proved require are_arriving(arrivals, @edges, live, @y)
  claim every i in @front.order { i >= live }

  vacated = @end_edges(ended, live)

  // At most corners, one edge just takes another's place.
  if vacated.end == vacated.start + 1 and arrivals is [only] {
    @front.put(vacated.start, only.edge)
    @mend(vacated.start, vacated.end)
    return
  }

  changed = @find_slots(edit arrivals, vacated)
  if changed.start > changed.end { return }  // No edge begins or ends here.

  sort_left_to_right(edit arrivals, @edges)
  @splice(changed, arrivals, live)
}

// Ends the borders of the edges from index `ended` to before `live`, and returns where they are.
inline fn Sweep.end_edges(edit self, ended: Size, live: Size) -> Window {
  proved require ended <= live <= @edges.size
  proved require every i in ended..live { @edges[i].stretch.to == @y }
  proved require every i in @front.order { i >= ended }
  claim result.has_ended_edges(@front.order, live)

  var window = Window { start: @front.order.size, end: 0 }
  for edge in ended..live {
    @change(edge, none)
    if @front.slot_of(edge) is some(slot) {
      window = Window { start: min(window.start, slot), end: max(window.end, slot + 1) }
    }
  }

  window
}

// Sets each arrival's slot, and returns the window widened to reach them all.
inline fn Sweep.find_slots(self, edit arrivals: [Arrival], vacated: Window) -> Window {
  proved require vacated.end <= @front.order.size
  proved require every arrival in arrivals {
    arrival.edge < @edges.size and @edges[arrival.edge].spans(@y)
  }

  claim edges_of(arrivals) == edges_of(old arrivals)
  claim result.start <= vacated.start and vacated.end <= result.end <= @front.order.size
  claim every arrival in arrivals { result.start <= arrival.slot <= result.end }

  var window = vacated
  for edit arrival in arrivals {
    edge = @edges[arrival.edge]
    arrival.slot = @front.order.partition_point(i => not edge.is_left_of(@edges[i], @y))
    window = Window { start: min(window.start, arrival.slot), end: max(window.end, arrival.slot) }
  }

  window
}

spec fn edges_of(arrivals: [Arrival]) -> [Size] { arrivals.map(arrival => arrival.edge) }

inline fn sort_left_to_right(edit arrivals: [Arrival], edges: [Edge]) {
  proved require every arrival in arrivals { arrival.edge < edges.size }
  claim is_permutation(arrivals, old arrivals)

  if arrivals.size > 1 {
    arrivals.sort_by(arrival => (arrival.slot, edges[arrival.edge].rank()))
  }
}

// Puts the arrivals into the window, and drops the edges there whose index is below `live`.
inline fn Sweep.splice(edit self, window: Window, arrivals: [Arrival], live: Size) {
  proved require window.start <= window.end and window.has_ended_edges(@front.order, live)
  proved require are_arriving(arrivals, @edges, live, @y)
  proved require every arrival in arrivals {
    arrival.slot <= window.end and not @front.order.has(arrival.edge)
  }

  claim every i in @front.order { i >= live }

  Window { start, end } = window
  var merged = with_arrivals(@front.order, start, end, arrivals)
  proof can_replace(@front.order, start, end, edges_of(arrivals), merged, live)
  merged.retain(i => i >= live)
  new_end = start + merged.size
  @front.replace(start, end, merged)
  @mend(start, new_end)
}

// No edge gets into the front twice.
proof fn can_replace(
  order: [Size],
  start: Size,
  end: Size,
  added: [Size],
  merged: [Size],
  live: Size,
) {
  require start <= end <= order.size and is_permutation(merged, order[start..end] + added)
  require order.all_distinct(i => i) and added.all_distinct(i => i)
  require every i in added { not order.has(i) }

  spec kept = merged.filter(i => i >= live)
  claim (order[..start] + kept + order[end..]).all_distinct(i => i)
  claim every i in kept { order.has(i) or added.has(i) }

  prove (order[start..end] + added).all_distinct(i => i)
}

// Returns the edges from slot `start` to before `end`, with each arrival before its own slot.
fn with_arrivals(order: [Size], start: Size, end: Size, arrivals: [Arrival]) -> List<Size> {
  proved require start <= end <= order.size and every arrival in arrivals { arrival.slot <= end }
  claim is_permutation(result, order[start..end] + edges_of(arrivals))

  var edges = List<Size>(), slot = start
  edges.reserve(end - start + arrivals.size)
  for done, arrival in arrivals {
    invariant is_permutation(edges, order[start..slot] + edges_of(arrivals[..done]))

    if arrival.slot > slot {
      edges.extend(order[slot..arrival.slot])
      slot = arrival.slot
    }

    edges.push(arrival.edge)
  }

  edges.extend(order[slot..end])
  edges
}

// Brings the slots from `start` to before `end` up to date. An edge there may have passed others
// beyond them, so the range grows until the edges on both sides of it are in order.
fn Sweep.mend(edit self, start: Size, end: Size) {
  proved require start <= end <= @front.order.size
  claim is_permutation(@front.order, old @front.order)

  var low = start, high = end, slot = start
  while slot <= high and slot < @front.order.size {
    invariant is_permutation(@front.order, old @front.order)
    decreases @front.order.size - slot

    var at = slot
    while at > 0 and @is_out_of_order(at - 1) {
      at -= 1
      @front.swap(at)
    }

    if at < slot { (low, high) = (min(low, at), max(high, slot + 1)) }
    slot += 1
  }

  @walk(low, high)
  for left in max(low - 1, 0)..min(high, @front.order.size - 1) { @watch(left) }
}

// The edge in this slot is known to be left of the next, and any meeting of theirs is in the heap.
inline fn Sweep.is_watched(self, slot: Size) -> Bool {
  proved require slot + 1 < @front.order.size

  track = @tracks[@front.order[slot]]
  track.neighbor == @front.order[slot + 1] and @y < track.due
}

fn Sweep.is_out_of_order(self, slot: Size) -> Bool {
  proved require slot + 1 < @front.order.size

  not @is_watched(slot)
    and @edges[@front.order[slot + 1]].is_left_of(@edges[@front.order[slot]], @y)
}

// Looks out for the edge in this slot passing the next. The first edges to cross are always
// neighbors.
inline fn Sweep.watch(edit self, slot: Size) {
  proved require slot + 1 < @front.order.size

  if @is_watched(slot) { return }

  (left, right) = (@front.order[slot], @front.order[slot + 1])
  meeting = @edges[left].meeting(@edges[right], @y)
  @tracks[left].neighbor = right
  @tracks[left].due = meeting else max_position
  if meeting is some(y) { @meetings.push(Meeting { y, edge: left }, is_earlier) }
}

// Crosses the edges from slot `start` to before `end`, and notes which are borders now. A ring's
// edges begin and end in pairs, so the ground beyond the slots that changed is inside what it was.
fn Sweep.walk(edit self, start: Size, end: Size) {
  proved require start <= end <= @front.order.size

  var left = if start > 0 { @tracks[@front.order[start - 1]].inside } else { outside_all }
  for slot in start..end {
    edge = @front.order[slot]
    var right = left
    right[@edges[edge].ring.part] ^= @edges[edge].ring.bit
    @tracks[edge].inside = right

    crossing = crossing_between(left, right)
    if crossing != @tracks[edge].crossing { @change(edge, crossing) }
    left = right
  }
}

// Ends the edge's present stretch, and begins another.
fn Sweep.change(edit self, edge: Size, next: Crossing?) {
  proved require edge < @edges.size and @edges[edge].spans(@y)

  edit track = @tracks[edge]
  if track.crossing is some(crossing) and track.since < @y {
    stretch = Stretch { line: @edges[edge].stretch.line, from: track.since, to: @y }
    @borders.push(Border { stretch, crossing })
  }

  track.since = @y
  track.crossing = next
}

// Merges a few parts into one. A sweep goes down the rows, and keeps the stretches of each edge
// that have the zone on just one side.
//
// The sweep stops wherever an edge begins or ends, and wherever two cross. Long parts can cross
// millions of times, so a stop only looks at the edges that it's about, and their neighbors.

import ./edge { Edge, Ring, parts_per_sweep }
import ./frame { Position, max_position }
import ./front { Front }
import ./line { Border, Crossing, Stretch }

// A polygon on the grid, or several that were merged. Each list of stretches encloses the ground
// that has an odd number of them to its left.
pub data Part { outer: List<Stretch>, holes: List<List<Stretch>> = [] }
  where holes.size <= parts_per_sweep

pub fn borders_of_union(parts: [Part]) -> List<Border> {
  require parts.size <= parts_per_sweep

  var edges = List<Edge>()
  edges.reserve(parts.sum(part => part.outer.size))
  for part, Part { outer, holes } in parts {
    add_edges(edit edges, outer, Ring { part: u8(part), bit: outer_bit })
    for hole, stretches in holes {
      add_edges(edit edges, stretches, Ring { part: u8(part), bit: outer_bit << (1 + hole) })
    }
  }

  edges.sort_by_int(edge => edge.stretch.to)
  sweep(edges)
}

fn add_edges(edit edges: List<Edge>, stretches: [Stretch], ring: Ring) {
  for stretch in stretches { edges.push(Edge { stretch, ring }) }
}

// For each part, the bits of the rings that a place is inside.
type Inside = [u16; parts_per_sweep]

const outside_all: Inside = [0; parts_per_sweep]
const outer_bit: u16 = 1

// Returns what happens to someone who goes from one place to the other, if anything does.
fn crossing_between(left: Inside, right: Inside) -> Crossing? {
  match (left.has(outer_bit), right.has(outer_bit)) {
    (false, true) => :enters
    (true, false) => :leaves
    else => none
  }
}

// What the sweep knows of one edge.
type Track {
  // What the edge has been since y = `since`, which is none while it isn't a border.
  crossing: Crossing? = none,
  since: Position,
  // The ground just right of it.
  inside: Inside = outside_all,
  // It stays left of the edge `neighbor` until y = `due`.
  neighbor: Size = 0,
  due: Position = -max_position,
}

// An edge that passes its right neighbor at y, unless it has got another by then.
data Meeting { y: Position, edge: Size }

fn is_earlier(a: Meeting, b: Meeting) -> Bool { a.y < b.y }

// An edge that begins at y. `slot` is then set to that of the edge which it goes before.
data Arrival { y: Position, edge: Size, slot: Size = 0 }

// Each edge's track is at the same index.
type Sweep {
  edges: [Edge],
  tracks: List<Track>,
  front: Front,
  y: Int = -max_position - 1,
  meetings: Heap<Meeting> = Heap(),
  borders: List<Border> = [],
}
  claim @tracks.size == @edges.size and @front.slots.size == @edges.size
  claim every i, edge in @edges { edge.stretch.from <= @tracks[i].since }
  claim every i in @front.order { @edges[i].spans(@y) }
  claim every meeting in @meetings.items() { meeting.y > @y and meeting.edge < @edges.size }
  claim is_heap(@meetings.items(), is_earlier)

// The edges are in the order that they end.
fn sweep(edges: [Edge]) -> List<Border> {
  proved require every j, edge in edges {
    every i in 0..j { edges[i].stretch.to <= edge.stretch.to }
  }

  var arrivals = List.filled_by(edges.size, edge => Arrival { y: edges[edge].stretch.from, edge })
  arrivals.sort_by_int(arrival => arrival.y)

  tracks = edges.map(edge => Track { since: edge.stretch.from })
  var state = Sweep { edges, tracks, front: Front(edges.size) }, ended = 0, begun = 0
  state.borders.reserve(edges.size)
  while ended < edges.size {
    invariant every i, edge in edges { (i < ended) == (edge.stretch.to <= state.y) }

    // No edge stays in the front past its end, so each has an x at the next stop.
    invariant every i in state.front.order { i >= ended }
    invariant are_waiting(arrivals[begun..], edges, state.y)
    decreases max_position - state.y

    var y = edges[ended].stretch.to
    if arrivals.get(begun) is some(arrival) { y = min(y, arrival.y) }
    if state.meetings.peek() is some(meeting) { y = min(y, meeting.y) }

    var past = ended, arrived = begun
    while past < edges.size and edges[past].stretch.to == y { past += 1 }
    while arrived < arrivals.size and arrivals[arrived].y == y { arrived += 1 }

    state.advance(y)
    state.exchange(ended, past, edit arrivals[begun..arrived])
    (ended, begun) = (past, arrived)
  }

  take state.borders
}

// The arrivals are of different edges that begin below y, in the order that they do.
spec fn are_waiting(arrivals: [Arrival], edges: [Edge], y: Int) -> Bool {
  arrivals.all_distinct(arrival => arrival.edge) and every j, arrival in arrivals {
    arrival.edge < edges.size
      and y < arrival.y
      and arrival.y == edges[arrival.edge].stretch.from
      and every i in 0..j { arrivals[i].y <= arrival.y }
  }
}

// Moves down to y, and lets the edges that meet there pass each other.
fn Sweep.advance(edit self, y: Position) {
  proved require every i in @front.order { @edges[i].spans(y) }
  claim @y == y and is_permutation(@front.order, old @front.order)

  var slots = List<Size>()
  while @meetings.peek() is some(meeting) and meeting.y <= y {
    decreases @meetings.size

    edge = meeting.edge
    if @tracks[edge].due == y and @front.slot_of(edge) is some(slot) { slots.push(slot) }
    @meetings.pop(is_earlier)
  }

  @y = y
  if slots.size > 1 { slots.sort() }
  for slot in slots { @mend(slot, slot + 1) }
}

// Takes the edges from index `ended` to before `past` out of the front, and puts the arrivals in.
fn Sweep.exchange(edit self, ended: Size, past: Size, edit arrivals: [Arrival]) {
  proved require ended <= past <= @edges.size
    and every i in ended..past { @edges[i].stretch.to == @y }
  proved require every i in @front.order { i >= ended and @edges[i].stretch.from < @y }
  proved require arrivals.all_distinct(arrival => arrival.edge)
  proved require every arrival in arrivals {
    past <= arrival.edge < @edges.size and @edges[arrival.edge].stretch.from == @y
  }

  claim every i in @front.order { i >= past }

  spec arriving = arrivals.map(arrival => arrival.edge)

  // Only the slots from `from` to before `to` change.
  var from = @front.order.size, to = 0
  for edge in ended..past {
    invariant 0 <= from <= @front.order.size and 0 <= to <= @front.order.size
    invariant every slot, i in @front.order {
      if i < edge { from <= slot < to }
    }

    @change(edge, none)
    if @front.slot_of(edge) is some(slot) { (from, to) = (min(from, slot), max(to, slot + 1)) }
  }

  // At most corners, one edge just takes another's place.
  if to == from + 1 and arrivals is [only] {
    @front.put(from, only.edge)
    @mend(from, to)
    return
  }

  for done, edit arrival in arrivals {
    invariant 0 <= from <= @front.order.size and 0 <= to <= @front.order.size
    invariant every slot, i in @front.order {
      if i < past { from <= slot < to }
    }

    invariant every earlier in arrivals[..done] { earlier.slot <= to }
    invariant arrivals.map(other => other.edge) == arriving
    invariant done == 0 or from <= to

    edge = @edges[arrival.edge]
    arrival.slot = @front.order.partition_point(i => not edge.is_left_of(@edges[i], @y))
    (from, to) = (min(from, arrival.slot), max(to, arrival.slot))
  }

  if from > to { return }  // No edge begins or ends here.

  if arrivals.size > 1 {
    arrivals.sort_by(arrival => (arrival.slot, @edges[arrival.edge].rank()))
  }

  prove is_permutation(arrivals.map(arrival => arrival.edge), arriving)
  var window = with_arrivals(@front.order, from, to, arrivals)
  proof can_replace(@front.order, from, to, arriving, window, past)
  window.retain(i => i >= past)
  end = from + window.size
  @front.replace(from, to, window)
  @mend(from, end)
}

// No edge gets into the front twice.
proof fn can_replace(
  order: [Size],
  from: Size,
  to: Size,
  added: [Size],
  window: [Size],
  past: Size,
) {
  require from <= to <= order.size and is_permutation(window, order[from..to] + added)
  require order.all_distinct(i => i) and added.all_distinct(i => i)
  require every i in added { not order.has(i) }

  spec kept = window.filter(i => i >= past)
  claim (order[..from] + kept + order[to..]).all_distinct(i => i)
  claim every i in kept { order.has(i) or added.has(i) }

  prove (order[from..to] + added).all_distinct(i => i)
}

// Returns the edges from slot `from` to before `to`, with each arrival before its own slot.
fn with_arrivals(order: [Size], from: Size, to: Size, arrivals: [Arrival]) -> List<Size> {
  proved require from <= to <= order.size and every arrival in arrivals { arrival.slot <= to }
  claim is_permutation(result, order[from..to] + arrivals.map(arrival => arrival.edge))

  var edges = List<Size>(), slot = from
  edges.reserve(to - from + arrivals.size)
  for done, arrival in arrivals {
    invariant from <= slot <= to
    invariant is_permutation(
      edges,
      order[from..slot] + arrivals[..done].map(earlier => earlier.edge),
    )

    if arrival.slot > slot {
      edges.extend(order[slot..arrival.slot])
      slot = arrival.slot
    }

    edges.push(arrival.edge)
  }

  edges.extend(order[slot..to])
  edges
}

// Brings the slots from `from` to before `to` up to date. An edge there may have passed others
// beyond them, so the range grows until the edges on both sides of it are in order.
fn Sweep.mend(edit self, from: Size, to: Size) {
  proved require from <= to <= @front.order.size
  claim is_permutation(@front.order, old @front.order)

  var first = from, past = to, slot = from
  while slot <= past and slot < @front.order.size {
    invariant is_permutation(@front.order, old @front.order)
    decreases @front.order.size - slot

    var at = slot
    while at > 0 and @is_out_of_order(at - 1) {
      at -= 1
      @front.swap(at)
    }

    if at < slot { (first, past) = (min(first, at), max(past, slot + 1)) }
    slot += 1
  }

  @walk(first, past)
  for left in max(first - 1, 0)..min(past, @front.order.size - 1) { @watch(left) }
}

// The edge in this slot is known to be left of the next, and any meeting of theirs is in the heap.
inline fn Sweep.is_watched(self, slot: Size) -> Bool {
  proved require slot + 1 < @front.order.size

  track = @tracks[@front.order[slot]]
  track.neighbor == @front.order[slot + 1] and @y < track.due
}

fn Sweep.is_out_of_order(self, slot: Size) -> Bool {
  proved require slot + 1 < @front.order.size

  not @is_watched(slot)
    and @edges[@front.order[slot + 1]].is_left_of(@edges[@front.order[slot]], @y)
}

// Looks out for the edge in this slot passing the next. The first edges to cross are always
// neighbors.
fn Sweep.watch(edit self, slot: Size) {
  proved require slot + 1 < @front.order.size

  if @is_watched(slot) { return }

  (left, right) = (@front.order[slot], @front.order[slot + 1])
  meeting = @edges[left].meeting(@edges[right], @y)
  @tracks[left].neighbor = right
  @tracks[left].due = meeting else max_position
  if meeting is some(y) { @meetings.push(Meeting { y, edge: left }, is_earlier) }
}

// Crosses the edges from slot `from` to before `to`, and notes which are borders now. A ring's
// edges begin and end in pairs, so the ground beyond the slots that changed is inside what it was.
fn Sweep.walk(edit self, from: Size, to: Size) {
  proved require from <= to <= @front.order.size

  var left = if from > 0 { @tracks[@front.order[from - 1]].inside } else { outside_all }
  for slot in from..to {
    edge = @front.order[slot]
    var right = left
    right[@edges[edge].ring.part] ^= @edges[edge].ring.bit
    @tracks[edge].inside = right

    crossing = crossing_between(left, right)
    if crossing != @tracks[edge].crossing { @change(edge, crossing) }
    left = right
  }
}

// Ends the edge's present stretch, and begins another.
fn Sweep.change(edit self, edge: Size, next: Crossing?) {
  proved require edge < @edges.size and @edges[edge].spans(@y)

  edit track = @tracks[edge]
  if track.crossing is some(crossing) and track.since < @y {
    stretch = Stretch { line: @edges[edge].stretch.line, from: track.since, to: @y }
    @borders.push(Border { stretch, crossing })
  }

  track.since = @y
  track.crossing = next
}

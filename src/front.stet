// The edges that a sweep is on, from left to right. Each is known by its index.

// `slots` has each edge's place in `order`, and means nothing for an edge that isn't there.
pub type Front { pub readonly order: List<Size>, pub readonly slots: List<Size> }
  claim every slot, edge in @order { edge < @slots.size and @slots[edge] == slot }

pub fn Front.new(edge_count: Size) -> Front {
  claim result.order.is_empty() and result.slots.size == edge_count

  Front { order: [], slots: List.filled(edge_count, 0) }
}

pub fn Front.slot_of(self, edge: Size) -> Size? {
  require edge < @slots.size
  claim if result is some(slot) { @order.get(slot) == edge } else { not @order.has(edge) }

  if @order.get(@slots[edge]) == edge { @slots[edge] } else { none }
}

// Swaps the edge in this slot with the next.
pub fn Front.swap(edit self, slot: Size) {
  require slot + 1 < @order.size
  claim is_permutation(@order, old @order) and @slots.size == old @slots.size

  @order.swap(slot, slot + 1)
  @slots[@order[slot]] = slot
  @slots[@order[slot + 1]] = slot + 1
}

pub fn Front.put(edit self, slot: Size, edge: Size) {
  proved require slot < @order.size and edge < @slots.size and not @order.has(edge)
  claim @order == (old @order)[..slot] + [edge] + (old @order)[slot + 1..]
  claim @slots.size == old @slots.size

  @order[slot] = edge
  @slots[edge] = slot
}

// Puts `edges` in place of those from slot `start` to before `end`.
pub fn Front.replace(edit self, start: Size, end: Size, take edges: List<Size>) {
  proved require start <= end <= @order.size and every edge in edges { edge < @slots.size }
  proved require (@order[..start] + edges + @order[end..]).all_distinct(edge => edge)
  claim @order == (old @order)[..start] + old edges + (old @order)[end..]
  claim @slots.size == old @slots.size

  is_shifted = edges.size != end - start
  @order.replace_range(start, end, edges)
  moved_end = if is_shifted { @order.size } else { end }
  for moved in start..moved_end {
    invariant every slot, edge in @order {
      if slot < moved or slot >= moved_end { @slots[edge] == slot }
    }

    @slots[@order[moved]] = moved
  }
}

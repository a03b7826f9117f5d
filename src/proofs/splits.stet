// Why a split's commands write exactly its cells, at the price that it worked out.

part of splits

pub spec fn can_split(axis: Axis, cells: Bitmap) -> Bool {
  count(cells) <= capacity
    and every cell in memory_size..bitmap_size { not holds(cells, axis.convert(cell)) }
}

proof fn stays_in_memory(axis: Axis, cells: Bitmap, position: Position) {
  require can_split(axis, cells), holds(cells, position)
  claim axis.convert(axis.convert(position)) == position and axis.convert(position) < memory_size
}

// What's left of a stack of bursts after one of this length is taken.
spec fn below(stack: [Burst], length: Int) -> [Burst] {
  stack[..max(stack.size - max(length, 1), 0)]
}

// Whether a burst stays in video memory, and only fills cells that have the same value.
spec fn is_sound_burst(kind: Kind, address: Int, length: Int, values: Memory) -> Bool {
  length >= 1
    and 0 <= address < memory_size
    and address + (length - 1) * kind.stride < memory_size
    and every cell: Address {
      if kind.is_fill and is_in_burst(cell, address, kind.stride, length) {
        values[cell] == values[address]
      }
    }
}

// These three are about the bursts that are taken from a stack, and not those that are skipped.
spec fn is_sound(stack: [Burst], values: Memory) -> Bool {
  decreases stack.size

  top = stack.last() else return true
  top.count <= stack.size
    and is_sound_burst(top.kind, top.address, top.count, values)
    and is_sound(below(stack, top.count), values)
}

spec fn covers(stack: [Burst], cell: Address) -> Bool {
  decreases stack.size

  top = stack.last() else return false
  is_in_burst(cell, top.address, top.kind.stride, top.count)
    or covers(below(stack, top.count), cell)
}

spec fn total_price(stack: [Burst], costs: Costs) -> Int {
  decreases stack.size

  top = stack.last() else return 0
  price(costs.of_kind(top.kind), top.count) + total_price(below(stack, top.count), costs)
}

// Whether each burst of one cell, taken or skipped, is of a kind that charges the least for it.
spec fn Split.has_cheapest_lone_cells(self, costs: Costs) -> Bool {
  every at in 0..@size {
    @bursts[at].count != 1 or price(costs.of_kind(@bursts[at].kind), 1) == least_for_one_cell(costs)
  }
}

// Whether the opening's burst is sound, and its cycles are those of that burst and then `rest`.
spec fn Opening.leads(
  self,
  kind: Kind,
  address: Int,
  rest: [Burst],
  values: Memory,
  costs: Costs,
) -> Bool {
  is_sound_burst(kind, address, @count, values)
    and is_sound(rest, values)
    and @cycles == price(costs.of_kind(kind), @count) + total_price(rest, costs)
}

// Whether the opening is another way to write a stack's cells.
spec fn Opening.opens(
  self,
  kind: Kind,
  address: Int,
  stack: [Burst],
  values: Memory,
  costs: Costs,
) -> Bool {
  opaque

  rest = below(stack, @count)
  stack.size == 0
    or (@count <= stack.size
      and @leads(kind, address, rest, values, costs)
      and every cell: Address {
        covers(stack, cell)
          == (is_in_burst(cell, address, kind.stride, @count) or covers(rest, cell))
      })
}

// Whether the opening is a way to write a new cell at `address`, and a stack's cells.
spec fn Opening.extends(
  self,
  kind: Kind,
  address: Int,
  stack: [Burst],
  values: Memory,
  costs: Costs,
) -> Bool {
  opaque

  if not 1 <= @count <= stack.size + 1 { return false }
  rest = stack[..stack.size + 1 - @count]
  @leads(kind, address, rest, values, costs) and every cell: Address {
    (cell == address or covers(stack, cell))
      == (is_in_burst(cell, address, kind.stride, @count) or covers(rest, cell))
  }
}

proof fn opening_grows(
  before: Opening,
  after: Opening,
  kind: Kind,
  can_join: Bool,
  address: Int,
  following: Int,
  stack: [Burst],
  values: Memory,
  costs: Costs,
) {
  spec cost = costs.of_kind(kind)

  require 0 <= address < memory_size, is_sound(stack, values)
  require before.opens(kind, following, stack, values, costs)
  require if can_join {
    stack.size > 0 and following == address + kind.stride and following < memory_size
  }

  require if can_join and kind.is_fill { values[address] == values[following] }
  require (after.count == 1 and after.cycles == total_price(stack, costs) + price(cost, 1))
    or (can_join
      and after.count == before.count + 1
      and after.cycles == before.cycles + cost.per_cell)

  claim after.extends(kind, address, stack, values, costs)
}

proof fn burst_is_pushed(
  opening: Opening,
  burst: Burst,
  stack: [Burst],
  values: Memory,
  costs: Costs,
) {
  require opening.count == burst.count
  require opening.extends(burst.kind, burst.address, stack, values, costs)
  claim is_sound(stack + [burst], values)
  claim total_price(stack + [burst], costs) == opening.cycles
  claim every cell: Address {
    covers(stack + [burst], cell) == (cell == burst.address or covers(stack, cell))
  }
}

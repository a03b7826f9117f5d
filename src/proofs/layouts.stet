// Why each shape costs what it was priced at, however the shapes around it are laid out.

part of bursts

// Whether each of a patch's cells is on one axis of the layout, and no other cell is on either.
spec fn Layout.divides(self, patch: Patch) -> Bool {
  count(@horizontal) + count(@vertical) == patch.size and every cell in 0..bitmap_size {
    Int(holds(@horizontal, cell)) + Int(holds(@vertical, transposed(cell)))
      == Int(holds(patch.by_row, cell))
  }
}

spec fn Layout.share(self, values: Memory, costs: Costs, cell: Int) -> Int {
  share(:horizontal, @horizontal, values, costs, cell)
    + share(:vertical, @vertical, values, costs, cell)
}

// The sum of the shares of the cells that have this number.
spec fn Layout.shape_cycles(
  self,
  values: Memory,
  costs: Costs,
  shapes: Shapes,
  number: Int,
) -> Int {
  range_list(0, memory_size)
    .sum(cell => if shapes[cell] == number { @share(values, costs, cell) } else { 0 })
}

// The same, for the first `count` cells of a split.
spec fn first_shares(split: Split, count: Int, shapes: Shapes, number: Int) -> Int {
  decreases count
  claim 0 <= result <= max(count, 0) << 32

  if not 0 < count <= capacity { return 0 }
  is_in_shape = shapes[split.bursts[count - 1].address] == number
  first_shares(split, count - 1, shapes, number)
    + if is_in_shape { split.shares[count - 1] } else { 0 }
}

proof fn shares_add_up(
  split: Split,
  axis: Axis,
  cells: Bitmap,
  values: Memory,
  costs: Costs,
  shapes: Shapes,
  number: Int,
) {
  require can_split(axis, cells), split.is_shared_out(axis, cells, values, costs, 0)
  claim first_shares(split, split.size, shapes, number) == range_list(0, memory_size).sum(cell => {
    if shapes[cell] == number { share(axis, cells, values, costs, cell) } else { 0 }
  })

  prove every count in 0..=split.size {
    first_shares(split, count, shapes, number) == visited(axis, cells, 0)[..count].sum(cell => {
      if shapes[cell] == number { share(axis, cells, values, costs, cell) } else { 0 }
    })
  }

  sum_in_walk_order(axis, cells, 0, cell => {
    if shapes[cell] == number { share(axis, cells, values, costs, cell) } else { 0 }
  })
}

spec fn Layout.shares(self, values: Memory, costs: Costs) -> Int {
  range_list(0, memory_size).sum(cell => @share(values, costs, cell))
}

proof fn cycles_are_shares(layout: Layout, patch: Patch, costs: Costs) {
  require patch.size <= capacity, layout.divides(patch)
  claim layout.cycles(patch.values, costs) == layout.shares(patch.values, costs)

  split_is_shares(:horizontal, layout.horizontal, patch.values, costs)
  split_is_shares(:vertical, layout.vertical, patch.values, costs)
}

// Whether a region of a patch is made of whole shapes.
spec fn is_whole_shapes(region: [Bool], patch: Patch) -> Bool {
  region.size == memory_size and every a: Address, b: Address {
    if region[a] and touch(a, b) and holds(patch.by_row, b) { region[b] }
  }
}

// Shapes that two patches both have, and lay out the same way, have the same shares in each.
proof fn shapes_are_local(
  a: Patch,
  a_layout: Layout,
  b: Patch,
  b_layout: Layout,
  costs: Costs,
  region: [Bool],
  cell: Address,
) {
  require a_layout.divides(a), b_layout.divides(b)
  require is_whole_shapes(region, a), is_whole_shapes(region, b), region[cell]
  require every at: Address {
    if region[at] {
      a.get(at) == b.get(at) and a_layout.is_vertical(at) == b_layout.is_vertical(at)
    }
  }

  claim a_layout.share(a.values, costs, cell) == b_layout.share(b.values, costs, cell)

  line_is_local(
    :horizontal, a_layout.horizontal, a.values, b_layout.horizontal, b.values, costs, region, cell,
  )
  line_is_local(
    :vertical, a_layout.vertical, a.values, b_layout.vertical, b.values, costs, region, cell,
  )
}

// What a strategy makes of the shape with this number.
spec fn Strategy.shape_cycles(self, patch: Patch, costs: Costs, number: Int) -> Int {
  opaque

  require patch.size <= capacity
  claim 0 <= result <= memory_size << 18

  @layout(patch).shape_cycles(patch.values, costs, find_shapes(patch), number)
}

spec fn best_strategy(patch: Patch, costs: Costs, number: Int) -> Strategy {
  opaque

  require patch.size <= capacity
  claim every other: Strategy {
    result.shape_cycles(patch, costs, number) <= other.shape_cycles(patch, costs, number)
  }

  cheapest(
    Strategy.rows.shape_cycles(patch, costs, number),
    Strategy.columns.shape_cycles(patch, costs, number),
    Strategy.longer_lines.shape_cycles(patch, costs, number),
  )
}

// Whether each of a patch's shapes is laid out by its best strategy.
spec fn Layout.is_best_for(self, patch: Patch, costs: Costs) -> Bool {
  opaque

  patch.size <= capacity and every cell: Address {
    if holds(patch.by_row, cell) {
      @is_vertical(cell)
        == best_strategy(patch, costs, find_shapes(patch)[cell]).is_vertical(patch, cell)
    }
  }
}

proof fn share_is_as_priced(layout: Layout, patch: Patch, costs: Costs, cell: Address) {
  spec shapes = find_shapes(patch)
  spec priced = best_strategy(patch, costs, shapes[cell]).layout(patch)

  require patch.size <= capacity, layout.divides(patch), layout.is_best_for(patch, costs)

  claim layout.share(patch.values, costs, cell) == priced.share(patch.values, costs, cell)

  shape =
    range_list(0, memory_size).map(at => holds(patch.by_row, at) and shapes[at] == shapes[cell])
  if holds(patch.by_row, cell) {
    shapes_are_local(patch, layout, patch, priced, costs, shape, cell)
  }
}

// A layout's shares can be added up shape by shape. This is for the shapes numbered below `end`.
proof fn shape_by_shape(layout: Layout, values: Memory, costs: Costs, shapes: Shapes, end: Int) {
  decreases end
  claim range_list(0, memory_size)
      .sum(cell => if shapes[cell] < end { layout.share(values, costs, cell) } else { 0 })
    == range_list(0, end).sum(number => layout.shape_cycles(values, costs, shapes, number))

  if end > 0 {
    shape_by_shape(layout, values, costs, shapes, end - 1)
    cells = range_list(0, memory_size)
    prove cells.sum(cell => if shapes[cell] < end { layout.share(values, costs, cell) } else { 0 })
      == cells.sum(cell => if shapes[cell] < end - 1 {
        layout.share(values, costs, cell)
      } else {
        0
      }) + layout.shape_cycles(values, costs, shapes, end - 1)
  }
}

proof fn no_shape_is_dearer(
  layout: Layout,
  patch: Patch,
  costs: Costs,
  strategy: Strategy,
  number: Int,
) {
  spec (shapes, values) = (find_shapes(patch), patch.values)

  require patch.size <= capacity, layout.divides(patch), layout.is_best_for(patch, costs)

  claim layout.shape_cycles(values, costs, shapes, number)
    <= strategy.layout(patch).shape_cycles(values, costs, shapes, number)

  best = best_strategy(patch, costs, number)
  priced = best.layout(patch)
  prove every cell in 0..memory_size {
    if shapes[cell] == number {
      layout.share(values, costs, cell) == priced.share(values, costs, cell)
    }
  } by {
    share_is_as_priced(layout, patch, costs, u16(cell))
  }
}

proof fn beats_one_strategy(layout: Layout, patch: Patch, costs: Costs, strategy: Strategy) {
  require patch.size <= capacity, layout.divides(patch), layout.is_best_for(patch, costs)
  claim layout.cycles(patch.values, costs) <= strategy.layout(patch).cycles(patch.values, costs)

  (other, shapes, values) = (strategy.layout(patch), find_shapes(patch), patch.values)
  prove every number in 0..capacity {
    layout.shape_cycles(values, costs, shapes, number)
      <= other.shape_cycles(values, costs, shapes, number)
  } by {
    no_shape_is_dearer(layout, patch, costs, strategy, number)
  }

  // Each layout's price is the sum of its shapes, so the two compare term by term.
  shape_by_shape(layout, values, costs, shapes, capacity)
  shape_by_shape(other, values, costs, shapes, capacity)
  numbers = range_list(0, capacity)
  prove layout.shares(values, costs)
    == numbers.sum(number => layout.shape_cycles(values, costs, shapes, number))
  prove other.shares(values, costs)
    == numbers.sum(number => other.shape_cycles(values, costs, shapes, number))
  sum_le(
    numbers,
    number => layout.shape_cycles(values, costs, shapes, number),
    number => other.shape_cycles(values, costs, shapes, number),
  )
  cycles_are_shares(layout, patch, costs)
  cycles_are_shares(other, patch, costs)
}

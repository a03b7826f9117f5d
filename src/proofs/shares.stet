// A split's cycles are the sum of its cells' shares, and a cell's share depends only on the
// unbroken line of cells that follows it.

part of splits

// Whether this axis's bitmap has the cell at an address.
pub spec fn Axis.has(self, cells: Bitmap, address: Int) -> Bool {
  0 <= address < memory_size and holds(cells, @convert(address))
}

// What a cell adds to the best split of the cells after it, if it opens a run or a fill, or goes by
// itself.
spec data Extra { run: Int, fill: Int, lone: Int }

spec fn Extra.least(self) -> Int { min(min(@run, @fill), @lone) }

spec fn extra(axis: Axis, cells: Bitmap, values: Memory, costs: Costs, cell: Int) -> Extra {
  opaque

  decreases memory_size - cell
  claim 0 <= result.run < 1 << 17 and 0 <= result.fill < 1 << 17 and 0 <= result.lone
  claim axis.has(cells, cell) or result.least() == 0

  if not axis.has(cells, cell) { return Extra { run: 0, fill: 0, lone: 0 } }

  (run, fill, next) = (costs.of_kind(axis.run), costs.of_kind(axis.fill), cell + axis.step)
  lone = least_for_one_cell(costs)
  if not axis.has(cells, next) {
    return Extra { run: price(run, 1), fill: price(fill, 1), lone }
  }

  later = extra(axis, cells, values, costs, next)
  to_join_fill = if values[cell] == values[next] { later.fill - later.least() } else { fill.setup }
  Extra {
    run: run.per_cell + min(run.setup, later.run - later.least()),
    fill: fill.per_cell + min(fill.setup, to_join_fill),
    lone,
  }
}

pub spec fn share(axis: Axis, cells: Bitmap, values: Memory, costs: Costs, cell: Int) -> Int {
  extra(axis, cells, values, costs, cell).least()
}

// The addresses that a walk has visited once it's back at `start`, in that order.
pub spec fn visited(axis: Axis, cells: Bitmap, start: Int) -> [Int] {
  decreases bitmap_size - start
  claim every cell in result { 0 <= cell < memory_size }

  if start >= bitmap_size { return [] }
  later = visited(axis, cells, start + 1)
  if holds(cells, start) and axis.convert(start) < memory_size {
    later + [axis.convert(start)]
  } else {
    later
  }
}

proof fn gap_visits_nothing(axis: Axis, cells: Bitmap, start: Int, end: Int) {
  require start <= end, every position in start..end { not holds(cells, position) }
  decreases end - start
  claim visited(axis, cells, start) == visited(axis, cells, end)

  if start < end { gap_visits_nothing(axis, cells, start + 1, end) }
}

pub proof fn sum_in_walk_order(axis: Axis, cells: Bitmap, start: Int, f: fn(Int) -> Int) {
  require can_split(axis, cells), 0 <= start <= bitmap_size
  decreases bitmap_size - start
  claim visited(axis, cells, start).sum(f) == range_list(0, memory_size).sum(cell => {
    if axis.has(cells, cell) and axis.convert(cell) >= start { f(cell) } else { 0 }
  })

  if start < bitmap_size {
    sum_in_walk_order(axis, cells, start + 1, f)
    if holds(cells, start) {
      stays_in_memory(axis, cells, start)
      sum_differs_at(
        range_list(0, memory_size),
        axis.convert(start),
        cell => if axis.has(cells, cell) and axis.convert(cell) >= start { f(cell) } else { 0 },
        cell => if axis.has(cells, cell) and axis.convert(cell) >= start + 1 { f(cell) } else { 0 },
      )
    }
  }
}

// Whether a split has the right share for each cell from `start` on, and they add up to its cycles.
pub spec fn Split.is_shared_out(
  self,
  axis: Axis,
  cells: Bitmap,
  values: Memory,
  costs: Costs,
  start: Int,
) -> Bool {
  opaque

  done = visited(axis, cells, start)
  done.size == @size
    and @cycles == done.sum(cell => share(axis, cells, values, costs, cell))
    and every at in 0..@size {
      @bursts[at].address == done[at] and @shares[at] == share(axis, cells, values, costs, done[at])
    }
}

// Whether `following` is the cell that was visited last, and the best splits from there that open
// with a run and with a fill are this much dearer than the best of all.
spec fn are_margins(
  run: Int,
  fill: Int,
  following: Int,
  axis: Axis,
  cells: Bitmap,
  values: Memory,
  costs: Costs,
  start: Int,
) -> Bool {
  opaque

  if following == -1 { return start == bitmap_size }
  last = extra(axis, cells, values, costs, following)
  axis.has(cells, following)
    and start == axis.convert(following)
    and run == last.run - last.least()
    and fill == last.fill - last.least()
}

// If the next cell in a line is there, the walk has just come from it.
proof fn neighbor_was_last(
  axis: Axis,
  cells: Bitmap,
  position: Position,
  end: Int,
  following: Int,
) {
  spec next = axis.convert(position) + axis.step

  require position < end, axis.convert(position) < memory_size
  require every skipped in position + 1..end { not holds(cells, skipped) }
  require if following == -1 {
    end == bitmap_size
  } else {
    axis.has(cells, following) and end == axis.convert(following)
  }

  claim axis.has(cells, next) == (next == following)

  prove axis.convert(next) == position + 1
}

pub proof fn split_is_shares(axis: Axis, cells: Bitmap, values: Memory, costs: Costs) {
  require can_split(axis, cells)
  claim best_split(axis, cells, values, costs).cycles
    == range_list(0, memory_size).sum(cell => share(axis, cells, values, costs, cell))

  sum_in_walk_order(axis, cells, 0, cell => share(axis, cells, values, costs, cell))
}

// If two sets of cells are the same in a region that no line leaves, so are their shares there.
pub proof fn line_is_local(
  axis: Axis,
  a: Bitmap,
  a_values: Memory,
  b: Bitmap,
  b_values: Memory,
  costs: Costs,
  region: [Bool],
  cell: Int,
) {
  require region.size == memory_size, 0 <= cell < memory_size, region[cell]
  require every at in 0..memory_size {
    if region[at] {
      axis.has(a, at) == axis.has(b, at) and a_values[at] == b_values[at]
    }
  }

  require every at in 0..memory_size {
    if region[at] and (axis.has(a, at + axis.step) or axis.has(b, at + axis.step)) {
      region[at + axis.step]
    }
  }

  decreases memory_size - cell
  claim extra(axis, a, a_values, costs, cell) == extra(axis, b, b_values, costs, cell)

  next = cell + axis.step
  if axis.has(a, next) {
    line_is_local(axis, a, a_values, b, b_values, costs, region, next)
  }
}

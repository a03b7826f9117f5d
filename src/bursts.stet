// Joins a patch's cells into cheap commands, by choosing a layout for each shape. splits.stet then
// turns each axis of the layout into runs and fills.

must not panic

part proofs/apart, proofs/layouts

import ./bitmap { Bitmap, Walk, bitmap_size, count, holds, transposed }
import ./commands { CommandList, Costs, capacity }
import ./console {
  cycles_to_run, least_for_one_cell, lone_cells_are_cheapest, price, value_written,
}
import ./patch { Patch }
import ./shapes { Shapes, find_shapes, is_uniform, touch }
import ./splits {
  Axis, Split, add_bursts, best_split, can_split, line_is_local, share, split_is_shares,
  sum_in_walk_order, visited,
}
import ./video { Address, Memory, columns, memory_size }

// A choice of axis for each cell. The horizontal ones are by row, and the vertical ones by column.
data Layout { horizontal: Bitmap, vertical: Bitmap }

spec fn Layout.is_vertical(self, cell: Address) -> Bool { holds(@vertical, transposed(cell)) }

// The price of the best commands for a layout.
spec fn Layout.cycles(self, values: Memory, costs: Costs) -> Int {
  require can_split(:horizontal, @horizontal), can_split(:vertical, @vertical)

  best_split(:horizontal, @horizontal, values, costs).cycles
    + best_split(:vertical, @vertical, values, costs).cycles
}

// The ways to lay out a shape. With `longer_lines`, each cell goes to the axis on which its
// unbroken line of cells is longer.
type Strategy = rows | columns | longer_lines

// Returns commands that write each cell of the patch once, and no other cell. Each shape is laid
// out by the cheapest of three strategies, so some other choice of axes may be cheaper still.
pub fn encode(patch: Patch, costs: Costs) -> CommandList {
  require patch.size <= capacity
  claim every cell: Address { value_written(result.bytes(), cell) == patch.get(cell) }
  claim result.bytes().size <= 4 * patch.size
  claim never panics
  claim terminates

  // Joining is never worse than a command for each cell.
  claim cycles_to_run(result.bytes(), costs) <= patch.size * price(costs.horizontal_run, 1)

  // Nor is it worse than any one strategy for the whole patch.
  claim every strategy: Strategy {
    cycles_to_run(result.bytes(), costs) <= strategy.layout(patch).cycles(patch.values, costs)
  }

  // One cell gets the cheapest kind of command, in any layout.
  claim lone_cells_are_cheapest(result.bytes(), costs)
  claim if patch.size == 1 {
    cycles_to_run(result.bytes(), costs) == least_for_one_cell(costs)
  }

  claim cycles_to_run(result.bytes(), costs)
    == cheapest_layout(patch, costs).cycles(patch.values, costs)

  chosen = cheapest_layout(patch, costs)
  var list = CommandList.new()
  add_bursts(
    edit list,
    best_split(:horizontal, chosen.horizontal, patch.values, costs),
    patch.values,
  )
  add_bursts(edit list, best_split(:vertical, chosen.vertical, patch.values, costs), patch.values)
  list
}

// No command reaches from one shape to another, so a shape's price doesn't depend on how the others
// are laid out. Each strategy is therefore tried just once, on all the shapes at the same time.
fn cheapest_layout(patch: Patch, costs: Costs) -> Layout {
  proved require patch.size <= capacity
  claim result.divides(patch) and result.is_best_for(patch, costs)
  claim every strategy: Strategy {
    result.cycles(patch.values, costs) <= strategy.layout(patch).cycles(patch.values, costs)
  } by {
    beats_one_strategy(result, patch, costs, strategy)
  }

  claim result.cycles(patch.values, costs) <= patch.size * price(costs.horizontal_run, 1)

  shapes = find_shapes(patch)
  by_rows = cycles_by_shape(:rows, patch, shapes, costs)
  by_columns = cycles_by_shape(:columns, patch, shapes, costs)
  by_longer_lines = cycles_by_shape(:longer_lines, patch, shapes, costs)
  Layout.of(patch, cell => {
    shape = shapes[cell]
    cheapest(by_rows[shape], by_columns[shape], by_longer_lines[shape]).is_vertical(patch, cell)
  })
}

fn cheapest(by_rows: Int, by_columns: Int, by_longer_lines: Int) -> Strategy {
  if by_rows <= min(by_columns, by_longer_lines) { return :rows }
  if by_columns <= by_longer_lines { :columns } else { :longer_lines }
}

// What each shape costs with this strategy, by the shape's number.
fn cycles_by_shape(
  strategy: Strategy,
  patch: Patch,
  shapes: Shapes,
  costs: Costs,
) -> [Int; capacity] {
  proved require patch.size <= capacity
  claim every number in 0..capacity {
    result[number] == strategy.layout(patch).shape_cycles(patch.values, costs, shapes, number)
  }

  layout = strategy.layout(patch)
  across = best_split(:horizontal, layout.horizontal, patch.values, costs)
  down = best_split(:vertical, layout.vertical, patch.values, costs)
  var totals: [Int; capacity] = [0; capacity]
  add_shares(edit totals, across, shapes)
  add_shares(edit totals, down, shapes)
  prove every number in 0..capacity {
    totals[number] == layout.shape_cycles(patch.values, costs, shapes, number)
  } by {
    shares_add_up(across, :horizontal, layout.horizontal, patch.values, costs, shapes, number)
    shares_add_up(down, :vertical, layout.vertical, patch.values, costs, shapes, number)
  }

  totals
}

fn add_shares(edit totals: [Int; capacity], split: Split, shapes: Shapes) {
  proved require every total in totals { 0 <= total <= capacity << 32 }
  claim every number in 0..capacity {
    totals[number] == old totals[number] + first_shares(split, split.size, shapes, number)
  }

  for at in 0..split.size {
    invariant every number in 0..capacity {
      totals[number] == old totals[number] + first_shares(split, at, shapes, number)
    }

    totals[shapes[split.bursts[at].address]] += split.shares[at]
  }
}

fn Strategy.is_vertical(self, patch: Patch, cell: Address) -> Bool {
  (row, column) = (cell / columns, cell % columns)
  match self {
    :rows => false
    :columns => true
    :longer_lines =>
      ones_around(patch.by_column[column], row) > ones_around(patch.by_row[row], column)
  }
}

fn Strategy.layout(self, patch: Patch) -> Layout {
  claim result.divides(patch)
  claim every cell: Address {
    if holds(patch.by_row, cell) { result.is_vertical(cell) == @is_vertical(patch, cell) }
  }

  claim never panics
  claim terminates

  match self {
    :rows => Layout { horizontal: patch.by_row, vertical: bitmap.empty() }
    :columns => Layout { horizontal: bitmap.empty(), vertical: patch.by_column }
    :longer_lines => Layout.of(patch, cell => @is_vertical(patch, cell))
  }
}

fn Layout.of(patch: Patch, is_vertical: pure fn(Address) -> Bool) -> Layout {
  claim result.divides(patch)
  claim every cell: Address {
    if holds(patch.by_row, cell) { result.is_vertical(cell) == is_vertical(cell) }
  }

  var layout = Layout { horizontal: patch.by_row, vertical: bitmap.empty() }
  var walk = Walk.new(patch.by_row)
  while walk.next() is some(cell) {
    // Each cell starts out horizontal, and can only move when the walk reaches it.
    invariant walk.cells == patch.by_row and layout.divides(patch)
    invariant every other in 0..walk.end { not holds(layout.vertical, transposed(other)) }
    invariant every other: Address {
      if other >= walk.end and holds(patch.by_row, other) {
        layout.is_vertical(other) == is_vertical(other)
      }
    }

    decreases walk.left()

    if is_vertical(u16(cell)) {
      bitmap.remove(edit layout.horizontal, cell)
      bitmap.add(edit layout.vertical, transposed(cell))
    }
  }

  layout
}

// The length of the unbroken line of ones that a set bit is in.
fn ones_around(word: u32, bit: Int) -> Int {
  require 0 <= bit < 32

  (~(word >> bit)).trailing_zeros() + (~(word <<% (31 - bit))).leading_zeros() - 1
}

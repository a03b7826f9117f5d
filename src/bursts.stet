// Joins a patch's cells into cheap commands.

must not panic

part proofs/apart, proofs/bursts, proofs/layouts, proofs/shares

import ./bitmap { Bitmap, Position, Walk, bitmap_size, count, holds, transposed }
import ./commands { CommandList, Cost, Costs, Kind, capacity, lone_command }
import ./console {
  cycles_to_run, is_in_burst, least_for_one_cell, lone_cells_are_cheapest, price, value_written,
}
import ./patch { Patch }
import ./shapes { Shapes, find_shapes, is_uniform, touch }
import ./video { Address, Memory, columns, memory_size }

// The step is the distance between the addresses of two neighbors.
table Axis   | step: Int | run: Kind       | fill: Kind {
  horizontal | 1         | :horizontal_run | :horizontal_fill
  vertical   | columns   | :vertical_run   | :vertical_fill
}

// Turns a position in this axis's bitmap into an address, and also the other way around.
fn Axis.convert(self, position: Position) -> Position {
  if self is :horizontal { position } else { transposed(position) }
}

// A choice of axis for each cell. The horizontal ones are by row, and the vertical ones by column.
data Layout { horizontal: Bitmap, vertical: Bitmap }

spec fn Layout.is_vertical(self, cell: Address) -> Bool { holds(@vertical, transposed(cell)) }

// The price of the best commands for a layout.
spec fn Layout.cycles(self, values: Memory, costs: Costs) -> Int {
  require can_split(:horizontal, @horizontal), can_split(:vertical, @vertical)

  split(:horizontal, @horizontal, values, costs).cycles
    + split(:vertical, @vertical, values, costs).cycles
}

// The ways to lay out a shape. With `longer_lines`, each cell goes to the axis on which its
// unbroken line of cells is longer.
type Strategy = rows | columns | longer_lines

// A command without its values.
data Burst { kind: Kind = :horizontal_run, address: Address = 0, count: u8 = 1 } where count >= 1

// Returns commands that write each cell of the patch once, and no other cell. Each shape is laid
// out by the cheapest of three strategies, so some other choice of axes may be cheaper still.
pub fn encode(patch: Patch, costs: Costs) -> CommandList {
  require patch.size <= capacity
  claim every cell: Address { value_written(result.bytes(), cell) == patch.get(cell) }
  claim result.bytes().size <= 4 * patch.size
  claim never panics
  claim terminates

  // Joining is never worse than a command for each cell.
  claim cycles_to_run(result.bytes(), costs) <= patch.size * price(costs.horizontal_run, 1)

  // Nor is it worse than any one strategy for the whole patch.
  claim every strategy: Strategy {
    cycles_to_run(result.bytes(), costs) <= strategy.layout(patch).cycles(patch.values, costs)
  }

  // One cell gets the cheapest kind of command, in any layout.
  claim lone_cells_are_cheapest(result.bytes(), costs)
  claim if patch.size == 1 {
    cycles_to_run(result.bytes(), costs) == least_for_one_cell(costs)
  }

  claim cycles_to_run(result.bytes(), costs)
    == cheapest_layout(patch, costs).cycles(patch.values, costs)

  chosen = cheapest_layout(patch, costs)
  var list = CommandList.new()
  add_bursts(edit list, split(:horizontal, chosen.horizontal, patch.values, costs), patch.values)
  add_bursts(edit list, split(:vertical, chosen.vertical, patch.values, costs), patch.values)
  list
}

// No command reaches from one shape to another, so a shape's price doesn't depend on how the others
// are laid out. Each strategy is therefore tried just once, on all the shapes at the same time.
fn cheapest_layout(patch: Patch, costs: Costs) -> Layout {
  proved require patch.size <= capacity
  claim result.divides(patch) and result.is_best_for(patch, costs)
  claim every strategy: Strategy {
    result.cycles(patch.values, costs) <= strategy.layout(patch).cycles(patch.values, costs)
  } by {
    beats_one_strategy(result, patch, costs, strategy)
  }

  claim result.cycles(patch.values, costs) <= patch.size * price(costs.horizontal_run, 1)

  shapes = find_shapes(patch)
  by_rows = cycles_by_shape(:rows, patch, shapes, costs)
  by_columns = cycles_by_shape(:columns, patch, shapes, costs)
  by_longer_lines = cycles_by_shape(:longer_lines, patch, shapes, costs)
  Layout.of(patch, cell => {
    shape = shapes[cell]
    cheapest(by_rows[shape], by_columns[shape], by_longer_lines[shape]).is_vertical(patch, cell)
  })
}

fn cheapest(by_rows: Int, by_columns: Int, by_longer_lines: Int) -> Strategy {
  if by_rows <= min(by_columns, by_longer_lines) { return :rows }
  if by_columns <= by_longer_lines { :columns } else { :longer_lines }
}

// What each shape costs with this strategy, by the shape's number.
fn cycles_by_shape(
  strategy: Strategy,
  patch: Patch,
  shapes: Shapes,
  costs: Costs,
) -> [Int; capacity] {
  proved require patch.size <= capacity
  claim every number in 0..capacity {
    result[number] == strategy.layout(patch).shape_cycles(patch.values, costs, shapes, number)
  }

  layout = strategy.layout(patch)
  across = split(:horizontal, layout.horizontal, patch.values, costs)
  down = split(:vertical, layout.vertical, patch.values, costs)
  var totals: [Int; capacity] = [0; capacity]
  add_shares(edit totals, across, shapes)
  add_shares(edit totals, down, shapes)
  prove every number in 0..capacity {
    totals[number] == layout.shape_cycles(patch.values, costs, shapes, number)
  } by {
    shares_add_up(across, :horizontal, layout.horizontal, patch.values, costs, shapes, number)
    shares_add_up(down, :vertical, layout.vertical, patch.values, costs, shapes, number)
  }

  totals
}

fn add_shares(edit totals: [Int; capacity], plan: Split, shapes: Shapes) {
  proved require every total in totals { 0 <= total <= capacity << 32 }
  claim every number in 0..capacity {
    totals[number] == old totals[number] + plan.shape_cycles(plan.size, shapes, number)
  }

  for at in 0..plan.size {
    invariant every number in 0..capacity {
      totals[number] == old totals[number] + plan.shape_cycles(at, shapes, number)
    }

    totals[shapes[plan.bursts[at].address]] += plan.shares[at]
  }
}

fn Strategy.is_vertical(self, patch: Patch, cell: Address) -> Bool {
  (row, column) = (cell / columns, cell % columns)
  match self {
    :rows => false
    :columns => true
    :longer_lines =>
      ones_around(patch.by_column[column], row) > ones_around(patch.by_row[row], column)
  }
}

fn Strategy.layout(self, patch: Patch) -> Layout {
  claim result.divides(patch)
  claim every cell: Address {
    if holds(patch.by_row, cell) { result.is_vertical(cell) == @is_vertical(patch, cell) }
  }

  claim never panics
  claim terminates

  match self {
    :rows => Layout { horizontal: patch.by_row, vertical: bitmap.empty() }
    :columns => Layout { horizontal: bitmap.empty(), vertical: patch.by_column }
    :longer_lines => Layout.of(patch, cell => @is_vertical(patch, cell))
  }
}

fn Layout.of(patch: Patch, is_vertical: pure fn(Address) -> Bool) -> Layout {
  claim result.divides(patch)
  claim every cell: Address {
    if holds(patch.by_row, cell) { result.is_vertical(cell) == is_vertical(cell) }
  }

  var layout = Layout { horizontal: patch.by_row, vertical: bitmap.empty() }
  var walk = Walk.new(patch.by_row)
  while walk.next() is some(cell) {
    // Each cell starts out horizontal, and can only move when the walk reaches it.
    invariant walk.cells == patch.by_row and layout.divides(patch)
    invariant every other in 0..walk.end { not holds(layout.vertical, transposed(other)) }
    invariant every other: Address {
      if other >= walk.end and holds(patch.by_row, other) {
        layout.is_vertical(other) == is_vertical(other)
      }
    }

    decreases walk.left()

    if is_vertical(u16(cell)) {
      bitmap.remove(edit layout.horizontal, cell)
      bitmap.add(edit layout.vertical, transposed(cell))
    }
  }

  layout
}

// The length of the unbroken line of ones that a set bit is in.
fn ones_around(word: u32, bit: Int) -> Int {
  require 0 <= bit < 32

  (~(word >> bit)).trailing_zeros() + (~(word <<% (31 - bit))).leading_zeros() - 1
}

// A stack with the best burst to start at each cell. The first cell's is on top, and taking a burst
// skips those of the cells that it covers.
data Split {
  bursts: [Burst; capacity] = [Burst {}; capacity],
  shares: [u32; capacity] = [0; capacity],  // The cycles that each cell adds to those below it.
  size: Size = 0,
  cycles: Int = 0,
} where size <= capacity

fn add_bursts(edit list: CommandList, plan: Split, values: Memory) {
  spec before = (old list).bytes()
  spec stack = plan.bursts[..plan.size]

  proved require is_sound(stack, values), before.size + 4 * plan.size <= 4 * capacity
  claim list.bytes().size <= before.size + 4 * plan.size
  claim every costs: Costs {
    cycles_to_run(list.bytes(), costs) == cycles_to_run(before, costs) + total_price(stack, costs)
  }

  claim every costs: Costs {
    if lone_cells_are_cheapest(before, costs) and plan.has_cheapest_lone_cells(costs) {
      lone_cells_are_cheapest(list.bytes(), costs)
    }
  }

  claim every cell: Address {
    value_written(list.bytes(), cell)
      == if covers(stack, cell) { values[cell] } else { value_written(before, cell) }
  }

  var left = plan.size
  while left > 0 {
    invariant left <= plan.size and is_sound(plan.bursts[..left], values)
    invariant list.bytes().size + 4 * left <= before.size + 4 * plan.size
    invariant every costs: Costs {
      cycles_to_run(list.bytes(), costs) + total_price(plan.bursts[..left], costs)
        == cycles_to_run(before, costs) + total_price(stack, costs)
    }

    invariant every cell: Address {
      (if covers(plan.bursts[..left], cell) {
        values[cell]
      } else {
        value_written(list.bytes(), cell)
      }) == if covers(stack, cell) { values[cell] } else { value_written(before, cell) }
    }

    decreases left

    burst = plan.bursts[left - 1]
    list.add(burst.kind, burst.address, burst.count, values)
    left -= burst.count
  }
}

// Finds the cheapest way to split cells into runs and fills along one axis, where a cell that goes
// by itself may take a command of either axis. It works back from the last cell.
inline fn split(axis: Axis, cells: Bitmap, values: Memory, costs: Costs) -> Split {
  proved require can_split(axis, cells)
  claim result.size == count(cells) and is_sound(result.bursts[..result.size], values)
  claim every cell: Address {
    covers(result.bursts[..result.size], cell) == holds(cells, axis.convert(cell))
  }

  claim result.cycles == total_price(result.bursts[..result.size], costs)
  claim 0 <= result.cycles <= result.size << 17
  claim result.cycles <= result.size * price(costs.of_kind(axis.run), 1)
  claim if result.size == 1 { result.cycles == least_for_one_cell(costs) }
  claim result.has_cheapest_lone_cells(costs)
  claim result.is_shared_out(axis, cells, values, costs, 0)
  claim never panics
  claim terminates

  run_cost = costs.of_kind(axis.run)
  fill_cost = costs.of_kind(axis.fill)
  lone = lone_command(costs)
  var plan = Split {}, run = Opening {}, fill = Opening {}, following = -1
  var walk = Walk.new(cells)
  spec var start = bitmap_size
  while walk.next() is some(position) {
    spec stack = plan.bursts[..plan.size]

    invariant walk.cells == cells and plan.size + walk.left() == count(cells)
    invariant is_sound(stack, values) and plan.cycles == total_price(stack, costs)
    invariant every cell: Address {
      covers(stack, cell) == (holds(cells, axis.convert(cell)) and axis.convert(cell) >= walk.end)
    }

    // Each opening is another way to write the cells so far, which a new cell may join.
    invariant (following == -1) == (plan.size == 0) and -1 <= following < memory_size
    invariant run.opens(axis.run, following, stack, values, costs)
    invariant fill.opens(axis.fill, following, stack, values, costs)
    invariant 0 <= plan.cycles <= plan.size << 17 and 0 <= run.cycles and 0 <= fill.cycles
    invariant 0 <= run.count <= plan.size and 0 <= fill.count <= plan.size
    invariant plan.cycles <= plan.size * price(run_cost, 1)
    invariant start == walk.end and plan.is_shared_out(axis, cells, values, costs, start)
    invariant are_margins(
      run.cycles - plan.cycles,
      fill.cycles - plan.cycles,
      following,
      axis,
      cells,
      values,
      costs,
      start,
    )
    decreases walk.left()

    address = axis.convert(position)
    proof stays_in_memory(axis, cells, position)
    is_adjacent = address + axis.step == following
    is_same = is_adjacent and values[address] == values[following]
    spec later = plan.bursts[..plan.size]
    spec (old_run, old_fill) = (run, fill)
    run = run.with_cell_before(run_cost, is_adjacent, plan.cycles)
    fill = fill.with_cell_before(fill_cost, is_same, plan.cycles)
    alone = Opening { cycles: plan.cycles + lone.cycles, count: 1 }

    proof neighbor_was_last(axis, cells, position, start, following)
    proof gap_visits_nothing(axis, cells, position + 1, start)
    prove extra(axis, cells, values, costs, address)
      == Extra { run: run.cycles - plan.cycles, fill: fill.cycles - plan.cycles, lone: lone.cycles }

    // A run or a fill of one cell only wins if it's as cheap as the cheapest kind.
    (kind, best) = if alone.cycles < min(run.cycles, fill.cycles) {
      (lone.kind, alone)
    } else if fill.cycles <= run.cycles {
      (axis.fill, fill)
    } else {
      (axis.run, run)
    }

    plan.shares[plan.size] = u32(best.cycles - plan.cycles)
    plan.cycles = best.cycles
    burst = Burst { kind, address: u16(address), count: u8(best.count) }
    proof {
      opening_grows(old_run, run, axis.run, is_adjacent, address, following, later, values, costs)
      opening_grows(old_fill, fill, axis.fill, is_same, address, following, later, values, costs)
      burst_is_pushed(best, burst, later, values, costs)
    }

    plan.bursts[plan.size] = burst
    plan.size += 1
    prove plan.bursts[..plan.size] == later + [burst]
    proof {
      opening_is_kept(run, axis.run, burst, later, values, costs)
      opening_is_kept(fill, axis.fill, burst, later, values, costs)
    }

    following = address
    spec start = position
  }

  proof gap_visits_nothing(axis, cells, 0, start)
  plan
}

// The cheapest way to write the cells from some point on, if it has to open with a burst of a given
// kind. `count` is the length of that burst.
data Opening { cycles: Int = 0, count: Int = 0 }

// A new first cell either joins the opening burst, or gets its own in front of the best way to
// write the rest.
fn Opening.with_cell_before(self, cost: Cost, can_join: Bool, best_rest: Int) -> Opening {
  proved require 0 <= best_rest <= capacity << 17, @count <= capacity

  alone = best_rest + cost.setup
  if can_join and @cycles <= alone {
    Opening { cycles: @cycles + cost.per_cell, count: @count + 1 }
  } else {
    Opening { cycles: alone + cost.per_cell, count: 1 }
  }
}

// Splits the cells along one axis into the cheapest runs and fills.

must not panic

part proofs/shares, proofs/splits

import ./bitmap { Bitmap, Position, Walk, bitmap_size, count, holds, transposed }
import ./commands { CommandList, Cost, Costs, Kind, LoneCommand, capacity, lone_command }
import ./console {
  cycles_to_run, is_in_burst, least_for_one_cell, lone_cells_are_cheapest, price, value_written,
}
import ./video { Address, Memory, columns, memory_size }

// The step is the distance between the addresses of two neighbors.
pub table Axis | step: Int | run: Kind       | fill: Kind {
  horizontal   | 1         | :horizontal_run | :horizontal_fill
  vertical     | columns   | :vertical_run   | :vertical_fill
}

// Turns a position in this axis's bitmap into an address, and also the other way around.
fn Axis.convert(self, position: Position) -> Position {
  if self is :horizontal { position } else { transposed(position) }
}

// A command without its values.
pub data Burst { kind: Kind = :horizontal_run, address: Address = 0, count: u8 = 1 }
  where count >= 1

// A stack with the best burst to start at each cell. The first cell's is on top, and taking a burst
// skips those of the cells that it covers.
pub data Split {
  bursts: [Burst; capacity] = [Burst {}; capacity],
  shares: [u32; capacity] = [0; capacity],  // The cycles that each cell adds to those below it.
  size: Size = 0,
  cycles: Int = 0,
} where size <= capacity

// Adds the best burst for a new first cell. `cycles` is what all the cells cost with it.
inline fn Split.push(edit self, burst: Burst, cycles: Int) {
  proved require @size < capacity, 0 <= @cycles <= cycles, cycles - @cycles < 1 << 32

  @bursts[@size] = burst
  @shares[@size] = u32(cycles - @cycles)
  @size += 1
  @cycles = cycles
}

// Finds the cheapest way to split cells into runs and fills along one axis, where a cell that goes
// by itself may take a command of either axis. It works back from the last cell.
pub inline fn best_split(axis: Axis, cells: Bitmap, values: Memory, costs: Costs) -> Split {
  proved require can_split(axis, cells)
  claim result.size == count(cells) and is_sound(result.bursts[..result.size], values)
  claim every cell: Address {
    covers(result.bursts[..result.size], cell) == holds(cells, axis.convert(cell))
  }

  claim result.cycles == total_price(result.bursts[..result.size], costs)
  claim 0 <= result.cycles <= result.size << 17
  claim result.cycles <= result.size * price(costs.of_kind(axis.run), 1)
  claim if result.size == 1 { result.cycles == least_for_one_cell(costs) }
  claim result.has_cheapest_lone_cells(costs)
  claim result.is_shared_out(axis, cells, values, costs, 0)
  claim never panics
  claim terminates

  run_cost = costs.of_kind(axis.run)
  fill_cost = costs.of_kind(axis.fill)
  lone = lone_command(costs)
  var split = Split {}, run = Opening {}, fill = Opening {}, following = -1
  var walk = Walk.new(cells)
  spec var start = bitmap_size
  while walk.next() is some(position) {
    spec stack = split.bursts[..split.size]

    invariant walk.cells == cells and split.size + walk.left() == count(cells)
    invariant is_sound(stack, values) and split.cycles == total_price(stack, costs)
    invariant every cell: Address {
      covers(stack, cell) == (holds(cells, axis.convert(cell)) and axis.convert(cell) >= walk.end)
    }

    // Each opening is another way to write the cells so far, which a new cell may join.
    invariant (following == -1) == (split.size == 0) and -1 <= following < memory_size
    invariant run.opens(axis.run, following, stack, values, costs)
    invariant fill.opens(axis.fill, following, stack, values, costs)
    invariant 0 <= split.cycles <= split.size << 17 and 0 <= run.cycles and 0 <= fill.cycles
    invariant 0 <= run.count <= split.size and 0 <= fill.count <= split.size
    invariant split.cycles <= split.size * price(run_cost, 1)
    invariant start == walk.end and split.is_shared_out(axis, cells, values, costs, start)
    invariant are_margins(
      run.cycles - split.cycles,
      fill.cycles - split.cycles,
      following,
      axis,
      cells,
      values,
      costs,
      start,
    )
    decreases walk.left()

    spec (later, old_run, old_fill) = (split.bursts[..split.size], run, fill)
    proof stays_in_memory(axis, cells, position)

    // The cell opens a run or a fill, or goes by itself.
    address = axis.convert(position)
    is_adjacent = address + axis.step == following
    is_same = is_adjacent and values[address] == values[following]
    run = run.with_cell_before(run_cost, is_adjacent, split.cycles)
    fill = fill.with_cell_before(fill_cost, is_same, split.cycles)
    (kind, best) = cheapest_opening(axis, run, fill, lone, split.cycles)
    burst = Burst { kind, address: u16(address), count: u8(best.count) }

    proof {
      // That adds the cell's share to the cycles.
      neighbor_was_last(axis, cells, position, start, following)
      gap_visits_nothing(axis, cells, position + 1, start)
      prove extra(axis, cells, values, costs, address) == Extra {
        run: run.cycles - split.cycles,
        fill: fill.cycles - split.cycles,
        lone: lone.cycles,
      }

      // The burst and both openings write just the cells so far.
      opening_grows(old_run, run, axis.run, is_adjacent, address, following, later, values, costs)
      opening_grows(old_fill, fill, axis.fill, is_same, address, following, later, values, costs)
      burst_is_pushed(best, burst, later, values, costs)
    }

    split.push(burst, best.cycles)
    following = address
    spec start = position
  }

  proof gap_visits_nothing(axis, cells, 0, start)
  split
}

// The cheapest way to write the cells from some point on, if it has to open with a burst of a given
// kind. `count` is the length of that burst.
data Opening { cycles: Int = 0, count: Int = 0 }

// A new first cell either joins the opening burst, or gets its own in front of the best way to
// write the rest.
fn Opening.with_cell_before(self, cost: Cost, can_join: Bool, best_rest: Int) -> Opening {
  proved require 0 <= best_rest <= capacity << 17, @count <= capacity

  alone = best_rest + cost.setup
  if can_join and @cycles <= alone {
    Opening { cycles: @cycles + cost.per_cell, count: @count + 1 }
  } else {
    Opening { cycles: alone + cost.per_cell, count: 1 }
  }
}

// Chooses a new first cell's command. A run or a fill of one cell only wins if it's as cheap as the
// lone command.
inline fn cheapest_opening(
  axis: Axis,
  run: Opening,
  fill: Opening,
  lone: LoneCommand,
  best_rest: Int,
) -> (Kind, Opening) {
  proved require 0 <= best_rest <= capacity << 17, 0 <= lone.cycles < 1 << 17

  alone = Opening { cycles: best_rest + lone.cycles, count: 1 }
  if alone.cycles < min(run.cycles, fill.cycles) { return (lone.kind, alone) }
  if fill.cycles <= run.cycles { (axis.fill, fill) } else { (axis.run, run) }
}

// Adds the commands for the bursts that are taken from a split.
pub fn add_bursts(edit list: CommandList, split: Split, values: Memory) {
  spec before = (old list).bytes()
  spec stack = split.bursts[..split.size]

  proved require is_sound(stack, values), before.size + 4 * split.size <= 4 * capacity
  claim list.bytes().size <= before.size + 4 * split.size
  claim every costs: Costs {
    cycles_to_run(list.bytes(), costs) == cycles_to_run(before, costs) + total_price(stack, costs)
  }

  claim every costs: Costs {
    if lone_cells_are_cheapest(before, costs) and split.has_cheapest_lone_cells(costs) {
      lone_cells_are_cheapest(list.bytes(), costs)
    }
  }

  claim every cell: Address {
    value_written(list.bytes(), cell)
      == if covers(stack, cell) { values[cell] } else { value_written(before, cell) }
  }

  var left = split.size
  while left > 0 {
    invariant left <= split.size and is_sound(split.bursts[..left], values)
    invariant list.bytes().size + 4 * left <= before.size + 4 * split.size
    invariant every costs: Costs {
      cycles_to_run(list.bytes(), costs) + total_price(split.bursts[..left], costs)
        == cycles_to_run(before, costs) + total_price(stack, costs)
    }

    invariant every cell: Address {
      (if covers(split.bursts[..left], cell) {
        values[cell]
      } else {
        value_written(list.bytes(), cell)
      }) == if covers(stack, cell) { values[cell] } else { value_written(before, cell) }
    }

    decreases left

    burst = split.bursts[left - 1]
    list.add(burst.kind, burst.address, burst.count, values)
    left -= burst.count
  }
}

// Joins a patch's cells into cheap commands.

import ./bitmap { Bitmap, Walk, transposed }
import ./commands { CommandList, Cost, Costs, Kind, capacity }
import ./patch { Patch }
import ./video { Address, Memory, columns }

// A line is a row or a column. The steps are the distances between lines, and between their cells.
table Axis   | line_step: Int | cell_step: Int | run: Kind       | fill: Kind {
  horizontal | columns        | 1              | :horizontal_run | :horizontal_fill
  vertical   | 1              | columns        | :vertical_run   | :vertical_fill
}

// A choice of axis for each cell. The horizontal ones are by row, and the vertical ones by column.
data Layout { horizontal: Bitmap = [0; 32], vertical: Bitmap = [0; 32] }

// A command without its values.
data Burst { kind: Kind = :horizontal_run, address: Address = 0, count: u8 = 0 }

// Returns commands that write each cell of the patch once, and no other cell. They're the cheapest
// of three layouts, so some other choice of axes may be cheaper still.
pub fn encode(patch: Patch, costs: Costs) -> CommandList {
  require patch.size <= capacity

  layouts = [
    Layout { horizontal: patch.by_row },
    Layout { vertical: patch.by_column },
    along_longer_lines(patch),
  ]
  var cheapest = 0, least = Int.max_value()
  for index, layout in layouts {
    cycles = layout.cycles(patch.values, costs)
    if cycles < least { (cheapest, least) = (index, cycles) }
  }

  var list = CommandList.new()
  add_bursts(edit list, :horizontal, layouts[cheapest].horizontal, patch.values, costs)
  add_bursts(edit list, :vertical, layouts[cheapest].vertical, patch.values, costs)
  list
}

// Gives each cell to the axis on which its unbroken line of cells is longer.
fn along_longer_lines(patch: Patch) -> Layout {
  var layout = Layout { horizontal: patch.by_row }, cells = Walk.new(patch.by_row)
  while cells.next() is some(cell) {
    (row, column) = (cell / columns, cell % columns)
    if ones_around(patch.by_column[column], row) > ones_around(patch.by_row[row], column) {
      bitmap.remove(edit layout.horizontal, cell)
      bitmap.add(edit layout.vertical, transposed(cell))
    }
  }

  layout
}

// The length of the unbroken line of ones that a set bit is in.
fn ones_around(word: u32, bit: Int) -> Int {
  (~(word >> bit)).trailing_zeros() + (~(word <<% (31 - bit))).leading_zeros() - 1
}

fn Layout.cycles(self, values: Memory, costs: Costs) -> Int {
  split(:horizontal, @horizontal, values, costs, _ => {})
    + split(:vertical, @vertical, values, costs, _ => {})
}

fn add_bursts(edit list: CommandList, axis: Axis, cells: Bitmap, values: Memory, costs: Costs) {
  var bursts = [Burst {}; capacity], left = 0
  _ = split(axis, cells, values, costs, burst => {
    bursts[left] = burst
    left += 1
  })

  // The first cell's burst is on top. Taking a burst skips those of the cells that it covers.
  while left > 0 {
    burst = bursts[left - 1]
    list.add(burst.kind, burst.address, burst.count, values)
    left -= burst.count
  }
}

// Finds the cheapest way to split cells into runs and fills along one axis, and returns its cycles.
// It works back from the last cell, and gives `note` the best burst to start at each.
inline fn split(axis: Axis, cells: Bitmap, values: Memory, costs: Costs, note: fn(Burst)) -> Int {
  run_cost = costs.of_kind(axis.run)
  fill_cost = costs.of_kind(axis.fill)
  var best = 0, run = Opening {}, fill = Opening {}, following = -1
  var walk = Walk.new(cells)
  while walk.next() is some(position) {
    address = position / 32 * axis.line_step + position % 32 * axis.cell_step
    is_adjacent = address + axis.cell_step == following
    run = run.with_cell_before(run_cost, is_adjacent, best)
    fill =
      fill.with_cell_before(fill_cost, is_adjacent and values[address] == values[following], best)
    best = min(run.cycles, fill.cycles)
    following = address

    (kind, count) = if fill.cycles == best {
      (axis.fill, fill.count)
    } else {
      (axis.run, run.count)
    }

    note(Burst { kind, address: u16(address), count: u8(count) })
  }

  best
}

// The cheapest way to write the cells from some point on, if it has to open with a burst of a given
// kind. `count` is the length of that burst.
data Opening { cycles: Int = 0, count: Int = 0 }

// A new first cell either joins the opening burst, or gets its own in front of the best way to
// write the rest.
fn Opening.with_cell_before(self, cost: Cost, can_join: Bool, best_rest: Int) -> Opening {
  alone = best_rest + cost.setup
  if can_join and @cycles <= alone {
    Opening { cycles: @cycles + cost.per_cell, count: @count + 1 }
  } else {
    Opening { cycles: alone + cost.per_cell, count: 1 }
  }
}

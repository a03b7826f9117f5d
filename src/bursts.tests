import random
import ../tests/helpers/games { random_costs }
import ../tests/helpers/drawing { Block, across, describe, down, play }
import ./commands { Cost }
import ./video { Write }

fn encoded(writes: [Write], costs: Costs = Costs {}) -> Text {
  describe(encode(Patch.of(writes), costs))
}

expect encoded([]) == ""

test "neighbors become a run, in whatever order they were written" {
  expect encoded(across(3, 1, "hello").reversed()) == "horizontal_run 3,1 hello"
}

test "only the last value for a cell is sent" {
  expect encoded(across(3, 1, "hello") + across(3, 1, "j")) == "horizontal_run 3,1 jello"
}

test "a gap is never written over" {
  expect encoded(across(0, 0, "a") + across(2, 0, "a"))
    == "horizontal_run 0,0 a; horizontal_run 2,0 a"
}

test "a fill carries on into the next row" {
  expect encoded(across(0, 4, ".".repeat(96))) == "horizontal_fill 0,4 96*."
}

test "a run is broken for a fill only if that saves cycles" {
  expect encoded(across(0, 0, "<-------------]")) == "horizontal_run 0,0 <-------------]"
  expect encoded(across(0, 0, "<--------------]"))
    == "horizontal_run 0,0 <; horizontal_fill 1,0 14*-; horizontal_run 15,0 ]"
}

test "the list has room for a queueful of cells that don't touch" {
  writes = List.filled_by(capacity, i => Write { address: u16(i * 7), value: 1 })
  list = encode(Patch.of(writes), Costs {})
  expect list.bytes().size == 480 and play(list.bytes(), Costs {}).writes == writes
}

test "a column becomes a vertical run or fill" {
  expect encoded(down(5, 2, "tree")) == "vertical_run 5,2 tree"
  expect encoded(down(31, 0, "#".repeat(30))) == "vertical_fill 31,0 30*#"
}

test "two columns that were written row by row still go down" {
  writes = across(8, 0, "ab") + across(8, 1, "cd") + across(8, 2, "ef")
  expect encoded(writes) == "vertical_run 8,0 ace; vertical_run 9,0 bdf"
}

test "a box's border uses both axes" {
  writes = across(0, 0, "=====") + down(0, 1, "||") + down(4, 1, "||") + across(0, 3, "=====")
  expect encoded(writes)
    == "horizontal_fill 0,0 5*=; horizontal_fill 0,3 5*=; "
      + "vertical_fill 0,1 2*|; vertical_fill 4,1 2*|"
}

test "the table of costs decides the axis" {
  square = across(0, 0, "ab") + across(0, 1, "cd")
  expect encoded(square) == "horizontal_run 0,0 ab; horizontal_run 0,1 cd"
  expect encoded(square, Costs { vertical_run: Cost { setup: 10, per_cell: 8 } })
    == "vertical_run 0,0 ac; vertical_run 1,0 bd"
}

fn every_kind(costs: Costs) -> List<Cost> {
  [costs.horizontal_run, costs.horizontal_fill, costs.vertical_run, costs.vertical_fill]
}

// The plain version tries each length of run and fill from each address, and each of `lone` for
// that cell by itself.
fn plain_least_cycles(
  cells: Map<Int, u8>,
  stride: Int,
  run: Cost,
  fill: Cost,
  lone: [Cost],
) -> Int {
  var least_from = Map<Int, Int>(), total = 0
  for start in reverse cells.keys().sorted() {
    after_one = least_from.get(start + stride) else 0
    var options = lone.map(cost => after_one + cost.setup + cost.per_cell)
    var count = 0, is_solid = true
    while cells.get(start + count * stride) is some(value) {
      count += 1
      is_solid = is_solid and cells.get(start) == value
      rest = least_from.get(start + count * stride) else 0
      options.push(rest + run.setup + count * run.per_cell)
      if is_solid { options.push(rest + fill.setup + count * fill.per_cell) }
    }

    least = options.min() else panic("a run of one cell is always an option")
    least_from[start] = least
    if not cells.has(start - stride) { total += least }
  }

  total
}

fn plain_by_rows(cells: Cells, costs: Costs, lone: [Cost]) -> Int {
  plain_least_cycles(cells, 1, costs.horizontal_run, costs.horizontal_fill, lone)
}

fn plain_by_columns(cells: Cells, costs: Costs, lone: [Cost]) -> Int {
  plain_least_cycles(cells, 32, costs.vertical_run, costs.vertical_fill, lone)
}

test "commands are exact, and cost no more than the best on either axis" (
  blocks: List<Block>,
  custom: Costs?,
) {
  costs = custom else Costs {}
  var patch = Patch.of([]), cells = Map<Int, u8>()
  for write in blocks.flat_map(block => block.writes()) {
    if cells.size == capacity and not cells.has(write.address) { continue }
    patch.put(write)
    cells[write.address] = write.value
  }

  list = encode(patch, costs)
  played = play(list.bytes(), costs)
  expect played.writes.size == cells.size and patch.size == cells.size
  expect Map.of(played.writes, write => (Int(write.address), write.value)) == cells
  expect list.cycles(costs) == played.cycles
  expect played.cycles <= plain_by_rows(cells, costs, every_kind(costs))
  expect played.cycles <= plain_by_columns(cells, costs, every_kind(costs))
}

type Cells = Map<Int, u8>

fn plain_shapes(cells: Cells) -> List<Cells> {
  var shapes = List<Cells>()
  for address, value in cells {
    var joined = Cells.of_pairs([(address, value)]), apart = List<Cells>()
    for shape in take shapes {
      if [-32, -1, 1, 32].any(distance => shape.has(address + distance)) {
        for other, its_value in shape { joined[other] = its_value }
      } else {
        apart.push(shape)
      }
    }

    apart.push(joined)
    shapes = apart
  }

  shapes
}

// The length of a cell's unbroken line, within its own row or column.
fn plain_line_length(cells: Cells, address: Int, stride: Int) -> Int {
  var length = 1
  for step in [-stride, stride] {
    var at = address + step
    while cells.has(at) and (stride == 32 or at / 32 == address / 32) {
      (length, at) = (length + 1, at + step)
    }
  }

  length
}

// The least of all rows, all columns, and each cell along its longer line.
fn plain_cycles_as_one(cells: Cells, costs: Costs, lone: [Cost]) -> Int {
  var wide = Cells(), tall = Cells()
  for address, value in cells {
    is_tall = plain_line_length(cells, address, 32) > plain_line_length(cells, address, 1)
    if is_tall { tall[address] = value } else { wide[address] = value }
  }

  by_both = plain_by_rows(wide, costs, lone) + plain_by_columns(tall, costs, lone)
  min(min(plain_by_rows(cells, costs, lone), plain_by_columns(cells, costs, lone)), by_both)
}

fn cycles_of(cells: Cells, costs: Costs) -> Int {
  patch = Patch.of(cells.map((address, value) => Write { address: u16(address), value }))
  play(encode(patch, costs).bytes(), costs).cycles
}

fn expect_priced_by_shape(cells: Cells, costs: Costs) {
  shapes = plain_shapes(cells)
  for shape in shapes {
    cycles = cycles_of(shape, costs)
    expect cycles == plain_cycles_as_one(shape, costs, every_kind(costs))

    // The choice of kinds for a lone cell never makes a shape dearer.
    expect cycles <= plain_cycles_as_one(shape, costs, lone: [])
  }

  expect cycles_of(cells, costs) == shapes.sum(shape => cycles_of(shape, costs))
  expect cycles_of(cells, costs) <= plain_cycles_as_one(cells, costs, every_kind(costs))
}

test "blocks anywhere in memory cost the sum of their shapes" (
  blocks: List<(Block, Address)>,
  custom: Costs?,
) {
  var cells = Cells()
  for (block, shift) in blocks {
    for write in block.writes() {
      if cells.size < capacity { cells[(write.address + shift) % memory_size] = write.value }
    }
  }

  expect_priced_by_shape(cells, custom else Costs {})
}

// Blocks seldom make ragged shapes or ones that nearly touch, and generated costs are seldom close.
test "a crowd of ragged shapes costs the sum of them" (seed: u64) {
  var rng = random.new(seed), cells = Cells()
  (corner, width, height) = (rng.below(memory_size), 1 + rng.below(32), 1 + rng.below(16))
  for _ in 0..capacity {
    address = (corner + rng.below(height) * 32 + rng.below(width)) % memory_size
    cells[address] = u8(rng.below(2))
  }

  expect_priced_by_shape(cells, random_costs(edit rng))
}

// What the console does with a list's bytes. The claims about frames rest on this, so it's written
// from the table in README.md, and shares no code with the package's writer or reader.

import ./commands { Cost, Costs }
import ./video { Address }

// The first command of some bytes. `size` is how many bytes it takes.
spec data Header { code: Int, address: Int, count: Int, stride: Int, is_fill: Bool, size: Int }

spec fn header(bytes: [u8]) -> Header {
  require bytes.size >= 3

  code = Int(bytes[0]) / 16
  is_fill = code != 0 and code != 2
  Header {
    code,
    address: Int(bytes[0]) % 16 * 256 + bytes[1],
    count: bytes[2],
    stride: if code < 2 { 1 } else { 32 },
    is_fill,
    size: if is_fill { 4 } else { 3 + bytes[2] },
  }
}

// Whether the bytes are whole commands, each of which writes some cells and stays in video memory.
pub spec fn is_well_formed(bytes: [u8]) -> Bool {
  decreases bytes.size

  if bytes.size < 3 { return bytes.size == 0 }

  first = header(bytes)
  first.code <= 3
    and first.count >= 1
    and first.address + (first.count - 1) * first.stride < 992
    and first.size <= bytes.size
    and is_well_formed(bytes[first.size..])
}

pub spec fn price(cost: Cost, count: Int) -> Int { cost.setup + cost.per_cell * count }

spec fn Header.cost(self, costs: Costs) -> Cost {
  match @code {
    0 => costs.horizontal_run
    1 => costs.horizontal_fill
    2 => costs.vertical_run
    else => costs.vertical_fill
  }
}

// What the console charges for the bytes.
pub spec fn cycles_to_run(bytes: [u8], costs: Costs) -> Int {
  decreases bytes.size

  if bytes.size < 3 { return 0 }

  first = header(bytes)
  price(first.cost(costs), first.count) + cycles_to_run(bytes[min(first.size, bytes.size)..], costs)
}

// The least that any kind of command charges for one cell.
pub spec fn least_for_one_cell(costs: Costs) -> Int {
  min(
    min(price(costs.horizontal_run, 1), price(costs.horizontal_fill, 1)),
    min(price(costs.vertical_run, 1), price(costs.vertical_fill, 1)),
  )
}

// Whether each command that writes just one cell is of a kind that charges the least for it.
pub spec fn lone_cells_are_cheapest(bytes: [u8], costs: Costs) -> Bool {
  decreases bytes.size

  if bytes.size < 3 { return true }

  first = header(bytes)
  (first.count != 1 or price(first.cost(costs), 1) == least_for_one_cell(costs))
    and lone_cells_are_cheapest(bytes[min(first.size, bytes.size)..], costs)
}

// Whether a cell is one of `count` that start at `address`, with a stride of 1 or 32.
pub spec fn is_in_burst(cell: Int, address: Int, stride: Int, count: Int) -> Bool {
  if stride == 1 {
    address <= cell < address + count
  } else {
    address <= cell < address + 32 * count and cell % 32 == address % 32
  }
}

// What the console leaves in a cell, or none if the bytes don't write it.
pub spec fn value_written(bytes: [u8], cell: Int) -> u8? {
  decreases bytes.size

  if bytes.size < 3 { return none }

  first = header(bytes)
  if value_written(bytes[min(first.size, bytes.size)..], cell) is some(later) { return later }
  if not is_in_burst(cell, first.address, first.stride, first.count) { return none }
  offset = cell - first.address
  bytes.get(3 + if first.is_fill { 0 } else if first.stride == 1 { offset } else { offset / 32 })
}

// Running two lists as one is the same as running each in turn.
pub proof fn lists_join(first: [u8], second: [u8]) {
  require is_well_formed(first), is_well_formed(second)
  decreases first.size
  claim is_well_formed(first + second)
  claim every costs: Costs {
    cycles_to_run(first + second, costs)
      == cycles_to_run(first, costs) + cycles_to_run(second, costs)
  }

  claim every costs: Costs {
    lone_cells_are_cheapest(first + second, costs)
      == (lone_cells_are_cheapest(first, costs) and lone_cells_are_cheapest(second, costs))
  }

  claim every cell: Address {
    value_written(first + second, cell)
      == (value_written(second, cell) else value_written(first, cell))
  }

  if first.size > 0 {
    size = header(first).size
    lists_join(first[size..], second)
  }
}

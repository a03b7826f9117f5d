// The commands that the console runs in a pause, what they cost, and how they're packed in bytes.
//
// In hex, a command is KA AA NN and then its values. K is the kind, AAA is the first address and NN
// is the number of cells. A run has a value for each cell, and a fill has one for them all.

must not panic

import ./console {
  cycles_to_run, is_in_burst, is_well_formed, least_for_one_cell, lists_join,
  lone_cells_are_cheapest, price, value_written,
}
import ./video { Address, Memory, columns, memory_size }

// The most cells that a queue holds, and so the most that a list has to write. That's four whole
// columns, and takes 480 of a queue's bytes.
pub const capacity = 120

const header_size = 3

// At worst, each cell has a command of its own.
const max_list_size = capacity * (header_size + 1)

// A kind's position here is its code in the bytes.
pub table Kind    | stride: Int | is_fill: Bool {
  horizontal_run  | 1           | false
  horizontal_fill | 1           | true
  vertical_run    | columns     | false
  vertical_fill   | columns     | true
}

// The cycles that it takes to start a command, and to write each of its cells.
pub data Cost { setup: u16, per_cell: u16 }

pub data Costs {
  horizontal_run: Cost = Cost { setup: 24, per_cell: 8 },
  horizontal_fill: Cost = Cost { setup: 30, per_cell: 4 },
  vertical_run: Cost = Cost { setup: 28, per_cell: 8 },
  vertical_fill: Cost = Cost { setup: 34, per_cell: 4 },
}

pub fn Costs.of_kind(self, kind: Kind) -> Cost {
  match kind {
    :horizontal_run => @horizontal_run
    :horizontal_fill => @horizontal_fill
    :vertical_run => @vertical_run
    :vertical_fill => @vertical_fill
  }
}

// A command is *lone* if it writes just one cell. Any kind can, whichever way the cells around it
// go.
pub data LoneCommand { kind: Kind, cycles: Int }

pub fn LoneCommand.of(kind: Kind, costs: Costs) -> LoneCommand {
  cost = costs.of_kind(kind)
  LoneCommand { kind, cycles: Int(cost.setup) + cost.per_cell }
}

// How a cell is sent when it goes by itself, and so what one cell costs.
pub fn lone_command(costs: Costs) -> LoneCommand {
  claim result.cycles == price(costs.of_kind(result.kind), 1)
  claim result.cycles == least_for_one_cell(costs)

  cheaper(
    cheaper(LoneCommand.of(:horizontal_fill, costs), LoneCommand.of(:horizontal_run, costs)),
    cheaper(LoneCommand.of(:vertical_fill, costs), LoneCommand.of(:vertical_run, costs)),
  )
}

fn cheaper(a: LoneCommand, b: LoneCommand) -> LoneCommand {
  if a.cycles <= b.cycles { a } else { b }
}

// The package doesn't use these two. They're public, so a game may.
pub fn Costs.for_one_cell(self, kind: Kind) -> Int { LoneCommand.of(kind, self).cycles }

pub fn Costs.cheapest_for_one_cell(self) -> Kind {
  claim @for_one_cell(result) == least_for_one_cell(self)

  lone_command(self).kind
}

// Writes `count` cells, starting at `address` and moving by the kind's stride.
pub data Command { kind: Kind, address: Address, count: u8, values: [u8] }

// What the command's first `count` writes put in a cell.
spec fn Command.value_among_first(self, count: Int, cell: Int) -> u8? {
  if not is_in_burst(cell, @address, @kind.stride, count) { return none }
  @values.get(
    if @kind.is_fill {
      0
    } else if @kind.stride == 1 {
      cell - @address
    } else {
      (cell - @address) / 32
    }
  )
}

pub type CommandList { buffer: [u8; max_list_size], size: Size } where size <= max_list_size
  claim is_well_formed(@buffer[..@size])

pub fn CommandList.new() -> CommandList {
  claim result.bytes().is_empty()

  CommandList { buffer: [0; max_list_size], size: 0 }
}

// Adds a command, whose values are those that `source` has in the cells that it writes.
internal fn CommandList.add(edit self, kind: Kind, address: Address, count: u8, source: Memory) {
  spec before = (old self).bytes()

  proved require count >= 1, address + (count - 1) * kind.stride < memory_size
  proved require before.size + 4 * count <= max_list_size
  claim @bytes().size <= before.size + 4 * count
  claim every costs: Costs {
    cycles_to_run(@bytes(), costs)
      == cycles_to_run(before, costs) + price(costs.of_kind(kind), count)
  }

  claim every costs: Costs {
    lone_cells_are_cheapest(@bytes(), costs)
      == (lone_cells_are_cheapest(before, costs)
        and (count != 1 or price(costs.of_kind(kind), 1) == least_for_one_cell(costs)))
  }

  claim every cell: Address {
    value_written(@bytes(), cell)
      == if is_in_burst(cell, address, kind.stride, count) {
        source[if kind.is_fill { address } else { cell }]
      } else {
        value_written(before, cell)
      }
  }

  start = @size + header_size
  values = value_count(kind, count)
  @buffer[@size] = u8(Int(kind) * 16 + address / 256)
  @buffer[@size + 1] = u8(address % 256)
  @buffer[@size + 2] = count
  for i in 0..values {
    invariant @buffer[@size] == Int(kind) * 16 + address / 256
    invariant @buffer[@size + 1] == address % 256 and @buffer[@size + 2] == count
    invariant every j in 0..i { @buffer[start + j] == source[address + j * kind.stride] }

    @buffer[start + i] = source[address + i * kind.stride]
  }

  spec command = @buffer[@size..start + values]
  proof lists_join(before, command)

  prove every cell: Address {
    value_written(command, cell)
      == if is_in_burst(cell, address, kind.stride, count) {
        source[if kind.is_fill { address } else { cell }]
      } else {
        none
      }
  }

  @size = start + values
}

fn value_count(kind: Kind, count: u8) -> Int {
  if kind.is_fill { 1 } else { count }
}

pub fn CommandList.bytes(self) -> [u8] { @buffer[..@size] }

pub fn CommandList.iter(self) -> CommandReader { CommandReader { rest: @bytes() } }

pub type CommandReader { rest: [u8] }
  claim is_well_formed(@rest)

pub CommandReader is Iterator {
  fn next(edit self) -> Command? {
    spec before = old @rest

    claim (result is none) == before.is_empty()
    claim if result is none { @rest == before }
    claim if result is not none { @rest.size < old @rest.size }
    claim if result is some(command) {
      command.values.size == value_count(command.kind, command.count)
        and command.address + (command.count - 1) * command.kind.stride < memory_size
    }

    claim if result is some(command) {
      every costs: Costs {
        cycles_to_run(before, costs)
          == price(costs.of_kind(command.kind), command.count) + cycles_to_run(@rest, costs)
      }
    }

    claim if result is some(command) {
      every cell: Address {
        value_written(before, cell)
          == (value_written(@rest, cell) else command.value_among_first(command.count, cell))
      }
    }

    claim never panics

    bytes = @rest
    if bytes.is_empty() { return none }

    kind = Kind.all[bytes[0] / 16]
    address = u16(bytes[0] % 16) * 256 + bytes[1]
    count = bytes[2]
    end = header_size + value_count(kind, count)
    @rest = bytes[end..]
    Command { kind, address, count, values: bytes[header_size..end] }
  }
}

// How long the console takes to run the list.
pub fn CommandList.cycles(self, costs: Costs) -> Int {
  claim result == cycles_to_run(@bytes(), costs)
  claim never panics
  claim terminates

  var total = 0, reader = @iter()
  while reader.next() is some(command) {
    invariant total + cycles_to_run(reader.rest, costs) == cycles_to_run(@bytes(), costs)
    invariant 0 <= total <= (@size - reader.rest.size) << 24
    decreases reader.rest.size

    cost = costs.of_kind(command.kind)
    total += Int(cost.setup) + Int(cost.per_cell) * command.count
  }

  total
}

// Runs the list, as the console would.
pub fn CommandList.apply(self, edit memory: Memory) {
  claim every cell: Address {
    memory[cell] == (value_written(@bytes(), cell) else old memory[cell])
  }

  claim never panics
  claim terminates

  var reader = @iter()
  while reader.next() is some(command) {
    invariant every cell: Address {
      (value_written(reader.rest, cell) else memory[cell])
        == (value_written(@bytes(), cell) else old memory[cell])
    }

    decreases reader.rest.size

    spec before = memory
    for i in 0..Int(command.count) {
      invariant every cell: Address {
        memory[cell] == (command.value_among_first(i, cell) else before[cell])
      }

      value = command.values[if command.kind.is_fill { 0 } else { i }]
      memory[command.address + i * command.kind.stride] = value
    }
  }
}

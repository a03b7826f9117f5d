// The commands that the console runs in a pause, what they cost, and how they're packed in bytes.
//
// In hex, a command is KA AA NN and then its values. K is the kind, AAA is the first address and NN
// is the number of cells. A run has a value for each cell, and a fill has one for them all.

import ./video { Address, Memory, columns }

// The most cells that a queue holds, and so the most that a list has to write. That's four whole
// columns, and makes a queue 520 bytes.
pub const capacity = 120

const header_size = 3

// At worst, each cell has a command of its own.
const max_list_size = capacity * (header_size + 1)

// A kind's position here is its code in the bytes.
pub table Kind    | stride: Int | is_fill: Bool {
  horizontal_run  | 1           | false
  horizontal_fill | 1           | true
  vertical_run    | columns     | false
  vertical_fill   | columns     | true
}

// The cycles that it takes to start a command, and to write each of its cells.
pub data Cost { setup: u16, per_cell: u16 }

pub data Costs {
  horizontal_run: Cost = Cost { setup: 24, per_cell: 8 },
  horizontal_fill: Cost = Cost { setup: 30, per_cell: 4 },
  vertical_run: Cost = Cost { setup: 28, per_cell: 8 },
  vertical_fill: Cost = Cost { setup: 34, per_cell: 4 },
}

pub fn Costs.of_kind(self, kind: Kind) -> Cost {
  match kind {
    :horizontal_run => @horizontal_run
    :horizontal_fill => @horizontal_fill
    :vertical_run => @vertical_run
    :vertical_fill => @vertical_fill
  }
}

// Writes `count` cells, starting at `address` and moving by the kind's stride.
pub data Command { kind: Kind, address: Address, count: u8, values: [u8] }

pub type CommandList { buffer: [u8; max_list_size], size: Size } where size <= max_list_size

pub fn CommandList.new() -> CommandList { CommandList { buffer: [0; max_list_size], size: 0 } }

// Adds a command, whose values are those that `source` has in the cells that it writes.
internal fn CommandList.add(edit self, kind: Kind, address: Address, count: u8, source: Memory) {
  start = @size + header_size
  values = value_count(kind, count)
  @buffer[@size] = u8(Int(kind) * 16 + address / 256)
  @buffer[@size + 1] = u8(address % 256)
  @buffer[@size + 2] = count
  for i in 0..values { @buffer[start + i] = source[address + i * kind.stride] }
  @size = start + values
}

fn value_count(kind: Kind, count: u8) -> Int {
  if kind.is_fill { 1 } else { count }
}

pub fn CommandList.bytes(self) -> [u8] { @buffer[..@size] }

pub fn CommandList.iter(self) -> CommandReader { CommandReader { rest: @bytes() } }

pub type CommandReader { rest: [u8] }

pub CommandReader is Iterator {
  fn next(edit self) -> Command? {
    bytes = @rest
    if bytes.is_empty() { return none }

    kind = Kind.all[bytes[0] / 16]
    address = u16(bytes[0] % 16) * 256 + bytes[1]
    count = bytes[2]
    end = header_size + value_count(kind, count)
    @rest = bytes[end..]
    Command { kind, address, count, values: bytes[header_size..end] }
  }
}

// How long the console takes to run the list.
pub fn CommandList.cycles(self, costs: Costs) -> Int {
  claim result == cycles_to_run(@bytes(), costs)

  var total = 0, reader = @iter()
  while reader.next() is some(command) {
    invariant total + cycles_to_run(reader.rest, costs) == cycles_to_run(@bytes(), costs)

    cost = costs.of_kind(command.kind)
    total += Int(cost.setup) + Int(cost.per_cell) * command.count
  }

  total
}

// What the console charges for a list's bytes. The claims about the budget rest on this, so it
// shares no code with the reader.
pub spec fn cycles_to_run(bytes: [u8], costs: Costs) -> Int {
  if bytes.size < 3 { return 0 }

  count = Int(bytes[2])
  (cost, size) = match bytes[0] / 16 {
    0 => (costs.horizontal_run, 3 + count)
    1 => (costs.horizontal_fill, 4)
    2 => (costs.vertical_run, 3 + count)
    else => (costs.vertical_fill, 4)
  }

  cost.setup + cost.per_cell * count + cycles_to_run(bytes[min(size, bytes.size)..], costs)
}

// Runs the list, as the console would.
pub fn CommandList.apply(self, edit memory: Memory) {
  for command in @iter() {
    for i in 0..Int(command.count) {
      value = command.values[if command.kind.is_fill { 0 } else { i }]
      memory[command.address + i * command.kind.stride] = value
    }
  }
}

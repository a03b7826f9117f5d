// Examples of what shapes cost, through the public interface. Shapes that don't touch are priced
// one by one, wherever the queue needs a price. Within a shape, a cell that goes by itself, such as
// a border's corner, gets the cheapest kind of command.

import vblank { Cost, Costs, Options, Queue, Write }
import ./helpers/drawing { across, describe, down }
import ./helpers/games { cycles_alone }

fn stripes(left: Int, top: Int, side: Size) -> List<Write> {
  List.filled_by(side * side, i => Write.tile(left + i % side, top + i / side, u8(left + i % side)))
}

// Alone, the gate takes 434 cycles by columns, and the label takes 104 by rows.
fn gate() -> List<Write> { stripes(2, 2, 7) }
fn label(column: Int = 2, row: Int = 20) -> List<Write> { across(column, row, "ABCDEFGHIJ") }

// The cycles of the one frame that sends a group.
fn cycles_to_send(group: [Write]) -> Int {
  var queue = Queue.new()
  queue.write_group(group)
  frame = queue.next_frame()
  expect frame.backlog == 0
  frame.cycles
}

test "a gate and its label are sent together, each along its own axis" {
  var queue = Queue.new()
  queue.write_group(gate() + label())
  expect queue.backlog() == 59

  frame = queue.next_frame()
  expect frame.cycles == 538 and frame.backlog == 0
  bursts = frame.commands.iter().map(command => "{command.kind.name} {command.count}")
  expect bursts == ["horizontal_run 10"] + List<Text>.filled(7, "vertical_fill 7")
}

test "a group is accepted or refused by the sum of its shapes" {
  var enough = Queue.new(Options { budget: 538 }), short = Queue.new(Options { budget: 537 })
  expect enough.write_group(gate() + label()) succeeds
  expect short.write_group(gate() + label()) fails :over_budget(538)
  expect short.backlog() == 0
}

test "a frame doesn't carry over a shape that it has room for" {
  var queue = Queue.new()
  queue.write_group(gate())
  queue.write_group(label())
  frame = queue.next_frame()
  expect frame.cycles == 538 and frame.backlog == 0
}

test "groups merge if the sum of their shapes fits" {
  var queue = Queue.new()
  queue.write_group(gate() + [Write.tile(2, 20, 63)])
  queue.write_group(label())
  expect queue.backlog() == 59

  frame = queue.next_frame()
  expect frame.cycles == 538 and frame.backlog == 0
  expect frame.commands.iter().all(command => not command.values.has(63))
}

test "a shape carries on from the end of a row to the start of the next" {
  var queue = Queue.new()
  end_of_row = [Write.tile(30, 12, 1), Write.tile(31, 12, 2)]
  start_of_next = [Write.tile(0, 13, 3), Write.tile(1, 13, 4)]
  queue.write_group(gate() + label() + end_of_row + start_of_next)

  frame = queue.next_frame()
  expect frame.cycles == 594
  expect frame.commands.iter().any(command => {
    command.kind is :horizontal_run and command.address == 414 and command.values == [1, 2, 3, 4]
  })
}

test "a cell's horizontal line stops at the end of its row, when its axis is chosen" {
  addresses = [62, 63, 64, 65, 66, 95, 127]
  expect cycles_to_send(addresses.map(cell => Write { address: u16(cell), value: 1 })) == 114

  var queue = Queue.new()
  queue.write_group(addresses.map(cell => Write { address: u16(cell - 8), value: 1 }))
  frame = queue.next_frame()
  bursts = frame.commands.iter().map(command => "{command.kind.name} {command.count}")
  expect frame.cycles == 92 and bursts == ["horizontal_fill 5", "vertical_fill 2"]
}

test "a border still uses both axes beside a shape that goes by columns" {
  var border = List<Write>()
  for column in 2..=29 {
    border += [Write.tile(column, 20, 1), Write.tile(column, 25, 1)]
  }

  for row in 21..=24 { border += [Write.tile(2, row, 2), Write.tile(29, row, 2)] }
  small_gate = stripes(2, 2, 4)

  expect cycles_to_send(border) == 384 and cycles_to_send(small_gate) == 200
  expect cycles_to_send(border + small_gate) == 584
}

test "shapes that meet only at a corner don't touch" {
  expect cycles_to_send(gate() + label(9, 9)) == 538
}

test "a gate and a label that touch are priced as one shape" {
  expect cycles_to_send(gate() + label(9, 8)) fails :over_budget(640)
}

// Its corners are tile 1, the rest of its top and bottom tile 2, and the rest of its sides tile 3.
fn window(left: Int, top: Int, width: Int, height: Int) -> List<Write> {
  var writes = List<Write>()
  for y in 0..height {
    for x in 0..width {
      (is_side, is_end) = (x == 0 or x == width - 1, y == 0 or y == height - 1)
      if not is_side and not is_end { continue }
      tile = if is_side and is_end { 1 } else if is_end { 2 } else { 3 }
      writes.push(Write.tile(left + x, top + y, u8(tile)))
    }
  }

  writes
}

test "a window's border is accepted if its four fills and four corners fit" {
  var queue = Queue.new(), short = Queue.new(Options { budget: 599 })
  queue.write_group(window(2, 2, 23, 24))
  expect queue.backlog() == 90
  expect queue.next_frame().cycles == 600 and queue.is_drained()
  expect short.write_group(window(2, 2, 23, 24)) fails :over_budget(600)
}

test "a narrow border's corners cost what one cell needs" {
  expect cycles_to_send(window(2, 0, 3, 30)) == 484
}

test "no size of border costs more than four fills and four corners" {
  for width in 3..=32 {
    for height in 3..=30 {
      fills = 2 * (30 + 4 * (width - 2)) + 2 * (34 + 4 * (height - 2))
      expect cycles_alone(window(0, 0, width, height), Costs {}) <= fills + 4 * 32
    }
  }
}

test "the cap of a pipe is sent as a horizontal run" {
  var queue = Queue.new()
  queue.write_group(down(5, 0, "o" + "|".repeat(20)))
  frame = queue.next_frame()
  expect describe(frame.commands) == "horizontal_run 5,0 o; vertical_fill 5,1 20*|"
  expect frame.cycles == 146
}

test "the end of a bar is sent as a vertical run, if that's the cheapest for one cell" {
  var queue = Queue.new(Options { costs: Costs { vertical_run: Cost { setup: 10, per_cell: 8 } } })
  queue.write_group(across(0, 0, "o" + "-".repeat(20)))
  frame = queue.next_frame()
  expect describe(frame.commands) == "vertical_run 0,0 o; horizontal_fill 1,0 20*-"
  expect frame.cycles == 128
}

// Examples of changing the budget, through the public interface.

import vblank { BudgetRefusal, Memory, Options, Queue, Write, memory_size, whole_map }
import ./helpers/drawing { across, describe, diagonals, numbered, play }

// A group that costs 268 cycles.
fn first_column() -> List<Write> { List.filled_by(30, row => Write.tile(0, row, u8(100 + row))) }

test "a lower budget shows in the options, and a redraw is planned with it" {
  var queue = Queue.new()
  queue.set_budget(300)
  expect queue.options == Options { budget: 300, patience: 4 }

  queue.redraw(whole_map, :tile(0))
  for done in 0..15 {
    frame = queue.next_frame()
    (cells, cycles) = if done < 14 { (67, 298) } else { (22, 118) }
    expect frame.commands.iter().map(command => (command.kind.is_fill, Int(command.count)))
      == [(true, cells)]
    expect frame.cycles == cycles
  }

  expect queue.is_drained() and queue.options.budget == 300
}

test "a higher budget speeds up a waiting redraw, to at most 120 cells in a frame" {
  picture = diagonals()
  var queue = Queue.new(), screen: Memory = [255; memory_size]
  queue.redraw(whole_map, :picture)
  first = queue.next_frame(picture)
  first.commands.apply(edit screen)
  expect first.cycles == 600 and first.redraw_left == 888

  queue.set_budget(1000)
  expect queue.redraw_left() == 888
  for done in 0..8 {
    frame = queue.next_frame(picture)
    frame.commands.apply(edit screen)
    cells = play(frame.commands.bytes(), queue.options.costs).writes.size
    expect (cells, frame.cycles) == if done < 7 { (120, 984) } else { (48, 408) }
  }

  expect queue.is_drained() and screen[..960] == picture[..]
}

test "waiting writes keep their places under a lower budget" {
  var queue = Queue.new()
  for address in 0..=18 by 2 { queue.write(Write { address: u16(address), value: 1 }) }
  queue.set_budget(100)
  expect queue.backlog() == 10

  frames = [queue.next_frame(), queue.next_frame(), queue.next_frame(), queue.next_frame()]
  expect frames.map(frame => frame.cycles) == [96, 96, 96, 32]
  expect frames.map(frame => frame.backlog) == [7, 4, 1, 0]
  expect frames[0].commands.iter().map(command => command.address) == [0, 2, 4]
  expect not frames.any(frame => frame.is_falling_behind)
}

test "a new group is accepted or refused by the new budget" {
  var queue = Queue.new()
  queue.set_budget(267)
  expect queue.write_group(first_column()) fails :over_budget(268)
  queue.set_budget(268)
  queue.write_group(first_column())
  expect queue.next_frame().cycles == 268 and queue.is_drained()
}

test "a new write or redraw is accepted or refused by the new budget" {
  var queue = Queue.new()
  queue.set_budget(31)
  expect queue.write(Write.tile(0, 0, 1)) fails :over_budget(32)
  expect queue.redraw(whole_map, :tile(0)) fails :over_budget(32)
  queue.set_budget(32)
  queue.write(Write.tile(0, 0, 1))
  queue.redraw(whole_map, :tile(0))
}

test "a new group merges by the new budget" {
  var queue = Queue.new()
  queue.write_group(numbered(0, 39))
  queue.set_budget(700)
  queue.write_group(numbered(30, 79))
  expect queue.backlog() == 80
  expect queue.next_frame().cycles == 664 and queue.is_drained()
}

test "waiting groups aren't merged afresh" {
  var queue = Queue.new()
  queue.write_group(numbered(0, 39))
  queue.write_group(numbered(30, 79))
  expect queue.backlog() == 90
  queue.set_budget(700)
  expect queue.backlog() == 90
  expect queue.next_frame().cycles == 664 and queue.is_drained()
}

test "the rises that count toward the warning carry on" {
  var queue = Queue.new(Options { budget: 64 })
  for done in 0..4 {
    for column in 0..=6 by 2 { queue.write(Write.tile(column, 2 * done, 1)) }
    if done == 3 { queue.set_budget(96) }
    frame = queue.next_frame()
    expect (frame.cycles, frame.backlog, frame.is_falling_behind)
      == [(64, 2, false), (64, 4, false), (64, 6, false), (96, 7, true)][done]
  }
}

test "frames that were stalled for want of the picture still count after a change of budget" {
  var queue = Queue.new()
  queue.redraw(whole_map, :picture)
  for done in 0..4 {
    queue.set_budget(u32(500 + 100 * done))
    expect queue.next_frame().is_falling_behind == (done == 3)
  }
}

test "an idle queue takes any budget, and keeps its other options" (options: Options, budget: u32) {
  var queue = Queue.new(options)
  queue.set_budget(budget)
  expect queue == Queue.new(Options { ..options, budget })
}

test "changing to the budget that's in force does nothing" {
  var queue = Queue.new(Options { budget: 268 })
  queue.write_group(first_column())
  queue.redraw(whole_map, :tile(0))
  before = copy queue
  queue.set_budget(268)
  expect queue == before
}

test "a budget is refused if a waiting group wouldn't fit, wherever it is in line" {
  var queue = Queue.new(), groups = [across(5, 5, "x"), across(5, 7, "abc"), across(5, 9, "yz")]
  groups[each(0..3)] = first_column()
  for group in groups { queue.write_group(group) }
  before = copy queue
  expect queue.set_budget(each(0, 31, 47, 267)) fails :over_budget(268)
  expect queue == before

  queue.set_budget(268)
  for _ in 0..3 { expect queue.next_frame().cycles <= 268 }
  expect queue.is_drained()
  queue.set_budget(0)
}

test "groups that have merged need the budget for them both" {
  var queue = Queue.new()
  queue.write_group(numbered(0, 19))
  queue.write_group(numbered(10, 29))
  expect queue.set_budget(200) fails :over_budget(264)
}

test "a group needs its own price, even if a later write makes it cheaper" {
  var queue = Queue.new()
  queue.write_group(across(0, 0, "-- --").filter(write => write.value == '-'))
  queue.write(Write.tile(2, 0, '-'))
  expect queue.set_budget(50) fails :over_budget(76)
  expect describe(queue.next_frame().commands) == "horizontal_fill 0,0 5*-"
}

test "a waiting redraw needs the budget for one cell" {
  var queue = Queue.new()
  queue.redraw(whole_map, each(:tile(0), :picture))
  before = copy queue
  expect queue.set_budget(each(0, 31)) fails :over_budget(32)
  expect queue == before
  queue.set_budget(32)
  expect queue.next_frame([0; 960]).redraw_left == 959
}

test "a budget's refusal says why" {
  expect "{BudgetRefusal.over_budget(268)}"
    == "what's waiting needs a budget of at least 268 cycles"
}

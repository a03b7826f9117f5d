// Examples of redraws, through the public interface.

import vblank {
  Cost, Costs, Frame, Memory, Options, Queue, Rectangle, RedrawRefusal, Write, memory_size,
  whole_map,
}
import ./helpers/drawing { across, describe, diagonals, numbered, play, scattered, warnings_for }
import ./helpers/games { cycles_alone }

fn rows(first: Int, last: Int) -> Rectangle {
  Rectangle { ..whole_map, row: first, height: last - first + 1 }
}

fn top_left(width: Size, height: Size) -> Rectangle { Rectangle { ..whole_map, width, height } }

const unwritten = 255

type Game { queue: Queue = Queue.new(), screen: Memory = [unwritten; memory_size] }

fn Game.pause(edit self) -> Frame {
  frame = @queue.next_frame(diagonals())
  played = play(frame.commands.bytes(), @queue.options.costs)
  for write in played.writes { @screen[write.address] = write.value }
  expect frame.cycles == played.cycles and frame.redraw_left == @queue.redraw_left()
  frame
}

// The kind, address and number of cells of each command.
fn outline(frame: Frame) -> Text {
  frame.commands.iter()
    .map(command => "{command.kind.name} {command.address} x{command.count}")
    .join("; ")
}

// The first value of each command.
fn tiles(frame: Frame) -> List<u8> { frame.commands.iter().map(command => command.values[0]) }

test "a redraw takes none of the places, and a full queue accepts one" {
  var queue = Queue.new()
  queue.redraw(rows(10, 29), :tile(0))
  expect queue.backlog() == 0 and queue.redraw_left() == 640 and not queue.is_drained()
  queue.write_group(across(0, 0, ".".repeat(120)))
  queue.redraw(whole_map, :picture)
  expect queue.backlog() == 120 and queue.redraw_left() == 960
}

test "an accepted write or group takes its cells out of the redraw, and a refused one doesn't" {
  var queue = Queue.new()
  queue.redraw(top_left(10, 5), :tile(1))
  queue.write(Write.tile(2, 0, 7))
  queue.write(Write.tile(2, 0, 8))
  expect queue.redraw_left() == 49
  queue.write_group(across(8, 1, "abcd") + across(8, 1, "e"))
  expect queue.redraw_left() == 47

  queue.write_group(across(0, 10, ".".repeat(115)))
  expect queue.write(Write.tile(0, 0, 7)) fails :full
  expect queue.write_group(across(0, 0, "ab")) fails :full
  expect queue.write_group(across(0, 0, ".".repeat(121))) fails :over_capacity(121)
  expect queue.redraw_left() == 47
}

test "a redraw replaces one whose last cells it covers, and is otherwise refused as busy" {
  var queue = Queue.new()
  queue.redraw(top_left(3, 1), :tile(1))
  before = copy queue
  expect queue.redraw(top_left(2, 2), :picture) fails :busy
  expect queue == before

  queue.write(Write.tile(2, 0, 7))
  queue.redraw(top_left(2, 2), :picture)
  expect queue.redraw_left() == 4
}

test "an empty redraw does nothing, even with another waiting or no budget" {
  empty = each(top_left(0, 30), top_left(32, 0))
  var queue = Queue.new(Options { budget: 0 })
  queue.redraw(empty, :tile(1))
  expect queue.is_drained()

  queue = Queue.new()
  queue.redraw(rows(1, 2), :tile(1))
  before = copy queue
  queue.redraw(empty, :picture)
  expect queue == before
}

test "a redraw needs the budget for just one cell, by its cheapest command" (costs: Costs) {
  cycles = cycles_alone([Write.tile(0, 0, 1)], costs)
  var queue = Queue.new(Options { budget: u32(cycles), costs })
  queue.redraw(whole_map, :tile(1))
  if cycles == 0 { return }

  queue = Queue.new(Options { budget: u32(cycles - 1), costs })
  expect queue.redraw(whole_map, :tile(1)) fails :over_budget(cycles)
  expect queue.is_drained()
}

test "a redraw's refusal says why" {
  expect "{RedrawRefusal.over_budget(32)}"
    == "one cell needs 32 cycles, which is more than the budget"
  expect "{RedrawRefusal.busy}" == "another redraw has cells left outside this one"
}

test "clearing the map takes 8 frames, with a fill in each" {
  var game = Game {}
  game.queue.redraw(whole_map, :tile(0))
  expect game.queue.backlog() == 0 and game.queue.redraw_left() == 960
  for done in 0..8 {
    frame = game.pause()
    expect outline(frame) == "horizontal_fill {120 * done} x120" and frame.cycles == 510
    expect frame.redraw_left == 840 - 120 * done and not frame.is_falling_behind
  }

  expect game.screen[..960].all(tile => tile == 0)
  expect game.screen[960..].all(color => color == unwritten)
}

test "a whole picture takes 14 frames, with a run in each" {
  var game = Game {}
  game.queue.redraw(whole_map, :picture)
  for done in 0..14 {
    frame = game.pause()
    (cells, cycles) = if done < 13 { (72, 600) } else { (24, 216) }
    expect outline(frame) == "horizontal_run {72 * done} x{cells}" and frame.cycles == cycles
  }

  expect game.queue.is_drained() and game.screen[..960] == diagonals()[..]
}

test "a color that's written before every frame of a redraw is in that frame" {
  var game = Game {}
  game.queue.redraw(whole_map, :picture)
  for done in 0..15 {
    game.queue.write(Write.color(3, 200))
    frame = game.pause()
    (cells, cycles) = if done < 14 { (68, 600) } else { (8, 120) }
    expect outline(frame) == "horizontal_run {68 * done} x{cells}; horizontal_run 963 x1"
    expect frame.cycles == cycles and game.screen[963] == 200 and not frame.is_falling_behind
  }

  expect game.queue.is_drained() and game.screen[..960] == diagonals()[..]
}

test "a redraw covers an earlier write, and not a later one" {
  var game = Game {}
  game.queue.write(Write.tile(5, 0, 9))
  game.queue.redraw(top_left(10, 1), :tile(1))
  game.queue.write(Write.tile(2, 0, 7))
  expect game.queue.backlog() == 2 and game.queue.redraw_left() == 9
  frame = game.pause()
  expect outline(frame) == "horizontal_run 0 x10" and frame.cycles == 104
  expect game.screen[..10] == [1, 1, 7, 1, 1, 1, 1, 1, 1, 1] and game.queue.is_drained()
}

test "a frame that carries a group over sends none of the redraw" {
  var game = Game {}
  for column in [0, 10, 20] {
    game.queue.write_group(List.filled_by(30, row => Write.tile(column, row, u8(100 + row))))
  }

  game.queue.redraw(top_left(21, 1), :tile(0))
  first = game.pause()
  expect outline(first) == "vertical_run 0 x30; vertical_run 10 x30" and first.cycles == 536
  expect first.backlog == 30 and first.redraw_left == 21
  expect game.pause().cycles == 378 and game.queue.is_drained()
  expect game.screen[..21].all(tile => tile == 0)
}

test "clearing the map doesn't drop the waiting writes that it covers" {
  var game = Game {}
  for write in scattered(120, 1) { game.queue.write(write) }
  game.queue.redraw(whole_map, :tile(0))
  expect game.queue.write(Write.color(0, 1)) fails :full

  for number in 1..=15 {
    frame = game.pause()
    if number <= 6 { expect frame.cycles == 576 and frame.redraw_left == 960 }
    if number == 7 {
      expect (frame.cycles, frame.backlog, frame.redraw_left) == (598, 0, 914)
    }

    expect game.queue.is_drained() == (number == 15) and not frame.is_falling_behind
  }
}

test "a redraw can cover part of a group, in the frame that sends the group" {
  var game = Game {}
  game.queue.write_group([Write { address: 70, value: 9 }, Write { address: 900, value: 9 }])
  game.queue.redraw(whole_map, :tile(0))
  first = game.pause()
  expect outline(first) == "horizontal_fill 0 x119; horizontal_run 900 x1"
  expect first.cycles == 538 and first.redraw_left == 841
  expect game.screen[..119].all(tile => tile == 0) and game.screen[900] == 9

  for number in 2..=9 {
    _ = game.pause()
    expect game.screen[900] == if number < 8 { 9 } else { 0 }
    expect game.queue.is_drained() == (number == 9)
  }
}

test "each frame reads the picture that it's lent, and ignores one that isn't needed" {
  var queue = Queue.new()
  queue.redraw(rows(0, 4), :picture)
  first = queue.next_frame([1; 960])
  expect outline(first) == "horizontal_fill 0 x120" and tiles(first) == [1] and first.cycles == 510
  second = queue.next_frame([2; 960])
  expect outline(second) == "horizontal_fill 120 x40" and tiles(second) == [2]
  expect second.cycles == 190

  queue.redraw(rows(0, 0), :tile(7))
  third = queue.next_frame([2; 960])
  expect outline(third) == "horizontal_fill 0 x32" and tiles(third) == [7] and third.cycles == 158
}

test "a new redraw needn't cover the cells that have been sent" {
  var game = Game {}
  game.queue.redraw(whole_map, :tile(0))
  expect game.pause().redraw_left == 840
  expect game.queue.redraw(rows(4, 29), :tile(1)) fails :busy
  expect game.queue.redraw_left() == 840
  game.queue.redraw(rows(3, 29), :tile(1))
  expect game.queue.redraw_left() == 864
  for _ in 0..8 { _ = game.pause() }
  expect game.screen[..96].all(tile => tile == 0) and game.screen[96..960].all(tile => tile == 1)
}

test "with the budget for one cell, a redraw sends one in each frame" {
  var queue = Queue.new(Options { budget: 31 })
  expect queue.redraw(top_left(2, 2), :tile(5)) fails :over_budget(32)

  queue = Queue.new(Options { budget: 32 })
  queue.redraw(top_left(2, 2), :tile(5))
  expect queue.write_group([Write.tile(0, 0, 8), Write.tile(1, 0, 9)]) fails :over_budget(40)
  expect queue.redraw_left() == 4
  for address in [0, 1, 32, 33] {
    frame = queue.next_frame()
    expect play(frame.commands.bytes(), Costs {}).writes
      == [Write { address: u16(address), value: 5 }]
    expect frame.cycles == 32
  }

  expect queue.is_drained()
}

test "the slowest redraw is the whole map, at a cell in each frame" {
  var game = Game { queue: Queue.new(Options { budget: 32 }) }
  game.queue.redraw(whole_map, :picture)
  for done in 1..=960 { expect game.pause().redraw_left == 960 - done }
  expect game.screen[..960] == diagonals()[..]
}

test "all of a redraw is sent if it fits, even where a part of it wouldn't" {
  var queue = Queue.new(Options { budget: 64 })
  queue.write(Write.tile(0, 0, '-'))
  queue.write(Write.tile(7, 0, '-'))
  queue.redraw(Rectangle { column: 1, row: 0, width: 6, height: 1 }, :tile('-'))
  expect describe(queue.next_frame().commands) == "horizontal_fill 0,0 8*-"
}

test "a frame's 120 cells include the groups', and one that both write counts once" {
  var queue = Queue.new(Options { budget: 2000 })
  queue.write_group(across(0, 0, "a".repeat(100)) + across(0, 30, "bbbb"))
  queue.redraw(whole_map, :tile('-'))
  frame = queue.next_frame()
  expect describe(frame.commands) == "horizontal_fill 0,0 116*-; horizontal_fill 0,30 4*b"
  expect frame.redraw_left == 960 - 116
}

test "a frame that isn't lent the picture sends just the writes" {
  var queue = Queue.new()
  queue.redraw(top_left(2, 1), :picture)
  queue.write(Write.tile(5, 5, 'x'))
  frame = queue.next_frame()
  expect describe(frame.commands) == "horizontal_run 5,5 x" and frame.redraw_left == 2
  expect queue.next_frame(diagonals()).redraw_left == 0
}

fn Queue.warns(edit self) -> Bool { @next_frame().is_falling_behind }

test "frames warn when the writes leave a redraw no cycles, even with a backlog of 0" {
  var game = Game {}
  game.queue.redraw(rows(10, 29), :tile(0))
  for done in 0..4 {
    game.queue.write_group(numbered(0, 71))  // This takes a whole pause.
    frame = game.pause()
    expect frame.cycles == 600 and frame.backlog == 0 and frame.redraw_left == 640
    expect frame.is_falling_behind == (done == 3)
  }

  last = game.pause()
  expect last.cycles == 510 and last.redraw_left == 520 and not last.is_falling_behind
}

// A queue with a redraw waiting, whose pauses send one cell each.
fn slow_redraw(patience: u8) -> Queue {
  var queue = Queue.new(Options { budget: 32, patience })
  queue.redraw(rows(29, 29), :tile(0))
  queue
}

test "a frame that catches up on the writes isn't stalled, but the earlier ones still count" {
  expect warnings_for([6, 0, 0, 0, 0, 0, 0], slow_redraw(2)) == "......."
  expect warnings_for([3, 0, 1, 0, 1, 0, 1], slow_redraw(3)) == "....!.."
  expect warnings_for([3, 1, 0, 0, 0], slow_redraw(2)) == ".!!!."
}

test "the count of stalled frames reaches any patience, and stays there" {
  expect warnings_for(List.filled(300, 1), slow_redraw(255)) == ".".repeat(254) + "!".repeat(46)
}

test "stalled frames count across redraws, until a frame finds none waiting" {
  var queue = Queue.new(Options { patience: 2 })
  queue.redraw(top_left(1, 1), :picture)
  expect not queue.warns()
  queue.redraw(top_left(2, 1), :picture)
  expect queue.warns()

  queue.write_group(across(0, 0, "ab"))
  queue.redraw(top_left(1, 1), :picture)
  expect queue.warns()

  queue.write(Write.tile(0, 0, 'c'))
  expect not queue.warns()
  queue.redraw(top_left(1, 1), :picture)
  expect not queue.warns()
}

test "a refused redraw doesn't count toward the warning" {
  var queue = Queue.new(Options { patience: 1 })
  queue.redraw(whole_map, :tile(0))
  expect queue.redraw(rows(0, 0), :tile(1)) fails :busy
  expect not queue.warns()
}

// Asks for the whole picture before each of the frames in `asks`, which count from 1, and plays
// until the queue is drained. Marks each frame that warns with a "!".
fn warnings_for_asks(asks: [Int], patience: u8 = 4) -> Text {
  var game = Game { queue: Queue.new(Options { patience }) }, marks = ""
  while asks.any(ask => ask > marks.size) or not game.queue.is_drained() {
    for ask in asks {
      if ask == marks.size + 1 { game.queue.redraw(whole_map, :picture) }
    }

    marks.push(if game.pause().is_falling_behind { '!' } else { '.' })
  }

  expect game.screen[..960] == diagonals()[..]
  marks
}

test "a redraw that's restarted before every frame warns until it's let finish" {
  var game = Game {}
  for number in 1..=17 {
    if number <= 5 { game.queue.redraw(whole_map, :picture) }
    frame = game.pause()
    expect frame.redraw_left == 888 - 72 * max(number - 5, 0)
    expect frame.is_falling_behind == (number >= 5)
  }

  last = game.pause()
  expect outline(last) == "horizontal_run 936 x24" and not last.is_falling_behind
}

test "restarts count however seldom they come, unless each redraw finishes" {
  expect warnings_for_asks([1, 11, 21, 31, 41]) == ".".repeat(40) + "!".repeat(13) + "."
  expect warnings_for_asks([1, 15, 29, 43, 57, 71]) == ".".repeat(84)
}

test "several replacements before one frame are one restart" {
  expect warnings_for_asks(List.filled(10, 1)) == ".".repeat(14)
  expect warnings_for_asks(List.filled(10, 1), 2) == ".".repeat(14)
  expect warnings_for_asks([1, 1], 1) == "!".repeat(13) + "."
}

test "a refused or empty redraw isn't a restart" {
  var game = Game {}
  for number in 1..=17 {
    if number <= 4 {
      game.queue.redraw(whole_map, :picture)
    } else {
      expect game.queue.redraw(top_left(1, 1), :tile(1)) fails :busy
      game.queue.redraw(top_left(0, 0), :tile(1))
    }

    expect not game.pause().is_falling_behind and game.queue.is_drained() == (number == 17)
  }
}

test "restarts outlast a change of budget, and one that finishes the redraw clears the count" {
  var queue = Queue.new(Options { patience: 2 }), warnings = List<Bool>()
  for budget in [100, 90, 110, 600, 100, 100, 100] {
    queue.redraw(rows(0, 2), :tile(0))
    queue.set_budget(u32(budget))
    warnings.push(queue.warns())
  }

  expect warnings == [false, false, true, false, false, false, true]
}

test "a redraw whose cells were all written isn't replaced, but only a frame clears the count" {
  var queue = Queue.new(Options { budget: 32, patience: 2 })
  queue.redraw(top_left(1, 1), :tile(0))
  queue.redraw(top_left(2, 1), :tile(0))
  expect not queue.warns()

  queue.write(Write.tile(1, 0, 'x'))
  expect queue.redraw_left() == 0
  queue.redraw(top_left(4, 1), :tile(0))
  expect not queue.warns()

  queue.redraw(top_left(4, 1), :tile(0))
  expect queue.warns()
}

test "restarts and stalled frames are counted apart" {
  var queue = Queue.new(Options { patience: 3 })
  for _ in 0..3 {
    queue.redraw(whole_map, :picture)
    expect not queue.next_frame(diagonals()).is_falling_behind
  }

  expect [queue.warns(), queue.warns(), queue.warns()] == [false, false, true]
}

test "the count of restarts reaches any patience, and stays there" {
  asks = List.filled_by(300, i => i + 1)
  expect warnings_for_asks(asks, 255) == ".".repeat(255) + "!".repeat(57) + "."
}

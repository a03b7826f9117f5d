// Examples of redraws, through the public interface.

import vblank { Cost, Costs, Options, Queue, Rectangle, RedrawRefusal, Write, whole_map }
import ../src/drawing { across }
import ./games { cycles_alone }

fn rows(first: Int, last: Int) -> Rectangle {
  Rectangle { ..whole_map, row: first, height: last - first + 1 }
}

fn top_left(width: Size, height: Size) -> Rectangle { Rectangle { ..whole_map, width, height } }

test "a redraw takes none of the places, and a full queue accepts one" {
  var queue = Queue.new()
  queue.redraw(rows(10, 29), :tile(0))
  expect queue.backlog() == 0 and queue.redraw_left() == 640 and not queue.is_drained()
  queue.write_group(across(0, 0, ".".repeat(120)))
  queue.redraw(whole_map, :picture)
  expect queue.backlog() == 120 and queue.redraw_left() == 960
}

test "an accepted write or group takes its cells out of the redraw, and a refused one doesn't" {
  var queue = Queue.new()
  queue.redraw(top_left(10, 5), :tile(1))
  queue.write(Write.tile(2, 0, 7))
  queue.write(Write.tile(2, 0, 8))
  expect queue.redraw_left() == 49
  queue.write_group(across(8, 1, "abcd") + across(8, 1, "e"))
  expect queue.redraw_left() == 47

  queue.write_group(across(0, 10, ".".repeat(115)))
  expect queue.write(Write.tile(0, 0, 7)) fails :full
  expect queue.write_group(across(0, 0, "ab")) fails :full
  expect queue.write_group(across(0, 0, ".".repeat(121))) fails :over_capacity(121)
  expect queue.redraw_left() == 47
}

test "a redraw replaces one whose last cells it covers, and is otherwise refused as busy" {
  var queue = Queue.new()
  queue.redraw(top_left(3, 1), :tile(1))
  before = copy queue
  expect queue.redraw(top_left(2, 2), :picture) fails :busy
  expect queue == before

  queue.write(Write.tile(2, 0, 7))
  queue.redraw(top_left(2, 2), :picture)
  expect queue.redraw_left() == 4
}

test "an empty redraw does nothing, even with another waiting or no budget" {
  empty = each(top_left(0, 30), top_left(32, 0))
  var queue = Queue.new(Options { budget: 0 })
  queue.redraw(empty, :tile(1))
  expect queue.is_drained()

  queue = Queue.new()
  queue.redraw(rows(1, 2), :tile(1))
  before = copy queue
  queue.redraw(empty, :picture)
  expect queue == before
}

test "a redraw needs the budget for just one cell, by its cheapest command" (costs: Costs) {
  cycles = cycles_alone([Write.tile(0, 0, 1)], costs)
  var queue = Queue.new(Options { budget: u32(cycles), costs })
  queue.redraw(whole_map, :tile(1))
  if cycles == 0 { return }

  queue = Queue.new(Options { budget: u32(cycles - 1), costs })
  expect queue.redraw(whole_map, :tile(1)) fails :over_budget(cycles)
  expect queue.is_drained()
}

test "a redraw's refusal says why" {
  expect "{RedrawRefusal.over_budget(32)}"
    == "one cell needs 32 cycles, which is more than the budget"
  expect "{RedrawRefusal.busy}" == "another redraw has cells left outside this one"
}

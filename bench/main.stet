// Times the queue on an ordinary frame, and on the most work that it can be given.

import vblank { Options, Picture, Queue, Rectangle, Write, capacity, whole_map }
import extra/timing

// A queueful of different values, `step` addresses apart.
fn spaced(step: Int) -> List<Write> {
  List.filled_by(capacity, i => Write { address: u16(i * step), value: u8(i) })
}

fn queue_of(writes: [Write], options: Options = Options {}) -> Queue {
  var queue = Queue.new(options)
  for write in writes { queue.write(write) }
  queue
}

fn queue_of_pairs(writes: [Write]) -> Queue {
  var queue = Queue.new()
  for pair in writes.chunks(2) { queue.write_group(pair) }
  queue
}

// Writes a column, a score and a color, and sends them.
fn ordinary_frame(column: [Write]) -> Int {
  var queue = Queue.new()
  queue.write_group(column)
  for digit in 0..4 { queue.write(Write.tile(20 + digit, 0, u8('0' + digit))) }
  queue.write(Write.color(3, 17))
  queue.next_frame().cycles
}

fn first_frame(start: Queue) -> Int {
  var queue = copy start
  queue.next_frame().cycles
}

fn with_group(start: Queue, group: [Write]) -> Int {
  var queue = copy start
  queue.write_group(group)
  queue.backlog()
}

fn with_budget(start: Queue, budget: u32) -> Int {
  var queue = copy start
  queue.set_budget(budget)
  queue.options.budget
}

fn loading(take queue: Queue, rectangle: Rectangle) -> Queue {
  queue.redraw(rectangle, :picture)
  queue
}

// Writes a score, and sends it with the next part of a level.
fn loading_frame(start: Queue, score: [Write], level: Picture) -> Int {
  var queue = copy start
  queue.write_group(score)
  queue.next_frame(level).cycles
}

fn main() {
  column = timing.inputs([List.filled_by(28, i => Write.tile(7, 2 + i, u8(i / 9)))])
  scattered = timing.inputs([spaced(7)])
  full = timing.inputs([queue_of(spaced(1)), queue_of(spaced(7))])
  full_of_scattered = timing.inputs([queue_of(spaced(7))])
  full_of_pairs = timing.inputs([queue_of_pairs(spaced(7))])
  unlimited = Queue.new(Options { budget: u32.max_value() })
  roomy = timing.inputs([queue_of(spaced(1), Options { budget: 2000 })])
  cover = spaced(1)
  var level: Picture = [0; 960]
  for cell in 0..960 { level[cell] = u8(cell % 32 + cell / 32) }
  score = List.filled_by(4, digit => Write.tile(20 + digit, 0, u8('0' + digit)))
  idle = timing.inputs([Queue.new()])
  wide = timing.inputs([loading(Queue.new(), Rectangle { ..whole_map, row: 1, height: 29 })])
  narrow = timing.inputs([loading(Queue.new(), Rectangle { ..whole_map, width: 4 })])

  report = timing.run((edit bench) => {
    bench.time("write and send an ordinary frame", column, ordinary_frame)
    bench.time("120 single writes", scattered, writes => queue_of(writes).backlog())
    bench.time("a frame from a full queue", full, queue => first_frame(queue))
    bench.time("a frame from 120 scattered cells", full_of_scattered, queue => first_frame(queue))
    bench.time("a group of 120 scattered cells", scattered, group => with_group(unlimited, group))
    bench.time("a group that supersedes 120 writes", roomy, queue => with_group(queue, cover))
    bench.time("raise a full queue's budget", full, queue => with_budget(queue, 1000))
    bench.time("lower a full queue's budget", full, queue => with_budget(queue, 300))
    bench.time("lower it, with 60 groups of two", full_of_pairs, queue => with_budget(queue, 300))
    bench.time(
      "ask to redraw the whole map",
      idle,
      queue => loading(queue, whole_map).redraw_left(),
    )
    bench.time(
      "a frame of a level, with a score",
      wide,
      queue => loading_frame(queue, score, level),
    )
    bench.time(
      "a frame of four columns, with a score",
      narrow,
      queue => loading_frame(queue, score, level),
    )
  })

  Console.print(report.text())
}

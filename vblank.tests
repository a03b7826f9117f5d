import bytes
import ./tests/helpers/drawing {
  Block, across, describe, down, numbered, play, scattered, warnings_for,
}

fn Queue.write_each(edit self, writes: [Write]) {
  for write in writes { @write(write) }
}

fn Queue.sent(edit self) -> Text { describe(@next_frame().commands) }

test "an idle queue sends nothing, even after an empty group" {
  var queue = Queue.new()
  queue.write_group([])
  frame = queue.next_frame()
  expect frame.commands.bytes().is_empty() and frame.cycles == 0 and frame.backlog == 0
}

test "separate writes and groups are joined" {
  var queue = Queue.new()
  queue.write_group(across(2, 1, "SCORE"))
  queue.write_each(across(7, 1, "42") + down(0, 5, "###") + [Write.color(3, 'c')])
  expect queue.sent() == "horizontal_run 2,1 SCORE42; horizontal_run 3,30 c; vertical_fill 0,5 3*#"
}

test "a fill spans groups, and is cut only between them" {
  var queue = Queue.new(Options { budget: 70 })
  for column in 0..12 by 4 { queue.write_group(across(column, 0, "----")) }
  expect queue.sent() == "horizontal_fill 0,0 8*-"
  expect queue.sent() == "horizontal_fill 8,0 4*-"
}

test "everything is sent if it fits, even where a part of it wouldn't" {
  var queue = Queue.new(Options { budget: 50 })
  queue.write_each(across(0, 0, "-") + across(4, 0, "-") + across(1, 0, "---"))
  expect queue.sent() == "horizontal_fill 0,0 5*-"
}

test "a frame may use the whole budget, and not a cycle more" {
  (budget, cycles, left) = each((96, 96, 2), (95, 64, 3))
  var queue = Queue.new(Options { budget: u32(budget) })
  queue.write_each(scattered(5))
  frame = queue.next_frame()
  expect frame.cycles == cycles and frame.backlog == left
}

test "a group that doesn't fit waits whole, and keeps its turn" {
  var queue = Queue.new(Options { budget: 80 })
  queue.write(Write.tile(0, 0, 'a'))
  queue.write_group(across(0, 2, "group"))
  queue.write(Write.tile(0, 4, 'z'))
  expect queue.sent() == "horizontal_run 0,0 a"
  expect queue.sent() == "horizontal_run 0,2 group"
  expect queue.sent() == "horizontal_run 0,4 z"
}

test "a group is too large by what it costs, and not by its length" {
  var queue = Queue.new(Options { budget: 64 })
  expect queue.write_group(across(0, 0, "abcdef")) fails :over_budget(72)
  expect queue.backlog() == 0
  expect queue.write_group(across(0, 0, "abcde")) succeeds
  expect queue.write_group(across(0, 1, "--------")) succeeds
  expect queue.write_group(List.filled(1000, Write.color(0, 1))) succeeds
}

test "a budget of nothing refuses every write" {
  var queue = Queue.new(Options { budget: 0 })
  expect queue.write(Write.color(0, 1)) fails :over_budget(32)
}

test "a single write needs the budget for just the cheapest kind of command" {
  costs = Costs { vertical_run: Cost { setup: 10, per_cell: 8 } }
  var queue = Queue.new(Options { budget: 18, costs })
  queue.write(Write { address: 5, value: 1 })
  queue.write(Write { address: 5, value: 2 })
  expect queue.backlog() == 1
  frame = queue.next_frame()
  expect frame.commands.bytes() == [0x20, 5, 1, 2] and frame.cycles == 18

  queue = Queue.new(Options { budget: 17, costs })
  expect queue.write(Write { address: 5, value: 1 }) fails :over_budget(18)
}

test "a group with more cells than a queue holds is refused, however cheap" {
  var queue = Queue.new()
  expect queue.write_group(across(0, 0, ".".repeat(121))) fails :over_capacity(121)
  queue.write_group(across(0, 0, ".".repeat(120)))
  expect queue.sent() == "horizontal_fill 0,0 120*."
}

test "a full queue refuses a write until a frame makes room" {
  var queue = Queue.new()
  queue.write_each(scattered(capacity))
  expect queue.write(Write.color(0, 1)) fails :full
  _ = queue.next_frame()
  expect queue.write(Write.color(0, 1)) succeeds
}

test "a refusal says why" {
  expect "{Refusal.over_capacity(121)}" == "the group has 121 cells, and a queue holds only 120"
  expect "{Refusal.over_budget(72)}" == "the group needs 72 cycles, which is more than the budget"
  expect "{Refusal.full}" == "the queue is full until a frame makes room"
}

test "a superseded write takes no room, even in a full queue" {
  var queue = Queue.new()
  queue.write_each(scattered(capacity))
  for n in 0..1000 { queue.write(Write.tile(0, 0, u8('0' + n % 10))) }
  expect queue.backlog() == capacity
  expect queue.sent().starts_with("horizontal_run 0,0 9;")
}

test "a group replaces all the writes that it covers" {
  var queue = Queue.new()
  queue.write_each(across(0, 0, "loading"))
  queue.write_group(across(0, 0, "ready!!"))
  expect queue.backlog() == 7
  expect queue.sent() == "horizontal_run 0,0 ready!!"
}

test "groups that overlap are sent as one if they fit" {
  var queue = Queue.new(Options { budget: 72 })
  queue.write(Write.tile(0, 9, 'z'))
  queue.write_group(across(0, 0, "ab"))
  queue.write_group(across(1, 0, "VWXYZ"))
  expect queue.backlog() == 7
  expect queue.sent() == "horizontal_run 0,9 z"
  expect queue.sent() == "horizontal_run 0,0 aVWXYZ"
}

test "groups that overlap are each sent whole if they don't fit together" {
  var queue = Queue.new(Options { budget: 64 })
  queue.write_group(across(0, 0, "abcde"))
  queue.write_group(across(3, 0, "VWXYZ"))
  expect queue.sent() == "horizontal_run 0,0 abcde"
  expect queue.sent() == "horizontal_run 3,0 VWXYZ"
}

test "a write that would break a fill can't make its group too large to send" {
  var queue = Queue.new(Options { budget: 64 })
  queue.write_group(across(0, 0, "--------"))
  queue.write(Write.tile(4, 0, 'x'))
  queue.write(Write.tile(4, 0, 'y'))
  expect queue.sent() == "horizontal_fill 0,0 8*-"
  expect queue.sent() == "horizontal_run 4,0 y"
}

test "two overlapping groups that are redrawn in every frame don't starve each other" {
  var queue = Queue.new(Options { budget: 64 })
  for expected in ["0,0 abcde", "3,0 VWXYZ", "0,0 abcde", "3,0 VWXYZ"] {
    queue.write_group(across(0, 0, "abcde"))
    queue.write_group(across(3, 0, "VWXYZ"))
    expect queue.sent() == "horizontal_run {expected}"
  }
}

test "a later group can delay a write, but not past a frame for each group that was in line" {
  var queue = Queue.new()
  queue.write(Write { address: 0, value: 'a' })
  queue.write(Write { address: 500, value: 'b' })
  var undisturbed = copy queue
  expect undisturbed.sent() == "horizontal_run 0,0 a; horizontal_run 20,15 b"

  // This takes the place of the first write, and a whole pause.
  queue.write_group(numbered(0, 71))
  expect queue.next_frame().cycles == 600
  expect queue.sent() == "horizontal_run 20,15 b"
}

test "a write takes the place of the one it supersedes, and so overtakes those in between" {
  var queue = Queue.new()
  queue.write(Write { address: 500, value: 1 })
  queue.write_each(scattered(40, 1))
  queue.write(Write.color(0, 15))
  queue.write(Write { address: 500, value: 2 })
  expect queue.backlog() == 42

  frames = [queue.next_frame(), queue.next_frame(), queue.next_frame()]
  sent = frames.map(frame => play(frame.commands.bytes(), Costs {}).writes)
  expect frames.map(frame => frame.cycles) == [576, 576, 192]
  expect sent[0].has(Write { address: 500, value: 2 })
  expect sent.map(writes => writes.has(Write.color(0, 15))) == [false, false, true]
}

test "the longest wait is 120 frames, however often the writes ahead are made again" {
  var queue = Queue.new(Options { budget: 32 })
  writes = scattered(capacity)
  queue.write_each(writes)
  for write in writes {
    queue.write_each(writes[..capacity - 1])
    expect queue.sent() == "horizontal_run {write.address % 32},{write.address / 32} *"
  }
}

test "a group that finds no room supersedes nothing" {
  var queue = Queue.new()
  queue.write_each(scattered(capacity))
  expect queue.write_group(across(0, 0, "ab")) fails :full
  expect queue.sent().starts_with("horizontal_run 0,0 *;")
}

test "frames warn when a game writes more than they can send, until it catches up" {
  var queue = Queue.new(Options { budget: 32 }), warnings = List<Bool>()
  for pair in scattered(10).chunks(2) {
    queue.write_each(pair)
    warnings.push(queue.next_frame().is_falling_behind)
  }

  while queue.backlog() > 0 { warnings.push(queue.next_frame().is_falling_behind) }
  expect warnings == [false, false, false, true, true, true, true, false, false, false]
}

test "frames warn when the queue keeps turning writes away, though it can't grow" {
  var queue = Queue.new(Options { budget: 32, patience: 2 })
  queue.write_each(scattered(capacity))
  expect not queue.next_frame().is_falling_behind
  queue.write(Write.color(0, 1))
  expect not queue.next_frame().is_falling_behind
  queue.write(Write.color(2, 1))
  expect queue.write(Write.color(4, 1)) fails :full
  expect queue.next_frame().is_falling_behind
}

test "refused writes don't warn if every frame empties the queue" {
  var queue = Queue.new(Options { budget: 1000 })
  for _ in 0..10 {
    queue.write_each(numbered(0, 119))
    for write in numbered(120, 149) { expect queue.write(write) fails :full }
    frame = queue.next_frame()
    expect frame.cycles == 984 and frame.backlog == 0 and not frame.is_falling_behind
  }
}

test "the warning stays on while the backlog stays level" {
  var queue = Queue.new(), written = 0
  for number in 1..=20 {
    for _ in 0..(if number <= 4 { 19 } else { 18 }) {
      queue.write(Write { address: u16(written % 141 * 7), value: 1 })
      written += 1
    }

    frame = queue.next_frame()
    expect frame.backlog == min(number, 4) and frame.is_falling_behind == (number >= 4)
  }

  last = queue.next_frame()
  expect last.cycles == 128 and queue.is_drained() and not last.is_falling_behind
}

test "frames warn when each burst leaves more behind than the last" {
  // The backlog is 55, 37, 19, 1, and then 56, 38, 20, 2, and so on.
  loads = List<Size>.filled_by(20, frame => if frame % 4 == 0 { 73 } else { 0 })
  expect warnings_for(loads) == "............!!..!!.."
}

test "frames warn when each burst overflows a queue that never empties" {
  // The backlog is 102, 84, 66, 48, 30, over and over.
  loads = List<Size>.filled_by(20, frame => if frame % 5 == 0 { 130 } else { 0 })
  expect warnings_for(loads) == "...............!!!.."
}

test "frames warn of slow growth after a larger burst" {
  // The backlog is 102, 84, 66, and then 67, 67, 68, 68, and so on.
  expect warnings_for([120, 0, 0, 19, 18, 19, 18, 19, 18, 19]) == ".......!!!"
}

test "the shortcut for one write does what a group of one does" (blocks: List<Block>, budget: u8) {
  var fast = Queue.new(Options { budget })
  for block in blocks {
    _ = fast.write_group(block.writes()) catch _ {}
    for write in block.writes() {
      var plain = copy fast
      changed = Write { ..write, value: '!' }
      _ = fast.write(changed) catch _ {}
      _ = plain.write_group([changed]) catch _ {}
      expect fast == plain
    }
  }
}

test "a write that was kept apart from a group joins it once it fits" {
  var queue = Queue.new(Options { budget: 64 })
  queue.write_group(across(0, 0, "--------"))
  queue.write(Write.tile(4, 0, 'x'))
  expect queue.backlog() == 9
  queue.write(Write.tile(4, 0, '-'))
  expect queue.backlog() == 8
}

// `memory_size` rounds up to what an allocator would give, so this measures many copies.
fn size_in_bytes<T: Copy + Owned>(value: T) -> Int? {
  (try bytes.memory_size(List.filled(4096, value))) / 4096
}

test "a queue and a frame take a few hundred bytes, however much is waiting" {
  var queue = Queue.new()
  queue.write_each(scattered(each(0, capacity)))
  expect size_in_bytes(queue) == 680
  expect size_in_bytes(queue.next_frame()) == 512
}

test "a game can ask which kind of command is cheapest for one cell, and what it costs" {
  costs = Costs { vertical_run: Cost { setup: 10, per_cell: 8 } }
  expect costs.cheapest_for_one_cell() == :vertical_run
  expect Kind.all.map(kind => costs.for_one_cell(kind)) == [32, 34, 18, 38]
}

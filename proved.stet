// The rules that span many calls. A `Game` makes the real calls, and its claims hold after any
// number of them in any order. The package's users can't import this file.

import ./src/bursts
import ./src/history { Accepted, after_arrival, after_frame, explains, replayed }
import ./src/limits { cycles_alone }
import ./src/patch { Patch, overlaid }
import ./src/video { last_value }
import ./vblank { Address, Costs, Frame, Memory, Options, Queue, Write, capacity }

pub type Game {
  queue: Queue,
  first_screen: Memory,
  screen: Memory,                       // Each frame's commands are run on this.
  direct: Memory,                       // Each accepted write is made on this at once.
  accepted: ProofOnly<List<Accepted>>,  // The accepted groups that aren't empty, in order.
}
  // Rule 2. The screen is what making some of the accepted groups, whole and in order, would leave.
  claim every cell: Address {
    @screen[cell] == (replayed(@accepted, -1, cell) else @first_screen[cell])
  }

  // Rule 4. What's waiting is all that keeps the screen from having every accepted write.
  claim every cell: Address { @direct[cell] == (@queue.pending(cell) else @screen[cell]) }

  // Rule 5. A group is on the screen by the time that it has waited as long as it was promised.
  claim every group in @accepted { group.turn < max(group.frames_left, 0) }
  claim explains(@accepted, @queue.groups())

pub fn Game.new(options: Options, screen: Memory) -> Game {
  Game {
    queue: Queue.new(options),
    first_screen: screen,
    screen,
    direct: screen,
    accepted: proof_only([]),
  }
}

pub fn Game.write(edit self, write: Write) {
  spec before = @queue.groups()
  @queue.write(write) catch _ { return }
  @direct[write.address] = write.value
  proof history.arrival_is_explained(@accepted, before, Patch.of([write]), @queue.options)
  @accepted = proof_only(after_arrival(@accepted, before, @queue.groups(), Patch.of([write])))
}

pub fn Game.write_group(edit self, writes: [Write]) {
  spec before = @queue.groups()
  @queue.write_group(writes) catch _ { return }
  make_each(edit @direct, writes)
  proof history.arrival_is_explained(@accepted, before, Patch.of(writes), @queue.options)
  @accepted = proof_only(after_arrival(@accepted, before, @queue.groups(), Patch.of(writes)))
}

fn make_each(edit memory: Memory, writes: [Write]) {
  claim every cell: Address {
    memory[cell] == (last_value(writes, cell) else old memory[cell])
  }

  for write in writes { memory[write.address] = write.value }
}

pub fn Game.show_frame(edit self) -> Frame {
  claim @direct == old @direct
  claim @queue.groups().size <= max((old @queue).groups().size - 1, 0)

  spec earlier = @queue.groups()
  frame = @queue.next_frame()
  frame.commands.apply(edit @screen)
  spec sent = @queue.sent_from(earlier).size
  proof history.frame_is_explained(@accepted, earlier, sent)
  @accepted = proof_only(after_frame(@accepted, sent))
  frame
}

// Any queue can be drained, and the screen then has every accepted write.
pub fn Game.drain(edit self) {
  claim terminates
  claim @queue.backlog() == 0 and @screen == old @direct

  while @queue.backlog() > 0 {
    decreases @queue.groups().size

    _ = @show_frame()
  }
}

// What a game can see of its backlog, from the results of its own calls.
pub type Watcher {
  queue: Queue,
  last_backlog: Size = 0,
  was_full: Bool = false,  // Whether a write has been turned away since the last frame.
  growing_frames: Size = 0,  // How many frames in a row have carried over more than the one before.
  strained_frames: Size = 0,  // How many have grown or been full, since one emptied the queue.
  full_frames: Size = 0,  // How many have been full, since one emptied the queue.
  rises: List<Size> = [],  // Each backlog that a frame grew from, and none has been back down to.
}
  claim @queue.trend().rises.level == @last_backlog and @queue.trend().has_overflowed == @was_full
  claim @queue.trend().rises.list() == @rises and @rises.size >= @growing_frames
  claim @queue.trend().full_frames >= min(@full_frames, @queue.options.patience)
  claim @queue.trend().growth() <= @strained_frames
  claim if @queue.trend().is_warning { @strained_frames >= @queue.options.patience }

pub fn Watcher.new(options: Options) -> Watcher { Watcher { queue: Queue.new(options) } }

pub fn Watcher.write(edit self, write: Write) {
  @queue.write(write) catch refusal {
    if refusal is :full { @was_full = true }
  }
}

pub fn Watcher.write_group(edit self, writes: [Write]) {
  @queue.write_group(writes) catch refusal {
    if refusal is :full { @was_full = true }
  }
}

pub fn Watcher.next_frame(edit self) -> Frame {
  // Rule 6. Steady growth always gets a warning, and a burst that's draining strains one frame.
  claim if @growing_frames >= @queue.options.patience { result.is_falling_behind }
  claim if @strained_frames < @queue.options.patience { not result.is_falling_behind }

  // So does a game that keeps losing ground, however unevenly, or that keeps being turned away.
  claim if @growing_frames > 0 and @rises.size >= @queue.options.patience {
    result.is_falling_behind
  }

  claim if old @was_full and @full_frames >= @queue.options.patience { result.is_falling_behind }

  frame = @queue.next_frame()
  has_grown = frame.backlog > @last_backlog
  @growing_frames = if has_grown { @growing_frames + 1 } else { 0 }
  @strained_frames = if frame.backlog == 0 {
    0
  } else {
    @strained_frames + Int(has_grown or @was_full)
  }

  @full_frames = if frame.backlog == 0 { 0 } else { @full_frames + Int(@was_full) }
  @rises.push(@last_backlog)
  @rises.retain(start => start < frame.backlog)
  (@last_backlog, @was_full) = (frame.backlog, false)
  frame
}

// Rule 8. Two sets of cells that don't touch cost together just what they cost apart.
pub proof fn separate_shapes_add_up(a: Patch, b: Patch, costs: Costs) {
  require a.size <= capacity, b.size <= capacity, overlaid(a, b).size <= capacity
  require every x: Address, y: Address {
    if a.get(x) is not none and b.get(y) is not none { x - y is not (-32 | -1 | 0 | 1 | 32) }
  }

  claim cycles_alone(overlaid(a, b), costs) == cycles_alone(a, costs) + cycles_alone(b, costs)

  bursts.pieces_add_up(a, b, overlaid(a, b), costs)
}

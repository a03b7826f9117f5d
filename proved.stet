// The rules that span many calls. A `Game` makes the real calls, and its claims hold after any
// number of them in any order. The package's users can't import this file.

import ./src/bursts
import ./src/commands { lone_command }
import ./src/history {
  Accepted, Place, after_arrival, after_drawing, after_frame, explains, is_spared_from, replayed,
}
import ./src/limits { cycles_alone }
import ./src/patch { Patch, overlaid }
import ./src/video { last_value }
import ./vblank {
  Address, BudgetRefusal, Costs, Frame, Memory, Options, Picture, Queue, Rectangle, Refusal, Tiles,
  Write, capacity, palette_start,
}

pub type Game {
  queue: Queue,
  first_screen: Memory,
  screen: Memory,                       // Each frame's commands are run on this.
  direct: Memory,                       // Each accepted write is made on this at once.
  accepted: ProofOnly<List<Accepted>>,  // The accepted groups that aren't empty, in order.
  picture: Picture,                     // The one that came with the last accepted redraw.
  redraw_place: ProofOnly<Place>,       // A redraw's cells join `accepted` here, as they're sent.
}
  // Rule 2. The screen is what making some of the accepted groups and of the redraws' cells, each
  // whole and in order, would leave.
  claim every cell: Address {
    @screen[cell] == (replayed(@accepted, -1, cell) else @first_screen[cell])
  }

  // Rule 4. What's waiting is all that keeps the screen from having every accepted write.
  claim every cell: Address {
    @direct[cell] == (@queue.pending_with(cell, @picture) else @screen[cell])
  }

  // Rule 5. A group is on the screen by the time that it has waited as long as it was promised.
  claim every group in @accepted { group.turn < max(group.frames_left, 0) }
  claim explains(@accepted, @queue.groups())

  // A redraw never wipes out a newer write.
  claim is_spared_from(@accepted, @redraw_place, @queue.waiting_redraw())

pub fn Game.new(options: Options, screen: Memory) -> Game {
  Game {
    queue: Queue.new(options),
    first_screen: screen,
    screen,
    direct: screen,
    accepted: proof_only([]),
    picture: [0; palette_start],
    redraw_place: proof_only(Place { index: 0 }),
  }
}

pub fn Game.write(edit self, write: Write) {
  spec before = @queue.groups()
  @queue.write(write) catch _ { return }
  @direct[write.address] = write.value
  proof history.arrival_is_explained(@accepted, before, Patch.of([write]), @queue.options)
  @accepted = proof_only(after_arrival(@accepted, before, @queue.groups(), Patch.of([write])))
}

pub fn Game.write_group(edit self, writes: [Write]) {
  spec before = @queue.groups()
  @queue.write_group(writes) catch _ { return }
  make_each(edit @direct, writes)
  proof history.arrival_is_explained(@accepted, before, Patch.of(writes), @queue.options)
  @accepted = proof_only(after_arrival(@accepted, before, @queue.groups(), Patch.of(writes)))
}

fn make_each(edit memory: Memory, writes: [Write]) {
  claim every cell: Address {
    memory[cell] == (last_value(writes, cell) else old memory[cell])
  }

  for write in writes { memory[write.address] = write.value }
}

pub fn Game.redraw(edit self, rectangle: Rectangle, tiles: Tiles, picture: Picture) {
  @queue.redraw(rectangle, tiles) catch _ { return }
  if rectangle.is_empty() { return }
  make_redraw(edit @direct, rectangle, tiles, picture)
  @picture = picture
  @redraw_place = proof_only(Place { index: @accepted.size })
}

fn make_redraw(edit memory: Memory, rectangle: Rectangle, tiles: Tiles, picture: Picture) {
  claim every cell: Address {
    memory[cell]
      == if rectangle.has(cell) { tile_at(cell, tiles, picture) } else { old memory[cell] }
  }

  for cell in 0..palette_start {
    if rectangle.has(u16(cell)) { memory[cell] = tile_at(cell, tiles, picture) }
  }
}

fn tile_at(cell: Int, tiles: Tiles, picture: Picture) -> u8 {
  proved require 0 <= cell < palette_start

  if tiles is :tile(tile) { tile } else { picture[cell] }
}

pub fn Game.set_budget(edit self, budget: u32) {
  @queue.set_budget(budget) catch _ {}
}

// The rules hold even in a frame that isn't lent the picture.
pub fn Game.show_frame(edit self, lends_picture: Bool) -> Frame {
  claim @direct == old @direct
  claim @queue.groups().size <= max((old @queue).groups().size - 1, 0)
  claim @queue.redraw_left() <= (old @queue).redraw_left()

  // Rule 11.
  claim if lends_picture and (old @queue).backlog() == 0 {
    @queue.redraw_left() <= max((old @queue).redraw_left() - 1, 0)
  }

  spec earlier = @queue.groups()
  spec redrawing = @queue.waiting_redraw()
  lent: Picture? = if lends_picture { @picture } else { none }
  frame = @queue.next_frame(lent)
  frame.commands.apply(edit @screen)
  spec sent = @queue.sent_from(earlier).size
  proof history.frame_is_explained(@accepted, earlier, sent)
  @accepted = proof_only(after_frame(@accepted, sent))

  spec drawn = redrawing.first_cells(@queue.waiting_redraw().start(), @picture)
  prove every cell: Address {
    @screen[cell] == (drawn.get(cell) else (replayed(@accepted, -1, cell) else @first_screen[cell]))
  }

  proof history.drawing_is_explained(@accepted, @queue.groups(), @redraw_place, redrawing, drawn)
  @accepted = proof_only(after_drawing(@accepted, @redraw_place, drawn))

  prove every cell: Address {
    @direct[cell] == (@queue.pending_with(cell, @picture) else @screen[cell])
  }

  prove every group in @accepted { group.turn < max(group.frames_left, 0) }
  frame
}

// Any queue can be drained, and the screen then has every accepted write and redraw.
pub fn Game.drain(edit self) {
  claim terminates
  claim @queue.is_drained() and @screen == old @direct

  while not @queue.is_drained() {
    decreases @queue.groups().size + @queue.redraw_left()

    _ = @show_frame(lends_picture: true)
  }
}

// What a game can see of its backlog, from the results of its own calls.
pub type Watcher {
  queue: Queue,
  last_backlog: Size = 0,
  was_full: Bool = false,  // Whether a write has been turned away since the last frame.
  growing_frames: Size = 0,  // How many frames in a row have carried over more than the one before.
  strained_frames: Size = 0,  // How many have grown or been full, since one emptied the queue.
  full_frames: Size = 0,  // How many have been full, since one emptied the queue.
  rises: List<Size> = [],  // Each backlog that a frame grew from, and none has been back down to.
  // How many have been stalled, since one sent some of a redraw or found none.
  stalled_frames: Size = 0,
  was_replaced: Bool = false,  // Whether a redraw was replaced unfinished since the last frame.
  restarts: Size = 0,  // How many frames have followed that, since one left no cells of a redraw.
  cells_redrawn: Size = 0,  // How many have been sent, since no cell of a redraw was waiting.
}
  claim @queue.warning.growth.rises.level == @last_backlog
    and @queue.warning.growth.has_overflowed == @was_full
  claim @queue.warning.growth.rises.list() == @rises and @rises.size >= @growing_frames
  claim @queue.warning.growth.full_frames >= min(@full_frames, @queue.options.patience)
  claim @queue.warning.growth.growth() <= @strained_frames
  claim if @queue.warning.growth.is_warning { @strained_frames >= @queue.options.patience }
  claim @queue.warning.stalled_frames == min(@stalled_frames, @queue.options.patience)
  claim @queue.warning.restarts == min(@restarts, @queue.options.patience)
  claim @queue.warning.was_replaced == @was_replaced

  // Each restart gives the queue at most one more map to draw.
  claim @cells_redrawn <= palette_start * (@restarts + 1)
  claim @cells_redrawn + @queue.redraw_left()
    <= palette_start * (@restarts + 1 + Int(@was_replaced))

pub fn Watcher.new(options: Options) -> Watcher { Watcher { queue: Queue.new(options) } }

pub fn Watcher.write(edit self, write: Write) {
  @queue.write(write) catch refusal {
    if refusal is :full { @was_full = true }
  }
}

pub fn Watcher.write_group(edit self, writes: [Write]) {
  @queue.write_group(writes) catch refusal {
    if refusal is :full { @was_full = true }
  }
}

pub fn Watcher.redraw(edit self, rectangle: Rectangle, tiles: Tiles) {
  was_left = @queue.redraw_left()
  @queue.redraw(rectangle, tiles) catch _ { return }
  if rectangle.is_empty() { return }
  if was_left > 0 { @was_replaced = true } else { @cells_redrawn = 0 }
}

pub fn Watcher.set_budget(edit self, budget: u32) {
  @queue.set_budget(budget) catch _ {}
}

pub fn Watcher.next_frame(edit self, picture: read Picture?) -> Frame {
  // Rule 6. Steady growth always gets a warning, and a burst that's draining strains one frame.
  claim if @growing_frames >= @queue.options.patience { result.is_falling_behind }
  claim if max(@strained_frames, max(@stalled_frames, @restarts)) < @queue.options.patience {
    not result.is_falling_behind
  }

  // So does a game that keeps losing ground, however unevenly, or that keeps being turned away.
  claim if @growing_frames > 0 and @rises.size >= @queue.options.patience {
    result.is_falling_behind
  }

  claim if old @was_full and @full_frames >= @queue.options.patience { result.is_falling_behind }

  // So does a redraw that stays stalled. Only a frame that follows new writes can be stalled, if
  // it has its tiles, so a burst that's draining stalls at most one.
  claim if @stalled_frames >= @queue.options.patience { result.is_falling_behind }
  claim if (old @queue).backlog() == old @last_backlog
      and (picture is not none or @queue.waiting_redraw().tiles is :tile(_)) {
    @stalled_frames <= old @stalled_frames
  }

  // So does a redraw that keeps being restarted, however seldom.
  claim if @restarts >= @queue.options.patience { result.is_falling_behind }

  // Whatever the reason, a game is never sent map after map of a redraw that doesn't end, and not
  // told.
  claim result.is_falling_behind or @cells_redrawn < palette_start * @queue.options.patience

  was_left = @queue.redraw_left()
  frame = @queue.next_frame(picture)
  (@restarts, @cells_redrawn) = if frame.redraw_left == 0 {
    (0, 0)
  } else {
    (@restarts + Int(@was_replaced), @cells_redrawn + was_left - frame.redraw_left)
  }

  @stalled_frames = if was_left == 0 or frame.redraw_left < was_left {
    0
  } else {
    @stalled_frames + Int(frame.backlog >= @last_backlog)
  }

  has_grown = frame.backlog > @last_backlog
  @growing_frames = if has_grown { @growing_frames + 1 } else { 0 }
  @strained_frames = if frame.backlog == 0 {
    0
  } else {
    @strained_frames + Int(has_grown or @was_full)
  }

  @full_frames = if frame.backlog == 0 { 0 } else { @full_frames + Int(@was_full) }
  @rises.push(@last_backlog)
  @rises.retain(start => start < frame.backlog)
  prove @queue.warning.growth.rises.list() == @rises
  (@last_backlog, @was_full, @was_replaced) = (frame.backlog, false, false)
  frame
}

// Rule 10. Two queues are given the same writes and budgets, and only one is given redraws. They
// always have the same groups in line, and the same reasons to warn of them.
pub type Twins { busy: Queue, plain: Queue }
  claim @busy.has_same_writes(@plain) and @plain.redraw_left() == 0

pub fn Twins.new(options: Options) -> Twins {
  Twins { busy: Queue.new(options), plain: Queue.new(options) }
}

pub fn Twins.write(edit self, write: Write) -> (Refusal?, Refusal?) {
  claim result.0 == result.1

  var first: Refusal? = none, second: Refusal? = none
  @busy.write(write) catch refusal { first = refusal }
  @plain.write(write) catch refusal { second = refusal }
  (first, second)
}

pub fn Twins.write_group(edit self, writes: [Write]) -> (Refusal?, Refusal?) {
  claim result.0 == result.1

  var first: Refusal? = none, second: Refusal? = none
  @busy.write_group(writes) catch refusal { first = refusal }
  @plain.write_group(writes) catch refusal { second = refusal }
  (first, second)
}

pub fn Twins.redraw(edit self, rectangle: Rectangle, tiles: Tiles) {
  @busy.redraw(rectangle, tiles) catch _ {}
}

// The queue with redraws is asked first, since it alone may refuse a budget that's too low for any
// write. The other then keeps its budget too.
pub fn Twins.set_budget(edit self, budget: u32) -> (BudgetRefusal?, BudgetRefusal?) {
  claim if budget >= lone_command(@busy.options.costs).cycles {
    (result.0 is none) == (result.1 is none)
  }

  var first: BudgetRefusal? = none, second: BudgetRefusal? = none, changed = copy @plain
  @busy.set_budget(budget) catch refusal { first = refusal }
  changed.set_budget(budget) catch refusal { second = refusal }
  if first is none { @plain = changed }
  (first, second)
}

pub fn Twins.next_frame(edit self, picture: read Picture?) -> (Frame, Frame) {
  claim result.0.backlog == result.1.backlog

  // A frame that sends none of a redraw has just the commands that it would with no redraw.
  claim if result.0.redraw_left == (old @busy).redraw_left() {
    result.0.commands.bytes() == result.1.commands.bytes()
  }

  (@busy.next_frame(picture), @plain.next_frame())
}

// Rule 8. Two sets of cells that don't touch cost together just what they cost apart.
pub proof fn separate_shapes_add_up(a: Patch, b: Patch, costs: Costs) {
  require a.size <= capacity, b.size <= capacity, overlaid(a, b).size <= capacity
  require every x: Address, y: Address {
    if a.get(x) is not none and b.get(y) is not none { x - y is not (-32 | -1 | 0 | 1 | 32) }
  }

  claim cycles_alone(overlaid(a, b), costs) == cycles_alone(a, costs) + cycles_alone(b, costs)

  bursts.pieces_add_up(a, b, overlaid(a, b), costs)
}

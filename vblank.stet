// A tiny queue that merges tile and palette writes into cheap bursts, and fits them into the pause
// between frames.

pub module

must not panic
must terminate
must be proved

import ./src/backlog { Backlog }
import ./src/bursts
import ./src/commands { lone_command }
import ./src/console { cycles_to_run, lone_cells_are_cheapest, value_written }
import ./src/limits { fits, one_cell_fits, says_why, why_too_large }
import ./src/line { all_fit, cell_count, combined, final_value, joined }
import ./src/patch { Patch }
import ./src/plans { plan_frame, plan_groups }
import ./src/redraw { Redraw }
import ./src/trend
import ./src/video { last_value }
import ./src/warning { Outcome, Warning }

pub const columns = video.columns
pub const tile_rows = video.tile_rows
pub const palette_size = video.palette_size
pub const palette_start = video.palette_start
pub const memory_size = video.memory_size
pub const capacity = commands.capacity
pub const whole_map: video.Rectangle = video.whole_map

pub type Column = video.Column
pub type Row = video.Row
pub type PaletteSlot = video.PaletteSlot
pub type Address = video.Address
pub type Memory = video.Memory
pub type Picture = video.Picture
pub type Rectangle = video.Rectangle
pub type Write = video.Write
pub type Kind = commands.Kind
pub type Cost = commands.Cost
pub type Costs = commands.Costs
pub type Command = commands.Command
pub type CommandList = commands.CommandList
pub type CommandReader = commands.CommandReader
pub type Patience = trend.Patience
pub type Options = limits.Options
pub type Refusal = limits.Refusal
pub type RedrawRefusal = limits.RedrawRefusal
pub type BudgetRefusal = limits.BudgetRefusal
pub type Tiles = redraw.Tiles

// What to send in one pause. The queue has forgotten these writes, so run every frame, in order.
pub data Frame {
  commands: CommandList,
  cycles: Int,
  backlog: Size,            // The number of writes that were carried over.
  is_falling_behind: Bool,  // The backlog keeps growing, or the redraw is stalled or restarting.
  redraw_left: u32 = 0,     // The number of the redraw's cells that are still waiting.
}

// A plain value of 680 bytes, with nothing on the heap.
pub type Queue {
  pub readonly options: Options,
  waiting: Backlog,
  area: Redraw,
  internal readonly warning: Warning,
}
  // No group or cell of a redraw is ever too large to send, so the queue can't get stuck.
  claim all_fit(@waiting.groups(), @options)
  claim @area.left == 0 or lone_command(@options.costs).cycles <= @options.budget
  claim every pub method { @options.costs == old @options.costs }
  claim every pub method { @options.patience == old @options.patience }
  claim every pub method except [set_budget] { @options == old @options }

  // Only a frame counts stalls and restarts, and only a redraw makes the next frame a restart.
  claim every pub method except [next_frame] {
    @warning.stalled_frames == old @warning.stalled_frames
      and @warning.restarts == old @warning.restarts
  }

  claim every pub method except [next_frame, redraw] {
    @warning.was_replaced == old @warning.was_replaced
  }

// The groups that are waiting, from the front of the line.
internal spec fn Queue.groups(self) -> [Patch] { @waiting.groups() }

internal spec fn Queue.waiting_redraw(self) -> Redraw { @area }

// Whether two queues differ only in their redraws.
internal spec fn Queue.has_same_writes(self, other: Queue) -> Bool {
  @options == other.options
    and @waiting == other.waiting
    and @warning.growth == other.warning.growth
}

// What draining the queue with this picture would leave in a cell, or none if it wouldn't write it.
pub spec fn Queue.pending_with(self, cell: Address, picture: read Picture?) -> u8? {
  @area.get(cell, picture) else final_value(@groups(), cell)
}

// The same, for a game that lends no picture.
pub spec fn Queue.pending(self, cell: Address) -> u8? { @pending_with(cell, none) }

pub fn Queue.new(options: Options = Options {}) -> Queue {
  claim result.options == options and result.is_drained()
  claim result.warning == Warning.new()
  claim never allocates

  Queue { options, waiting: Backlog.new(), area: Redraw.new(), warning: Warning.new() }
}

// The number of writes that are waiting.
pub fn Queue.backlog(self) -> Size {
  claim result == cell_count(@groups()) and result <= capacity

  @waiting.size
}

// The number of the redraw's cells that are waiting. They aren't part of the backlog.
pub fn Queue.redraw_left(self) -> Size { @area.left }

// Whether the frames so far have sent every accepted write and redraw. Wait for this before fading
// in, since a redraw can have no cells left while the writes that took them are still waiting.
pub fn Queue.is_drained(self) -> Bool { @backlog() == 0 and @redraw_left() == 0 }

// The line as it would be with a new group, if there were always room.
internal spec fn Queue.groups_with(self, group: Patch) -> [Patch] {
  if group.size == 0 { @groups() } else { joined(@groups(), group, @options) }
}

// A group is accepted if it fits in a pause, and there's room for it once it has merged.
internal spec fn Queue.accepts(self, group: Patch) -> Bool {
  fits(group, @options) and cell_count(@groups_with(group)) <= capacity
}

// Whether this is the right way to refuse a group. A queue is only full if the group's cells
// wouldn't fit beside those that are waiting, so a drained queue never is.
spec fn Queue.is_reason(self, refusal: Refusal, group: Patch) -> Bool {
  if fits(group, @options) {
    refusal is :full and @backlog() + group.size > capacity
  } else {
    says_why(refusal, group, @options)
  }
}

// Queues one write, as a group of its own.
pub fn Queue.write(edit self, write: Write) fails Refusal {
  spec group = Patch.of([write])

  claim succeeds == (old self).accepts(group)
  claim if succeeds { @groups() == (old self).groups_with(group) }
  claim if succeeds {
    every cell: Address, picture: Picture? {
      @pending_with(cell, picture)
        == if cell == write.address { write.value } else { (old self).pending_with(cell, picture) }
    }
  }

  claim if succeeds { @area.is_without(old @area, group) } else { @area == old @area }

  claim if fails refusal {
    (old self).is_reason(refusal, group) and identical(@waiting, old @waiting)
  }

  claim @warning.growth.has_noted(old @warning.growth, fails :full)
  claim never allocates
  claim never panics
  claim terminates

  proof {
    line.joining_keeps_order(@groups(), group, @options)
    if fits(group, @options) { line.joining_keeps_fit(@groups(), group, @options) }
  }

  if one_cell_fits(@options) and @waiting.add_single(write) {
    @area.drop(write.address)
    return
  }

  @write_group([write])
}

// Queues writes that have to appear in the same frame. It accepts all of them or none.
pub fn Queue.write_group(edit self, writes: [Write]) fails Refusal {
  spec offered = Patch.of(writes)

  claim succeeds == (old self).accepts(offered)
  claim if succeeds { @groups() == (old self).groups_with(offered) }
  claim if succeeds {
    every cell: Address, picture: Picture? {
      @pending_with(cell, picture)
        == (last_value(writes, cell) else (old self).pending_with(cell, picture))
    }
  }

  claim if succeeds { @area.is_without(old @area, offered) } else { @area == old @area }

  claim if fails refusal {
    (old self).is_reason(refusal, offered) and identical(@waiting, old @waiting)
  }

  claim @warning.growth.has_noted(old @warning.growth, fails :full)
  claim never allocates
  claim never panics
  claim terminates

  group = Patch.of(writes)
  if why_too_large(group, @options) is some(refusal) { fail refusal }
  if group.size == 0 { return }
  proof {
    line.joining_keeps_order(@groups(), group, @options)
    line.joining_keeps_fit(@groups(), group, @options)
  }

  if not @waiting.add(group, @options) {
    @warning.record_overflow()
    fail :full
  }

  @area.drop_each(writes)
}

// Queues a write to each cell of a rectangle, to be sent in the cycles that the other writes leave
// spare. It replaces a waiting redraw if it covers every cell that's left of it.
pub fn Queue.redraw(edit self, rectangle: Rectangle, tiles: Tiles) fails RedrawRefusal {
  spec one_cell = lone_command((old @options).costs).cycles
  spec is_covered = every cell: Address { rectangle.has(cell) or not (old @area).has(cell) }

  claim succeeds == (rectangle.is_empty() or (one_cell <= @options.budget and is_covered))
  claim if fails refusal {
    refusal == if one_cell > @options.budget { :over_budget(one_cell) } else { :busy }
  }

  claim if fails or rectangle.is_empty() {
    identical(self, old self)
  } else {
    @redraw_left() == rectangle.width * rectangle.height
      and @area.tiles == tiles
      and @warning.was_replaced == (old @warning.was_replaced or (old @area).left > 0)
      and every cell: Address { @area.has(cell) == rectangle.has(cell) }
  }

  claim identical(self, Queue { ..old self, area: @area, warning: @warning })
  claim @warning.growth == old @warning.growth
  claim never allocates
  claim never panics
  claim terminates

  if rectangle.is_empty() { return }
  cycles = lone_command(@options.costs).cycles
  if cycles > @options.budget { fail :over_budget(cycles) }
  if not @area.is_inside(rectangle) { fail :busy }
  if @area.left > 0 { @warning.record_replacement() }
  @area = Redraw.of(rectangle, tiles)
}

// Whether each thing that's waiting could still be sent with another budget.
internal spec fn Queue.can_drain_with(self, budget: u32) -> Bool {
  all_fit(@groups(), Options { ..@options, budget })
    and (@area.left == 0 or lone_command(@options.costs).cycles <= budget)
}

// Changes the cycles in a pause, from now on. A budget is refused if a waiting group wouldn't fit
// in it, or one cell of a waiting redraw, since that could then never be sent.
pub fn Queue.set_budget(edit self, budget: u32) fails BudgetRefusal {
  claim succeeds == (old self).can_drain_with(budget)
  claim if budget >= old @options.budget or (old self).is_drained() { succeeds }
  claim if succeeds {
    identical(self, Queue { ..old self, options: Options { ..old @options, budget } })
  } else {
    identical(self, old self)
  }

  // A refusal gives the lowest budget that would be accepted.
  claim if fails :over_budget(least) {
    budget < least <= @options.budget
      and every other: u32 { @can_drain_with(other) == (other >= least) }
  }

  claim never allocates
  claim never panics
  claim terminates

  // What's waiting fits the present budget, so only a lower one needs it priced.
  if budget < @options.budget {
    for_redraw = if @area.left > 0 { lone_command(@options.costs).cycles } else { 0 }
    needed = max(@waiting.costliest_group(@options.costs), for_redraw)
    if needed > budget { fail :over_budget(needed) }
  }

  @options.budget = budget
}

// The groups at the front of an earlier line that are no longer waiting.
internal spec fn Queue.sent_from(self, earlier: [Patch]) -> [Patch] {
  earlier[..max(earlier.size - @groups().size, 0)]
}

// Whether some of an earlier redraw is no longer waiting.
spec fn Queue.has_drawn(self, earlier: Redraw) -> Bool { @area.left < earlier.left }

// Removes and returns what to send in the next pause. That's everything if it fits, and otherwise
// groups from the front, up to a point where one more wouldn't fit. If no group is left, a
// redraw gets the spare cycles. One from a picture only goes ahead if the picture is passed here.
pub fn Queue.next_frame(edit self, picture: read Picture? = none) -> Frame {
  spec earlier = (old self).groups()
  spec redrawing = old @area

  // The commands fit the pause.
  claim result.cycles == cycles_to_run(result.commands.bytes(), @options.costs)
  claim result.cycles <= @options.budget
  claim lone_cells_are_cheapest(result.commands.bytes(), @options.costs)

  // It takes whole groups from the front, and always at least one.
  claim earlier == @sent_from(earlier) + @groups()
  claim @sent_from(earlier).is_empty() == earlier.is_empty()
  claim if @groups().first() is some(left_out) {
    not fits(combined(earlier), @options)
      and not fits(combined(@sent_from(earlier) + [left_out]), @options)
  }

  // The redraw has no say in that.
  claim @waiting == (old @waiting).without_front(plan_groups(old @waiting, @options).writes_sent)
  claim @has_drawn(redrawing) or result.commands == plan_groups(old @waiting, @options).commands

  // If that's every group, it adds the redraw's cells, from the lowest address up to
  // `@area.start()`.
  claim @area.is_rest_of(redrawing)
  claim if @has_drawn(redrawing) { @groups().is_empty() and redrawing.is_ready(picture) }
  claim if earlier.is_empty() and redrawing.is_ready(picture) { @has_drawn(redrawing) }
  claim if @groups().is_empty() and @area.is_ready(picture) {
    not fits(redrawing.laid_over(combined(earlier), palette_start, picture), @options)
      and not fits(redrawing.laid_over(combined(earlier), @area.start() + 1, picture), @options)
  }

  // The commands write those cells, and no others.
  claim if @has_drawn(redrawing) {
    fits(redrawing.laid_over(combined(earlier), @area.start(), picture), @options)
      and result.commands == bursts.encode(
        redrawing.laid_over(combined(earlier), @area.start(), picture),
        @options.costs,
      )
  } else if earlier.is_empty() {
    result.commands.bytes().is_empty()
  } else {
    result.commands == bursts.encode(combined(@sent_from(earlier)), @options.costs)
  }

  claim every cell: Address {
    value_written(result.commands.bytes(), cell)
      == if redrawing.has(cell) and not @area.has(cell) {
        redrawing.get(cell, picture)
      } else {
        final_value(@sent_from(earlier), cell)
      }
  }

  claim every cell: Address {
    (old self).pending_with(cell, picture)
      == (@pending_with(cell, picture) else value_written(result.commands.bytes(), cell))
  }

  // The frame says what's left.
  claim result.backlog == @backlog() and result.backlog == cell_count(@groups())
  claim result.backlog <= max((old self).backlog() - 1, 0)
  claim result.redraw_left == @redraw_left()

  // It counts toward the warning, as src/warning.stet describes.
  claim @warning == (old @warning).after_frame(
    Outcome {
      backlog: u8(result.backlog),
      redraw_was_left: redrawing.left,
      redraw_left: @area.left,
    },
    @options.patience,
  )
  claim @warning.growth.follows(old @warning.growth, result.backlog, @options.patience)
  claim result.is_falling_behind == @warning.is_on(@options.patience)
  claim if @is_drained() { not result.is_falling_behind }

  claim never allocates
  claim never panics
  claim terminates

  plan = plan_frame(@waiting, @area, picture, @options)
  spec taken = @waiting.groups_before(plan.writes_sent)

  redraw_was_left = @area.left
  @waiting.remove_front(plan.writes_sent)
  @area.drop_below(plan.drawn_below)

  outcome = Outcome { backlog: u8(@waiting.size), redraw_was_left, redraw_left: @area.left }
  @warning = @warning.after_frame(outcome, @options.patience)

  proof line.final_value_of_both(earlier[..taken], earlier[taken..])
  prove earlier[..taken] + earlier[taken..] == earlier and @sent_from(earlier) == earlier[..taken]

  Frame {
    commands: plan.commands,
    cycles: plan.cycles,
    backlog: @waiting.size,
    is_falling_behind: @warning.is_on(@options.patience),
    redraw_left: u32(@area.left),
  }
}

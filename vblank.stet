// A tiny queue that merges tile and palette writes into cheap bursts, and fits them into the pause
// between frames.

pub module

import ./src/backlog { Backlog }
import ./src/bursts
import ./src/commands
import ./src/console { cycles_to_run }
import ./src/limits { fits, why_too_large }
import ./src/patch { Patch }
import ./src/trend { Trend }
import ./src/video

pub const columns = video.columns
pub const tile_rows = video.tile_rows
pub const palette_size = video.palette_size
pub const palette_start = video.palette_start
pub const memory_size = video.memory_size
pub const capacity = commands.capacity

pub type Column = video.Column
pub type Row = video.Row
pub type PaletteSlot = video.PaletteSlot
pub type Address = video.Address
pub type Memory = video.Memory
pub type Write = video.Write
pub type Kind = commands.Kind
pub type Cost = commands.Cost
pub type Costs = commands.Costs
pub type Command = commands.Command
pub type CommandList = commands.CommandList
pub type CommandReader = commands.CommandReader
pub type Patience = trend.Patience
pub type Options = limits.Options
pub type Refusal = limits.Refusal

// What to send in one pause. The queue has forgotten these writes, so run every frame, in order.
pub data Frame {
  commands: CommandList,
  cycles: Int,
  backlog: Size,            // The number of writes that were carried over.
  is_falling_behind: Bool,  // A warning that the backlog keeps growing.
}

// A plain value of 520 bytes, with nothing on the heap.
pub type Queue { pub readonly options: Options, waiting: Backlog, growth: Trend }
  claim every pub method { @options == old @options }

pub fn Queue.new(options: Options = Options {}) -> Queue {
  claim result.options == options
  claim never allocates

  Queue { options, waiting: Backlog.new(), growth: Trend.new() }
}

// The number of writes that are waiting.
pub fn Queue.backlog(self) -> Size { @waiting.size }

// Queues one write, as a group of its own.
pub fn Queue.write(edit self, write: Write) fails Refusal {
  claim if fails { identical(@waiting, old @waiting) }
  claim never allocates

  run = @options.costs.horizontal_run
  if Int(run.setup) + run.per_cell <= @options.budget and @waiting.add_lone(write) { return }
  @write_group([write])
}

// Queues writes that have to appear in the same frame. It accepts all of them or none.
pub fn Queue.write_group(edit self, writes: [Write]) fails Refusal {
  spec could_fit = fits(Patch.of(writes), old @options)

  claim if not could_fit { fails }
  claim if could_fit and (old self).backlog() == 0 { succeeds }
  claim if fails { identical(@waiting, old @waiting) }
  claim never allocates

  group = Patch.of(writes)
  if why_too_large(group, @options) is some(refusal) { fail refusal }
  if not @waiting.add(group, @options) {
    @growth.record_overflow()
    fail :full
  }
}

// Removes and returns what to send in the next pause. That's everything if it fits, and otherwise
// groups from the front, up to a point where one more wouldn't fit.
pub fn Queue.next_frame(edit self) -> Frame {
  spec earlier = old @waiting

  claim result.cycles == cycles_to_run(result.commands.bytes(), @options.costs)
  claim result.cycles <= @options.budget
  claim @waiting.is_rest_of(earlier)
  claim if @waiting.size < earlier.size {
    result.commands
      == bursts.encode(earlier.first_changes(earlier.size - @waiting.size), @options.costs)
  }

  claim if result.backlog == 0 { not result.is_falling_behind }
  claim never allocates

  var list = CommandList.new(), cycles = 0
  var fitting: Size = 0, too_many = @waiting.size, next: Size? = @waiting.size

  // Groups are priced together, since they may join or supersede each other. The first always fits,
  // or it would have been refused.
  while next is some(count) {
    // The list is only ever replaced by one that fits, however the search goes.
    invariant cycles <= @options.budget
    invariant too_many <= @waiting.size
    invariant if next is some(at) { at <= @waiting.size and @waiting.is_boundary(at) }

    trial = bursts.encode(@waiting.first_changes(count), @options.costs)
    trial_cycles = trial.cycles(@options.costs)
    if trial_cycles <= @options.budget {
      (fitting, list, cycles) = (count, trial, trial_cycles)
    } else {
      too_many = count
    }

    next = @waiting.boundary_between(fitting, too_many)
  }

  @waiting.remove(0, fitting)
  @growth.record_frame(u8(@waiting.size), @options.patience)
  Frame { commands: list, cycles, backlog: @waiting.size, is_falling_behind: @growth.is_warning }
}

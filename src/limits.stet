// A queue's options, and which groups and redraws are too large for them.

must not panic

import ./bursts
import ./commands { Costs, Kind, LoneCommand, capacity, lone_command }
import ./console { cycles_to_run }
import ./patch { Patch }
import ./trend { Patience }

pub data Options {
  budget: u32 = 600,  // The cycles in one pause.
  costs: Costs = Costs {},
  patience: Patience = 4,  // The rises, stalls or restarts that it takes to get a warning.
}

pub type Refusal =
  | over_capacity(Int)  // The group has this many cells, which is more than a queue holds.
  | over_budget(Int)    // The group needs this many cycles, which is more than a pause has.
  | full                // The group will be accepted once enough frames have made room.

pub Refusal is Shown {
  fn text(self) -> Text {
    match self {
      :over_capacity(cells) => "the group has {cells} cells, and a queue holds only {capacity}"
      :over_budget(cycles) => "the group needs {cycles} cycles, which is more than the budget"
      :full => "the queue is full until a frame makes room"
    }
  }
}

// This is a type of its own, so that a game that never redraws has no new case to match.
pub type RedrawRefusal =
  | over_budget(Int)  // One cell alone needs this many cycles, which is more than a pause has.
  | busy              // Another redraw has cells left that the new one doesn't cover.

pub RedrawRefusal is Shown {
  fn text(self) -> Text {
    match self {
      :over_budget(cycles) => "one cell needs {cycles} cycles, which is more than the budget"
      :busy => "another redraw has cells left outside this one"
    }
  }
}

pub type BudgetRefusal =
  // Something that's waiting needs this many cycles, so no lower budget will do.
  | over_budget(Int)

pub BudgetRefusal is Shown {
  fn text(self) -> Text {
    match self {
      :over_budget(cycles) => "what's waiting needs a budget of at least {cycles} cycles"
    }
  }
}

// What the console charges for the commands that are chosen for a group by itself.
pub fn cycles_alone(group: Patch, costs: Costs) -> Int {
  require group.size <= capacity
  claim result == cycles_to_run(bursts.encode(group, costs).bytes(), costs)
  claim never panics
  claim terminates

  bursts.encode(group, costs).cycles(costs)
}

// Whether a group could be sent if it had a queue and a pause to itself.
pub spec fn fits(group: Patch, options: Options) -> Bool {
  opaque

  group.size <= capacity and cycles_alone(group, options.costs) <= options.budget
}

// Whether this is the right way to refuse a group that doesn't fit.
pub spec fn says_why(refusal: Refusal, group: Patch, options: Options) -> Bool {
  match refusal {
    :over_capacity(cells) => cells == group.size and cells > capacity
    :over_budget(cycles) => group.size <= capacity
      and cycles == cycles_alone(group, options.costs)
      and cycles > options.budget
    :full => false
  }
}

pub fn why_too_large(group: Patch, options: Options) -> Refusal? {
  claim (result is none) == fits(group, options)
  claim if result is some(refusal) { says_why(refusal, group, options) }

  if group.size > capacity { return :over_capacity(group.size) }
  cycles = cycles_alone(group, options.costs)
  if cycles > options.budget { :over_budget(cycles) } else { none }
}

// Whether a pause has the cycles for one cell. Every single write asks, so this stops at the first
// kind of command that fits, which is quicker than finding the cheapest.
pub fn one_cell_fits(options: Options) -> Bool {
  spec cycles = lone_command(options.costs).cycles

  claim result == (cycles <= options.budget)

  // So one cell needn't be encoded, to know what it costs or whether it fits.
  claim every group: Patch {
    if group.size == 1 {
      cycles_alone(group, options.costs) == cycles and fits(group, options) == result
    }
  }

  Kind.all.any(kind => LoneCommand.of(kind, options.costs).cycles <= options.budget)
}

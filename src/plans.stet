// Chooses what to send in a pause.

must not panic

import ./backlog { Backlog, next_boundary }
import ./bursts
import ./commands { CommandList, capacity }
import ./console { cycles_to_run, value_written }
import ./limits { Options, cycles_for_one_cell, fits }
import ./line { all_fit, combined, final_value }
import ./patch { Patch, same_changes_are_equal }
import ./redraw { Redraw }
import ./video { Address, Picture, palette_start }

// The commands for everything before `end`, and what they cost.
pub data Plan { end: Size, commands: CommandList, cycles: Int }

// Takes every group if they all fit, and otherwise groups from the front, up to a point where one
// more wouldn't fit. The plan's end is a position in the backlog.
pub fn plan_groups(waiting: Backlog, options: Options) -> Plan {
  spec groups = waiting.groups()

  proved require all_fit(groups, options)
  claim result.end <= waiting.size and waiting.is_boundary(result.end)
  claim result.cycles == cycles_to_run(result.commands.bytes(), options.costs)
  claim result.cycles <= options.budget
  claim (result.end == 0) == (waiting.size == 0)
  claim if result.end < waiting.size {
    not fits(combined(groups), options)
      and not fits(combined(groups[..waiting.groups_before(result.end) + 1]), options)
  }

  claim if result.end == 0 {
    result.commands.bytes().is_empty()
  } else {
    result.commands == bursts.encode(waiting.first_changes(result.end), options.costs)
  }

  claim every cell: Address {
    value_written(result.commands.bytes(), cell)
      == final_value(groups[..waiting.groups_before(result.end)], cell)
  }

  claim never panics
  claim terminates

  var list = CommandList.new(), cycles = 0
  var fitting: Size = 0, too_many: Size = waiting.size + 1
  var next: Size? = if waiting.size > 0 { waiting.size } else { none }

  // Groups are priced together, since they may join or supersede each other. The first always fits,
  // or it would have been refused.
  while next is some(count) {
    // The list is only ever replaced by one that fits, however the search goes.
    invariant cycles <= options.budget and cycles == cycles_to_run(list.bytes(), options.costs)

    // The bounds close in on each other.
    invariant fitting < too_many <= waiting.size + 1
    invariant if next is some(at) { fitting < at < too_many }

    // The list holds the commands for the groups before `fitting`.
    invariant waiting.is_boundary(fitting)
    invariant if fitting == 0 {
      list.bytes().is_empty()
    } else {
      list == bursts.encode(waiting.first_changes(fitting), options.costs)
    }

    invariant every cell: Address {
      value_written(list.bytes(), cell)
        == final_value(groups[..waiting.groups_before(fitting)], cell)
    }

    // The search tries everything first, and only stops when its bounds are one group apart.
    invariant if next is some(at) {
      waiting.is_boundary(at)
    } else {
      every at in fitting + 1..too_many { not waiting.is_boundary(at) }
    }

    invariant if too_many > waiting.size {
      next == waiting.size or fitting == waiting.size
    } else {
      waiting.is_boundary(too_many)
        and not fits(waiting.first_changes(too_many), options)
        and not fits(waiting.first_changes(waiting.size), options)
    }

    decreases too_many - fitting

    trial = bursts.encode(waiting.first_changes(count), options.costs)
    trial_cycles = trial.cycles(options.costs)
    if trial_cycles <= options.budget {
      (fitting, list, cycles) = (count, trial, trial_cycles)
    } else {
      too_many = count
    }

    next = waiting.boundary_between(fitting, too_many)
  }

  proof if fitting < waiting.size {
    taken = waiting.groups_before(fitting)
    next_boundary(waiting, fitting, too_many)

    // One more group wouldn't fit, and the first does, so this frame has at least that one.
    prove not fits(combined(groups[..taken + 1]), options)
    line.one_group_combined(groups[..1])
  }

  Plan { end: fitting, commands: list, cycles }
}

// Adds a redraw's cells to the plan for some groups, whose cells are `changes`. It takes them all
// if they fit, and otherwise goes from the lowest address up to a point where one more wouldn't
// fit. The new plan's end is an address.
pub fn plan_redraw(
  groups: Plan,
  changes: Patch,
  area: Redraw,
  picture: read Picture?,
  options: Options,
) -> Plan {
  proved require area.is_ready(picture), changes.size <= capacity
  proved require groups.cycles == cycles_to_run(groups.commands.bytes(), options.costs)
  proved require groups.cycles <= options.budget
  claim area.start() <= result.end <= palette_start
  claim result.cycles == cycles_to_run(result.commands.bytes(), options.costs)
  claim result.cycles <= options.budget
  claim if result.end == area.start() {
    result.commands == groups.commands
  } else {
    fits(area.laid_over(changes, result.end, picture), options)
      and result.commands
        == bursts.encode(area.laid_over(changes, result.end, picture), options.costs)
  }

  claim if result.end < palette_start {
    area.has(u16(result.end))
      and not fits(area.laid_over(changes, result.end + 1, picture), options)
      and not fits(area.laid_over(changes, palette_start, picture), options)
  }

  claim if changes.size == 0 and cycles_for_one_cell(options.costs) <= options.budget {
    result.end > area.start()
  }

  claim never panics
  claim terminates

  var plan = Plan { ..groups, end: area.start() }
  var next = area.reach(changes), too_far = next + 1

  // More cells can cost less than a few, so the first try is with all that a frame has room for.
  while plan.end + 1 < too_far {
    // The bounds close in on each other.
    invariant area.start() <= plan.end < too_far <= area.reach(changes) + 1
    invariant if plan.end + 1 < too_far { plan.end < next < too_far }

    // The plan is only ever replaced by one that fits.
    invariant plan.cycles <= options.budget
      and plan.cycles == cycles_to_run(plan.commands.bytes(), options.costs)

    // It holds the commands for the groups, and for the redraw's cells before its end.
    invariant if plan.end == area.start() {
      plan.commands == groups.commands
    } else {
      fits(area.laid_over(changes, plan.end, picture), options)
        and plan.commands
          == bursts.encode(area.laid_over(changes, plan.end, picture), options.costs)
    }

    // The search only narrows once it's known that the whole redraw doesn't fit.
    invariant if too_far > palette_start {
      next == palette_start or plan.end == palette_start
    } else {
      not fits(area.laid_over(changes, too_far, picture), options)
        and not fits(area.laid_over(changes, palette_start, picture), options)
    }

    decreases too_far - plan.end

    commands = bursts.encode(area.laid_over(changes, next, picture), options.costs)
    cycles = commands.cycles(options.costs)
    if cycles <= options.budget {
      plan = Plan { end: next, commands, cycles }
    } else {
      too_far = next
    }

    next = (plan.end + too_far) / 2
  }

  // One more address makes a difference, so it's one of the redraw's cells.
  proof if plan.end < palette_start and not area.has(u16(plan.end)) {
    same_changes_are_equal(
      area.laid_over(changes, plan.end, picture),
      area.laid_over(changes, too_far, picture),
    )
  }

  proof if changes.size == 0 { redraw.first_cell_is_alone(area, changes, picture) }
  plan
}

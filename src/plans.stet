// Chooses what to send in a pause.

must not panic

import ./backlog { Backlog, next_boundary }
import ./bursts
import ./commands { CommandList, capacity, lone_command }
import ./console { cycles_to_run, lone_cells_are_cheapest, value_written }
import ./limits { Options, fits }
import ./line { all_fit, combined, final_value }
import ./patch { Patch, same_changes_are_equal }
import ./redraw { Redraw }
import ./video { Address, Picture, palette_start }

// A frame's commands, what they cost, and what they send.
pub data Plan {
  commands: CommandList,
  cycles: Int,
  writes_sent: Size,      // How many writes it takes from the front of the backlog.
  drawn_below: Size = 0,  // It takes each of the redraw's cells that's below this address.
}

// Groups go first. A redraw waits for every one of them, so no older write can land on top of it.
pub inline fn plan_frame(
  waiting: Backlog,
  area: Redraw,
  picture: read Picture?,
  options: Options,
) -> Plan {
  proved require all_fit(waiting.groups(), options)

  for_groups = plan_groups(waiting, options)
  if for_groups.writes_sent < waiting.size or not area.is_ready(picture) { return for_groups }
  plan_redraw(for_groups, waiting.first_changes(waiting.size), area, picture, options)
}

// Takes every group if they all fit, and otherwise groups from the front, up to a point where one
// more wouldn't fit.
pub fn plan_groups(waiting: Backlog, options: Options) -> Plan {
  spec groups = waiting.groups()

  proved require all_fit(groups, options)
  claim result.writes_sent <= waiting.size and waiting.is_boundary(result.writes_sent)
  claim result.drawn_below == 0
  claim result.cycles == cycles_to_run(result.commands.bytes(), options.costs)
  claim result.cycles <= options.budget
  claim lone_cells_are_cheapest(result.commands.bytes(), options.costs)
  claim (result.writes_sent == 0) == (waiting.size == 0)
  claim if result.writes_sent < waiting.size {
    not fits(combined(groups), options)
      and not fits(combined(groups[..waiting.groups_before(result.writes_sent) + 1]), options)
  }

  claim if result.writes_sent == 0 {
    result.commands.bytes().is_empty()
  } else {
    result.commands == bursts.encode(waiting.first_changes(result.writes_sent), options.costs)
  }

  claim every cell: Address {
    value_written(result.commands.bytes(), cell)
      == final_value(groups[..waiting.groups_before(result.writes_sent)], cell)
  }

  claim never panics
  claim terminates

  var list = CommandList.new(), cycles = 0
  var fitting: Size = 0, too_many: Size = waiting.size + 1
  var next: Size? = if waiting.size > 0 { waiting.size } else { none }

  // Groups are priced together, since they may join or supersede each other. The first always fits,
  // or it would have been refused.
  while next is some(count) {
    // The list is only ever replaced by one that fits, however the search goes.
    invariant cycles <= options.budget and cycles == cycles_to_run(list.bytes(), options.costs)

    // The bounds close in on each other.
    invariant fitting < too_many <= waiting.size + 1
    invariant if next is some(at) { fitting < at < too_many }

    // The list holds the commands for the groups before `fitting`.
    invariant waiting.is_boundary(fitting)
    invariant if fitting == 0 {
      list.bytes().is_empty()
    } else {
      list == bursts.encode(waiting.first_changes(fitting), options.costs)
    }

    invariant every cell: Address {
      value_written(list.bytes(), cell)
        == final_value(groups[..waiting.groups_before(fitting)], cell)
    }

    // The search tries everything first, and only stops when its bounds are one group apart.
    invariant if next is some(at) {
      waiting.is_boundary(at)
    } else {
      every at in fitting + 1..too_many { not waiting.is_boundary(at) }
    }

    invariant if too_many > waiting.size {
      next == waiting.size or fitting == waiting.size
    } else {
      waiting.is_boundary(too_many)
        and not fits(waiting.first_changes(too_many), options)
        and not fits(waiting.first_changes(waiting.size), options)
    }

    decreases too_many - fitting

    trial = bursts.encode(waiting.first_changes(count), options.costs)
    trial_cycles = trial.cycles(options.costs)
    if trial_cycles <= options.budget {
      (fitting, list, cycles) = (count, trial, trial_cycles)
    } else {
      too_many = count
    }

    next = waiting.boundary_between(fitting, too_many)
  }

  proof if fitting < waiting.size {
    taken = waiting.groups_before(fitting)
    next_boundary(waiting, fitting, too_many)

    // One more group wouldn't fit, and the first does, so this frame has at least that one.
    prove not fits(combined(groups[..taken + 1]), options)
    line.one_group_combined(groups[..1])
  }

  Plan { commands: list, cycles, writes_sent: fitting }
}

// Adds a redraw's cells to the plan for some groups, whose cells are `changes`. It takes them all
// if they fit, and otherwise goes from the lowest address up to a point where one more wouldn't
// fit.
fn plan_redraw(
  for_groups: Plan,
  changes: Patch,
  area: Redraw,
  picture: read Picture?,
  options: Options,
) -> Plan {
  proved require area.is_ready(picture), changes.size <= capacity
  proved require for_groups.cycles == cycles_to_run(for_groups.commands.bytes(), options.costs)
  proved require for_groups.cycles <= options.budget
  proved require lone_cells_are_cheapest(for_groups.commands.bytes(), options.costs)
  claim result.writes_sent == for_groups.writes_sent
  claim area.start() <= result.drawn_below <= palette_start
  claim result.cycles == cycles_to_run(result.commands.bytes(), options.costs)
  claim result.cycles <= options.budget
  claim lone_cells_are_cheapest(result.commands.bytes(), options.costs)
  claim if result.drawn_below == area.start() {
    result.commands == for_groups.commands
  } else {
    fits(area.laid_over(changes, result.drawn_below, picture), options)
      and result.commands
        == bursts.encode(area.laid_over(changes, result.drawn_below, picture), options.costs)
  }

  claim if result.drawn_below < palette_start {
    area.has(u16(result.drawn_below))
      and not fits(area.laid_over(changes, result.drawn_below + 1, picture), options)
      and not fits(area.laid_over(changes, palette_start, picture), options)
  }

  claim if changes.size == 0 and lone_command(options.costs).cycles <= options.budget {
    result.drawn_below > area.start()
  }

  claim never panics
  claim terminates

  var plan = Plan { ..for_groups, drawn_below: area.start() }
  var next = area.reach(changes), too_far = next + 1

  // More cells can cost less than a few, so the first try is with all that a frame has room for.
  while plan.drawn_below + 1 < too_far {
    // The bounds close in on each other.
    invariant area.start() <= plan.drawn_below < too_far <= area.reach(changes) + 1
    invariant if plan.drawn_below + 1 < too_far { plan.drawn_below < next < too_far }

    // The plan is only ever replaced by one that fits.
    invariant plan.cycles <= options.budget
      and plan.cycles == cycles_to_run(plan.commands.bytes(), options.costs)

    // It holds the commands for the groups, and for the redraw's cells that it takes.
    invariant if plan.drawn_below == area.start() {
      plan.commands == for_groups.commands
    } else {
      fits(area.laid_over(changes, plan.drawn_below, picture), options)
        and plan.commands
          == bursts.encode(area.laid_over(changes, plan.drawn_below, picture), options.costs)
    }

    // The search only narrows once it's known that the whole redraw doesn't fit.
    invariant if too_far > palette_start {
      next == palette_start or plan.drawn_below == palette_start
    } else {
      not fits(area.laid_over(changes, too_far, picture), options)
        and not fits(area.laid_over(changes, palette_start, picture), options)
    }

    decreases too_far - plan.drawn_below

    commands = bursts.encode(area.laid_over(changes, next, picture), options.costs)
    cycles = commands.cycles(options.costs)
    if cycles <= options.budget {
      plan = Plan { commands, cycles, writes_sent: for_groups.writes_sent, drawn_below: next }
    } else {
      too_far = next
    }

    next = (plan.drawn_below + too_far) / 2
  }

  // One more address makes a difference, so it's one of the redraw's cells.
  proof if plan.drawn_below < palette_start and not area.has(u16(plan.drawn_below)) {
    same_changes_are_equal(
      area.laid_over(changes, plan.drawn_below, picture),
      area.laid_over(changes, too_far, picture),
    )
  }

  proof if changes.size == 0 { redraw.first_cell_is_alone(area, changes, picture) }
  plan
}

// Follows each accepted group through the line, as groups merge and frames are sent. Only the
// claims in proved.stet use this, and none of it is built.

import ./limits { Options }
import ./line { final_value, joined, overlap, partner }
import ./patch { Patch, overlaid }
import ./redraw { Redraw }
import ./video { Address }

// A group as the game wrote it. `turn` is its index in the line, and is negative once it's sent.
// `frames_left` counts down from the wait that it was promised.
pub spec data Accepted { changes: Patch, turn: Int, frames_left: Int }

// What's left in a cell by making, in the order they were accepted, the groups up to some turn.
pub spec fn replayed(history: [Accepted], turn: Int, cell: Address) -> u8? {
  last = history.last() else return none
  if last.turn <= turn and last.changes.get(cell) is some(value) { return value }
  replayed(history[..history.size - 1], turn, cell)
}

// Whether the line holds just the history's unsent groups, each of them whole and at its turn.
pub spec fn explains(history: [Accepted], groups: [Patch]) -> Bool {
  (every accepted in history { accepted.turn < groups.size })
    and (every accepted in history {
      every cell: Address {
        if accepted.turn >= 0 and accepted.changes.get(cell) is not none {
          groups[accepted.turn].get(cell) is not none
        }
      }
    })
    and every turn, group in groups {
      every cell: Address {
        group.get(cell) is none or group.get(cell) == replayed(history, turn, cell)
      }
    }
}

// Whether two histories differ only in that some unsent groups have moved forward in line.
spec fn has_moved_up(before: [Accepted], after: [Accepted]) -> Bool {
  after.size == before.size and every i in 0..before.size {
    after[i].changes == before[i].changes
      and after[i].frames_left == before[i].frames_left
      and after[i].turn <= before[i].turn
      and (after[i].turn < 0) == (before[i].turn < 0)
  }
}

// The history after the group at `place` merges with the one at `at`, which is ahead of it.
spec fn after_merge(history: [Accepted], at: Int, place: Int) -> [Accepted] {
  history.map(accepted => Accepted {
    ..accepted,
    turn: if accepted.turn == place { at } else { accepted.turn - Int(accepted.turn > place) },
  })
}

// The history after the first few of the merges that `joined` makes.
spec fn after_merges(history: [Accepted], ahead: [Patch], group: Patch, merges: Int) -> [Accepted] {
  decreases ahead.size
  claim has_moved_up(history, result)

  if merges <= 0 { return history }
  at = ahead.find_last_where(older => overlap(older, group)) else return history
  after_merges(
    after_merge(history, at, ahead.size),
    ahead[..at],
    overlaid(ahead[at], group),
    merges - 1,
  )
}

// The history after a group is accepted, given the line before and after. The group is promised a
// frame for each group that's then in line, which is no more than the backlog (see
// `Backlog.groups`).
pub spec fn after_arrival(
  history: [Accepted],
  before: [Patch],
  after: [Patch],
  changes: Patch,
) -> [Accepted] {
  if changes.size == 0 { return history }
  last = Accepted { changes, turn: before.size, frames_left: after.size }
  after_merges(history + [last], before, changes, before.size + 1 - after.size)
}

// The history after a frame sends some groups.
pub spec fn after_frame(history: [Accepted], sent: Int) -> [Accepted] {
  history.map(accepted => Accepted {
    ..accepted,
    turn: accepted.turn - sent,
    frames_left: accepted.frames_left - 1,
  })
}

// Where in the history the waiting redraw was accepted.
pub spec data Place { index: Int }

// The history once some of a redraw's cells are sent. They're put where the redraw was accepted.
pub spec fn after_drawing(history: [Accepted], place: Place, drawn: Patch) -> [Accepted] {
  if not 0 <= place.index <= history.size { return history }
  history[..place.index]
    + [Accepted { changes: drawn, turn: -1, frames_left: 0 }]
    + history[place.index..]
}

// Whether no group from some place on writes any cell that a redraw has left.
pub spec fn is_spared_from(history: [Accepted], place: Place, area: Redraw) -> Bool {
  0 <= place.index <= history.size and every i in place.index..history.size {
    every cell: Address { history[i].changes.get(cell) is none or not area.has(cell) }
  }
}

// A replay only depends on which of the groups that write the cell are in it.
proof fn same_replay(a: [Accepted], a_turn: Int, b: [Accepted], b_turn: Int, cell: Address) {
  require a.size == b.size
  require every i in 0..a.size {
    a[i].changes == b[i].changes
      and (a[i].changes.get(cell) is none or (a[i].turn <= a_turn) == (b[i].turn <= b_turn))
  }

  decreases a.size
  claim replayed(a, a_turn, cell) == replayed(b, b_turn, cell)

  if a.size > 0 {
    same_replay(a[..a.size - 1], a_turn, b[..b.size - 1], b_turn, cell)
  }
}

proof fn merge_is_explained(
  history: [Accepted],
  groups: [Patch],
  at: Int,
  place: Int,
  merged: [Patch],
) {
  require explains(history, groups), 0 <= at < place < groups.size
  require every between in at + 1..place { not overlap(groups[between], groups[place]) }
  require merged.size == groups.size - 1 and merged[at] == overlaid(groups[at], groups[place])
  require every turn in 0..merged.size {
    turn == at or merged[turn] == groups[turn + Int(turn >= place)]
  }

  claim explains(after_merge(history, at, place), merged)

  after = after_merge(history, at, place)
  prove every turn in 0..merged.size {
    every cell: Address {
      merged[turn].get(cell) is none or merged[turn].get(cell) == replayed(after, turn, cell)
    }
  } by {
    // The turn at which the cell had this value before the merge.
    earlier = if turn == at and groups[place].get(cell) is not none {
      place
    } else {
      turn + Int(turn >= place)
    }

    same_replay(history, earlier, after, turn, cell)
  }
}

proof fn merges_are_explained(
  history: [Accepted],
  ahead: [Patch],
  group: Patch,
  behind: [Patch],
  options: Options,
) {
  spec after = joined(ahead, group, options)

  require explains(history, ahead + [group] + behind)
  decreases ahead.size

  claim after.size <= ahead.size + 1
  claim explains(after_merges(history, ahead, group, ahead.size + 1 - after.size), after + behind)

  if partner(ahead, group, options) is some(at) {
    merged = overlaid(ahead[at], group)
    rest = ahead[at + 1..] + behind
    merge_is_explained(
      history,
      ahead + [group] + behind,
      at,
      ahead.size,
      ahead[..at] + [merged] + rest,
    )
    merges_are_explained(after_merge(history, at, ahead.size), ahead[..at], merged, rest, options)
  }
}

// Accepting a group makes no group late, and changes nothing that was sent.
pub proof fn arrival_is_explained(
  history: [Accepted],
  before: [Patch],
  changes: Patch,
  options: Options,
) {
  spec after = if changes.size == 0 { before } else { joined(before, changes, options) }
  spec updated = after_arrival(history, before, after, changes)

  require explains(history, before),
    every group in history { group.turn < max(group.frames_left, 0) }

  claim explains(updated, after)
  claim every group in updated { group.turn < max(group.frames_left, 0) }
  claim every cell: Address { replayed(updated, -1, cell) == replayed(history, -1, cell) }

  if changes.size > 0 {
    longer = history + [Accepted { changes, turn: before.size, frames_left: after.size }]
    prove longer[..history.size] == history
    merges_are_explained(longer, before, changes, [], options)
    prove every cell: Address { replayed(updated, -1, cell) == replayed(history, -1, cell) } by {
      same_replay(longer, -1, updated, -1, cell)
    }
  }
}

// Sending the front of the line leaves what replaying the groups with those turns would.
proof fn front_is_replayed(history: [Accepted], groups: [Patch], sent: Int, cell: Address) {
  require explains(history, groups), 0 <= sent <= groups.size
  decreases sent
  claim replayed(history, sent - 1, cell)
    == (final_value(groups[..sent], cell) else replayed(history, -1, cell))

  if sent > 0 and groups[sent - 1].get(cell) is none {
    front_is_replayed(history, groups, sent - 1, cell)
    same_replay(history, sent - 1, history, sent - 2, cell)
  }
}

pub proof fn frame_is_explained(history: [Accepted], groups: [Patch], sent: Int) {
  spec after = after_frame(history, sent)

  require explains(history, groups), 0 <= sent <= groups.size

  claim explains(after, groups[sent..])
  claim every cell: Address {
    replayed(after, -1, cell)
      == (final_value(groups[..sent], cell) else replayed(history, -1, cell))
  } by {
    front_is_replayed(history, groups, sent, cell)
    same_replay(history, sent - 1, after, -1, cell)
  }

  prove every turn in 0..groups.size - sent {
    every cell: Address {
      replayed(after, turn, cell) == replayed(history, turn + sent, cell)
    }
  } by {
    same_replay(history, turn + sent, after, turn, cell)
  }
}

// A redraw's cell can be sent after newer groups, since none of them writes it.
proof fn drawing_is_replayed(
  history: [Accepted],
  place: Place,
  drawn: Patch,
  turn: Int,
  cell: Address,
) {
  require 0 <= place.index <= history.size, turn >= -1
  require drawn.get(cell) is none
    or every i in place.index..history.size { history[i].changes.get(cell) is none }
  decreases history.size
  claim replayed(after_drawing(history, place, drawn), turn, cell)
    == (drawn.get(cell) else replayed(history, turn, cell))

  if place.index < history.size {
    drawing_is_replayed(history[..history.size - 1], place, drawn, turn, cell)
  }
}

// A redraw's cells are only sent when the line is empty, and so don't disturb it.
pub proof fn drawing_is_explained(
  history: [Accepted],
  groups: [Patch],
  place: Place,
  area: Redraw,
  drawn: Patch,
) {
  spec after = after_drawing(history, place, drawn)

  require explains(history, groups), is_spared_from(history, place, area)
  require every cell: Address {
    drawn.get(cell) is none or (area.has(cell) and groups.is_empty())
  }

  claim explains(after, groups)
  claim every cell: Address {
    replayed(after, -1, cell) == (drawn.get(cell) else replayed(history, -1, cell))
  } by {
    drawing_is_replayed(history, place, drawn, -1, cell)
  }

  // If any group is in line then nothing was drawn, so each turn replays as it did.
  prove every turn in 0..groups.size {
    every cell: Address { replayed(after, turn, cell) == replayed(history, turn, cell) }
  } by {
    drawing_is_replayed(history, place, drawn, turn, cell)
  }
}

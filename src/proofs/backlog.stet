// How a backlog's entries stand for a line of groups.

part of backlog

// The value that the last entry for a cell has.
spec fn last_in(entries: [Entry], cell: Address) -> u8? {
  claim (result is none) == every entry in entries { entry.address != cell }

  last = entries.last() else return none
  if last.address == cell { last.value } else { last_in(entries[..entries.size - 1], cell) }
}

spec fn patch_of(entries: [Entry]) -> Patch {
  opaque

  claim every cell: Address { result.get(cell) == last_in(entries, cell) }
  claim min(1, entries.size) <= result.size <= entries.size

  last = entries.last() else return Patch.new()
  var changes = patch_of(entries[..entries.size - 1])
  changes.put(last.write())
  changes
}

spec fn groups_in(entries: [Entry]) -> [Patch] {
  opaque

  decreases entries.size
  claim min(1, entries.size) <= result.size <= entries.size and cell_count(result) <= entries.size
  claim every cell: Address { final_value(result, cell) == last_in(entries, cell) } by {
    start = entries.find_last_where(entry => entry.starts_group) else 0
    last_in_parts(entries, start)
  }

  if entries.is_empty() { return [] }
  start = entries.find_last_where(entry => entry.starts_group) else 0
  groups_in(entries[..start]) + [patch_of(entries[start..])]
}

// Whether the entries are whole groups, none of which has a cell twice.
spec fn is_tidy(entries: [Entry]) -> Bool {
  (entries.is_empty() or entries[0].starts_group) and cell_count(groups_in(entries)) == entries.size
}

spec fn is_between_groups(entries: [Entry], at: Int) -> Bool {
  0 <= at <= entries.size and (at == 0 or at == entries.size or entries[at].starts_group)
}

proof fn last_in_parts(entries: [Entry], at: Int) {
  require 0 <= at <= entries.size
  decreases entries.size
  claim every cell: Address {
    last_in(entries, cell) == (last_in(entries[at..], cell) else last_in(entries[..at], cell))
  }

  if at < entries.size { last_in_parts(entries[..entries.size - 1], at) }
}

proof fn groups_join(front: [Entry], back: [Entry]) {
  require back.is_empty() or back[0].starts_group
  decreases back.size
  claim groups_in(front + back) == groups_in(front) + groups_in(back)

  if not back.is_empty() {
    start = back.find_last_where(entry => entry.starts_group) else 0
    groups_join(front, back[..start])
  }
}

proof fn tidy_lists_join(front: [Entry], back: [Entry]) {
  require is_tidy(front), is_tidy(back)
  claim is_tidy(front + back) and groups_in(front + back) == groups_in(front) + groups_in(back)

  groups_join(front, back)
}

proof fn splits_at(entries: [Entry], at: Int) {
  require is_tidy(entries), is_between_groups(entries, at)
  claim is_tidy(entries[..at]) and is_tidy(entries[at..])
  claim groups_in(entries) == groups_in(entries[..at]) + groups_in(entries[at..])

  groups_join(entries[..at], entries[at..])
}

proof fn group_goes_between(front: [Entry], group: [Entry], back: [Entry]) {
  require is_tidy(front), is_tidy(back), patch_of(group).size == group.size and group.size > 0
  require every i, entry in group { entry.starts_group == (i == 0) }
  claim is_tidy(front + group + back)
  claim groups_in(front + group + back) == groups_in(front) + [patch_of(group)] + groups_in(back)

  tidy_lists_join(front, group)
}

proof fn none_overlap(entries: [Entry], group: Patch) {
  require every entry in entries { group.get(entry.address) is none }
  claim every older in groups_in(entries) { not overlap(older, group) }
}

// Whether `start..end` is the last group before `place` that shares a cell with the new one.
spec fn is_nearest_overlap(
  entries: [Entry],
  start: Int,
  end: Int,
  place: Int,
  group: Patch,
) -> Bool {
  0 <= start < end <= place <= entries.size
    and groups_in(entries[..place])
      == groups_in(entries[..start])
        + [patch_of(entries[start..end])]
        + groups_in(entries[end..place])
    and groups_in(entries[..place]).find_last_where(older => overlap(older, group))
      == groups_in(entries[..start]).size
}

proof fn nearest_overlap(
  entries: [Entry],
  start: Int,
  shared: Int,
  end: Int,
  place: Int,
  group: Patch,
) {
  require is_tidy(entries), 0 <= start <= shared < end <= place
  require is_between_groups(entries, start),
    is_between_groups(entries, end),
    is_between_groups(entries, place)
  require every i in start + 1..end { not entries[i].starts_group }
  require group.get(entries[shared].address) is not none
  require every i in shared + 1..place { group.get(entries[i].address) is none }
  claim is_nearest_overlap(entries, start, end, place, group)

  splits_at(entries, place)
  splits_at(entries[..place], end)
  none_overlap(entries[end..place], group)
  prove patch_of(entries[start..end]).get(entries[shared].address) is not none
  prove overlap(groups_in(entries[..place])[groups_in(entries[..start]).size], group)
}

// One pass of the loop in `add` is one step of `joined`.
proof fn absorbs(
  entries: [Entry],
  start: Int,
  end: Int,
  place: Int,
  group: Patch,
  options: Options,
) {
  spec merged = overlaid(patch_of(entries[start..end]), group)

  require is_nearest_overlap(entries, start, end, place, group), fits(merged, options)
  require is_tidy(entries), is_between_groups(entries, end), is_between_groups(entries, place)

  claim joined(groups_in(entries[..place]), group, options) + groups_in(entries[place..])
    == joined(groups_in(entries[..start]), merged, options) + groups_in(entries[end..])

  ahead = groups_in(entries[..place])
  at = groups_in(entries[..start]).size
  prove partner(ahead, group, options) == at
  prove ahead[..at] == groups_in(entries[..start])
    and ahead[at + 1..] == groups_in(entries[end..place])
  splits_at(entries, end)
  splits_at(entries[end..], place - end)
}

spec fn single_entry(write: Write) -> Entry {
  Entry { address: write.address, value: write.value, starts_group: true }
}

spec fn is_just(group: Patch, write: Write) -> Bool {
  every cell: Address {
    group.get(cell) == if cell == write.address { write.value } else { none }
  }
}

proof fn single_write_goes_last(entries: [Entry], write: Write, single: Patch) {
  require is_tidy(entries),
    is_just(single, write),
    every entry in entries { entry.address != write.address }
  claim is_tidy(entries + [single_entry(write)])
  claim every options: Options {
    groups_in(entries + [single_entry(write)]) == joined(groups_in(entries), single, options)
  }

  same_changes_are_equal(patch_of([single_entry(write)]), single)
  none_overlap(entries, single)
}

proof fn single_write_replaces(entries: [Entry], at: Int, write: Write, single: Patch) {
  spec after = entries[..at] + [single_entry(write)] + entries[at + 1..]

  require is_tidy(entries), is_just(single, write)
  require is_between_groups(entries, at), is_between_groups(entries, at + 1)
  require every i, entry in entries { (entry.address == write.address) == (i == at) }

  claim is_tidy(after)
  claim every options: Options {
    if fits(single, options) {
      groups_in(after) == joined(groups_in(entries), single, options)
    }
  }

  same_changes_are_equal(patch_of([single_entry(write)]), single)
  same_changes_are_equal(overlaid(patch_of(entries[at..at + 1]), single), single)
  splits_at(entries, at)
  splits_at(entries, at + 1)
  group_goes_between(entries[..at], [single_entry(write)], entries[at + 1..])
  nearest_overlap(entries, at, at, at + 1, entries.size, single)
  none_overlap(entries[..at], single)
  prove every options: Options {
    if fits(single, options) {
      groups_in(after) == joined(groups_in(entries), single, options)
    }
  } by {
    absorbs(entries, at, at + 1, entries.size, single, options)
    prove joined(groups_in(entries[..at]), single, options) == groups_in(entries[..at]) + [single]
  }
}

// Two boundaries with none between them are one group apart.
pub proof fn next_boundary(backlog: Backlog, low: Size, high: Size) {
  require low < high <= backlog.size, backlog.is_boundary(low), backlog.is_boundary(high)
  require every at in low + 1..high { not backlog.is_boundary(at) }
  claim backlog.groups_before(high) == backlog.groups_before(low) + 1
  claim backlog.groups_before(high) <= backlog.groups().size
}

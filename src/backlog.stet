// The groups of writes that are waiting, in the order that they'll be sent.

must not panic

part proofs/backlog

import ./bitmap { Walk, holds }
import ./commands { Costs, capacity }
import ./limits { Options, cycles_alone, fits, why_too_large }
import ./line {
  all_fit, cell_count, combined, final_value, final_value_of_both, joined, overlap, partner,
}
import ./patch { Patch, overlaid, same_changes_are_equal }
import ./video { Address, Write }

// A group is a stretch of entries with different addresses. An entry takes four bytes, and would
// take six if it held a Write.
data Entry { address: Address = 0, value: u8 = 0, starts_group: Bool = false }

fn Entry.write(self) -> Write { Write { address: @address, value: @value } }

pub type Backlog { entries: [Entry; capacity], pub readonly size: Size } where size <= capacity
  claim is_tidy(@entries[..@size])

// The groups that are waiting.
pub spec fn Backlog.groups(self) -> [Patch] {
  claim cell_count(result) == @size and result.size <= @size and result.is_empty() == (@size == 0)

  groups_in(@entries[..@size])
}

// How many groups come before a boundary.
pub spec fn Backlog.groups_before(self, at: Int) -> Int {
  require 0 <= at <= @size, @is_boundary(at)
  claim min(at, 1) <= result <= at and result <= @groups().size by {
    splits_at(@entries[..@size], at)
  }

  claim (result == @groups().size) == (at == @size) by { splits_at(@entries[..@size], at) }

  groups_in(@entries[..at]).size
}

pub fn Backlog.new() -> Backlog {
  claim result.size == 0

  Backlog { entries: [Entry {}; capacity], size: 0 }
}

// Whether a position is between groups, or at either end.
pub fn Backlog.is_boundary(self, at: Size) -> Bool {
  require at <= @size

  at == 0 or at == @size or @entries[at].starts_group
}

// A boundary strictly between two positions and near their middle, if there's any between them.
pub fn Backlog.boundary_between(self, low: Size, high: Size) -> Size? {
  require low < high <= @size + 1
  claim if result is some(at) { low < at < high }
  claim if result is some(at) { @is_boundary(at) }
  claim if result is none {
    every at in low + 1..high { not @is_boundary(at) }
  }

  middle = (low + high) / 2 + 1
  for at in reverse low + 1..middle {
    if @is_boundary(at) { return at }
  }

  for at in middle..high {
    if @is_boundary(at) { return at }
  }

  none
}

// What the first `count` entries would change.
pub fn Backlog.first_changes(self, count: Size) -> Patch {
  require count <= @size
  claim result.size <= count
  claim if @is_boundary(count) { result == combined(@groups()[..@groups_before(count)]) }

  var changes = Patch.new()
  for done, entry in @entries[..count] {
    invariant every cell: Address { changes.get(cell) == last_in(@entries[..done], cell) }

    changes.put(entry.write())
  }

  proof {
    same_changes_are_equal(changes, combined(groups_in(@entries[..count])))
    if @is_boundary(count) { splits_at(@entries[..@size], count) }
  }

  changes
}

// The most that any one group costs alone, or 0 if none is waiting.
pub fn Backlog.costliest_group(self, costs: Costs) -> Int {
  claim result >= 0
  claim every options: Options {
    if options.costs == costs { all_fit(@groups(), options) == (result <= options.budget) }
  }

  var most = 0, start: Size = 0
  while start < @size {
    // A budget is enough for the groups so far just if it's at least `most`.
    invariant every options: Options {
      if options.costs == costs {
        all_fit(groups_in(@entries[..start]), options) == (most <= options.budget)
      }
    }

    decreases @size - start

    (_, end) = @group_around(start)
    group = with_older(Patch.new(), @entries[start..end])
    proof same_changes_are_equal(group, patch_of(@entries[start..end]))
    prove groups_in(@entries[..end]) == groups_in(@entries[..start]) + [group]
    most = max(most, cycles_alone(group, costs))
    start = end
  }

  most
}

// Adds a group that fits in a pause. Returns false, and changes nothing, if there's no room.
//
// A superseded write can't simply be dropped, since the rest of its group would be shown without
// it. So the new group moves toward the front, and absorbs each group that it shares a cell with,
// until one would make it too large. It takes the place of the last that it absorbed. If it stayed
// at the back, a cell that's rewritten in every frame might never be sent.
pub fn Backlog.add(edit self, arriving: Patch, options: Options) -> Bool {
  spec wanted = joined((old self).groups(), arriving, options)

  proved require arriving.size > 0, fits(arriving, options)
  claim result == (cell_count(wanted) <= capacity)
  claim if result { @groups() == wanted } else { identical(self, old self) }
  claim if old @size + arriving.size <= capacity { result }

  var group = arriving, others = self, place = @size
  while others.entries[..place].find_last_where(entry => group.has(entry.address)) is some(shared) {
    invariant place <= others.size and others.is_boundary(place)
    invariant group.size > 0 and fits(group, options)

    // Merging never takes more room than the two groups did apart.
    invariant others.size + group.size <= @size + arriving.size

    // Each pass is one step of `joined`, and the groups from `place` on are done with.
    invariant wanted
      == joined(groups_in(others.entries[..place]), group, options)
        + groups_in(others.entries[place..others.size])
    decreases place

    (start, end) = others.group_around(shared)
    older = others.entries[start..end]
    spec newer = group
    proof nearest_overlap(others.entries[..others.size], start, shared, end, place, group)
    if not older.all(entry => group.has(entry.address)) {
      merged = with_older(group, older)
      if why_too_large(merged, options) is not none { break }
      group = merged
    } else {
      proof same_changes_are_equal(group, overlaid(patch_of(older), group))
    }

    spec before = others.entries[..others.size]
    proof absorbs(before, start, end, place, newer, options)
    others.remove(start, end)
    place = start
  }

  proof if others.entries[..place].all(entry => not group.has(entry.address)) {
    none_overlap(others.entries[..place], group)
  }

  prove partner(groups_in(others.entries[..place]), group, options) is none
  proof splits_at(others.entries[..others.size], place)
  prove wanted
    == groups_in(others.entries[..place]) + [group] + groups_in(others.entries[place..others.size])
  prove cell_count(wanted) == others.size + group.size
  if others.size + group.size > capacity { return false }
  others.insert(place, group)
  self = others
  true
}

// A group, with those cells of an older one that it doesn't supersede.
fn with_older(group: Patch, older: [Entry]) -> Patch {
  claim result == overlaid(patch_of(older), group)
  claim group.size <= result.size <= group.size + older.size

  var merged = group
  for done, entry in older {
    invariant group.size <= merged.size <= group.size + done
    invariant every cell: Address {
      merged.get(cell) == (group.get(cell) else last_in(older[..done], cell))
    }

    if not group.has(entry.address) { merged.put(entry.write()) }
  }

  proof same_changes_are_equal(merged, overlaid(patch_of(older), group))
  merged
}

// A shortcut for `add` with one write, which needs no patch. Returns false, and changes nothing, if
// the write's cell is in a larger group or there's no room.
pub fn Backlog.add_single(edit self, write: Write) -> Bool {
  spec single = Patch.of([write])

  claim result or identical(self, old self)
  claim every options: Options {
    if result and fits(single, options) {
      @groups() == joined((old self).groups(), single, options)
    }
  }

  spec before = @entries[..@size]
  if @entries[..@size].find_last_where(entry => entry.address == write.address) is some(at) {
    if not @is_boundary(at) or not @is_boundary(at + 1) { return false }
    if @entries[..at].any(entry => entry.address == write.address) { return false }
    @entries[at].value = write.value
    proof single_write_replaces(before, at, write, single)
  } else {
    if @size == capacity { return false }
    @entries[@size] = Entry { address: write.address, value: write.value, starts_group: true }
    @size += 1
    proof single_write_goes_last(before, write, single)
  }

  true
}

// Where the group that an entry is in starts and ends.
fn Backlog.group_around(self, at: Size) -> (Size, Size) {
  require at < @size
  claim result.0 <= at < result.1 <= @size and @is_boundary(result.0) and @is_boundary(result.1)
  claim every inside in result.0 + 1..result.1 { not @entries[inside].starts_group }

  var start = at, end = at + 1
  while not @is_boundary(start) { start -= 1 }

  while not @is_boundary(end) {
    decreases @size - end

    end += 1
  }

  (start, end)
}

// Removes the groups before a boundary.
pub fn Backlog.remove_front(edit self, end: Size) {
  require end <= @size
  proved require @is_boundary(end)
  claim @size == old @size - end
  claim @groups() == (old self).groups()[(old self).groups_before(end)..]

  proof splits_at(@entries[..@size], end)
  @remove(0, end)
}

// The same as a value, for claims that compare two queues.
pub spec fn Backlog.without_front(self, end: Size) -> Backlog {
  require end <= @size, @is_boundary(end)

  var rest = self
  rest.remove_front(end)
  rest
}

fn Backlog.remove(edit self, start: Size, end: Size) {
  spec before = (old self).entries[..old @size]

  require start <= end <= @size
  proved require @is_boundary(start), @is_boundary(end)
  claim @entries[..@size] == before[..start] + before[end..]

  proof {
    splits_at(before, start)
    splits_at(before, end)
    tidy_lists_join(before[..start], before[end..])
  }

  @entries.copy_items(end, start, @size - end)
  @size -= end - start
}

fn Backlog.insert(edit self, start: Size, group: Patch) {
  spec before = (old self).entries[..old @size]

  require start <= @size, 1 <= group.size <= capacity - @size
  proved require @is_boundary(start)
  claim @groups() == groups_in(before[..start]) + [group] + groups_in(before[start..])

  @entries.copy_items(start, start + group.size, @size - start)
  @size += group.size

  var at = start, walk = Walk.new(group.by_row)
  while walk.next() is some(cell) {
    invariant walk.cells == group.by_row and start <= at and at + walk.left() == start + group.size
    invariant @entries[..start] == before[..start]
      and @entries[start + group.size..@size] == before[start..]
    invariant every i in start..at { @entries[i].starts_group == (i == start) }
    invariant every other: Address {
      last_in(@entries[start..at], other) == if other >= walk.end { group.get(other) } else { none }
    }

    decreases walk.left()

    @entries[at] = Entry {
      address: u16(cell),
      value: group.values[cell],
      starts_group: at == start,
    }

    at += 1
  }

  spec added = @entries[start..at]
  prove @entries[..@size] == before[..start] + added + before[start..]
  proof {
    same_changes_are_equal(patch_of(added), group)
    splits_at(before, start)
    group_goes_between(before[..start], added, before[start..])
  }
}

// The groups of writes that are waiting, in the order that they'll be sent.

import ./bitmap { Walk }
import ./commands { capacity }
import ./limits { Options, why_too_large }
import ./patch { Patch }
import ./video { Address, Write }

// A group is a stretch of entries with different addresses. An entry takes four bytes, and would
// take six if it held a Write.
data Entry { address: Address = 0, value: u8 = 0, starts_group: Bool = false }

fn Entry.write(self) -> Write { Write { address: @address, value: @value } }

pub type Backlog { entries: [Entry; capacity], pub readonly size: Size } where size <= capacity

pub fn Backlog.new() -> Backlog { Backlog { entries: [Entry {}; capacity], size: 0 } }

// Whether a position is between groups, or at either end.
pub fn Backlog.is_boundary(self, at: Size) -> Bool {
  at == 0 or at == @size or @entries[at].starts_group
}

// A boundary strictly between two positions and near their middle, if there's any between them.
pub fn Backlog.boundary_between(self, low: Size, high: Size) -> Size? {
  claim if result is some(at) { low < at < high and @is_boundary(at) }

  middle = (low + high) / 2 + 1
  for at in reverse low + 1..middle {
    if @is_boundary(at) { return at }
  }

  for at in middle..high {
    if @is_boundary(at) { return at }
  }

  none
}

// What the first `count` entries would change.
pub fn Backlog.first_changes(self, count: Size) -> Patch {
  var changes = Patch.new()
  for entry in @entries[..count] { changes.put(entry.write()) }
  changes
}

// Adds a group that fits in a pause. Returns false, and changes nothing, if there's no room.
//
// A superseded write can't simply be dropped, since the rest of its group would be shown without
// it. So the new group moves toward the front, and absorbs each group that it shares a cell with,
// until one would make it too large. It takes the place of the last that it absorbed. If it stayed
// at the back, a cell that's rewritten in every frame might never be sent.
pub fn Backlog.add(edit self, take group: Patch, options: Options) -> Bool {
  claim result or identical(self, old self)
  claim if old @size == 0 and (old group).size <= capacity { result }

  var others = self, place = @size
  while others.entries[..place].find_last_where(entry => group.has(entry.address)) is some(shared) {
    invariant if @size == 0 {
      place == 0 and others.size == 0 and group.size == (old group).size
    }

    (start, end) = others.group_around(shared)
    older = others.entries[start..end]
    if not older.all(entry => group.has(entry.address)) {
      var merged = group
      for entry in older {
        if not group.has(entry.address) { merged.put(entry.write()) }
      }

      if why_too_large(merged, options) is not none { break }
      group = merged
    }

    others.remove(start, end)
    place = start
  }

  if others.size + group.size > capacity { return false }
  others.insert(place, group)
  self = others
  true
}

// A shortcut for `add` with one write, which needs no patch. Returns false, and changes nothing, if
// the write's cell is in a larger group or there's no room.
pub fn Backlog.add_lone(edit self, write: Write) -> Bool {
  if @entries[..@size].find_last_where(entry => entry.address == write.address) is some(at) {
    if not @is_boundary(at) or not @is_boundary(at + 1) { return false }
    if @entries[..at].any(entry => entry.address == write.address) { return false }
    @entries[at].value = write.value
  } else {
    if @size == capacity { return false }
    @entries[@size] = Entry { address: write.address, value: write.value, starts_group: true }
    @size += 1
  }

  true
}

// Where the group that an entry is in starts and ends.
fn Backlog.group_around(self, at: Size) -> (Size, Size) {
  var start = at, end = at + 1
  while not @is_boundary(start) { start -= 1 }
  while not @is_boundary(end) { end += 1 }
  (start, end)
}

pub fn Backlog.remove(edit self, start: Size, end: Size) {
  @entries.copy_items(end, start, @size - end)
  @size -= end - start
}

fn Backlog.insert(edit self, start: Size, group: Patch) {
  @entries.copy_items(start, start + group.size, @size - start)
  @size += group.size

  var at = start, cells = Walk.new(group.by_row)
  while cells.next() is some(cell) {
    @entries[at] = Entry {
      address: u16(cell),
      value: group.values[cell],
      starts_group: at == start,
    }

    at += 1
  }
}

// Whether this is an earlier backlog without some whole groups from its front.
pub spec fn Backlog.is_rest_of(self, earlier: Backlog) -> Bool {
  sent = earlier.size - @size
  sent >= 0
    and @entries[..@size] == earlier.entries[sent..earlier.size]
    and (sent == 0 or @size == 0 or @entries[0].starts_group)
}

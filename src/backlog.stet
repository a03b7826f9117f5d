// The groups of writes that are waiting, in the order that they'll be sent.

import ./commands { capacity }
import ./patch { Patch }
import ./video { Address, Write }

// A group is a stretch of entries with different addresses. An entry takes four bytes, and would
// take six if it held a Write.
data Entry { address: Address = 0, value: u8 = 0, starts_group: Bool = false }

pub type Backlog { entries: [Entry; capacity], pub readonly size: Size } where size <= capacity

pub fn Backlog.new() -> Backlog { Backlog { entries: [Entry {}; capacity], size: 0 } }

// Whether a position is between groups, or at either end.
pub fn Backlog.is_boundary(self, at: Size) -> Bool {
  at == 0 or at == @size or @entries[at].starts_group
}

// A boundary strictly between two positions and near their middle, if there's any between them.
pub fn Backlog.boundary_between(self, low: Size, high: Size) -> Size? {
  middle = (low + high) / 2 + 1
  for at in reverse low + 1..middle {
    if @is_boundary(at) { return at }
  }

  for at in middle..high {
    if @is_boundary(at) { return at }
  }

  none
}

// What the entries in start..end would change.
pub fn Backlog.patch(self, start: Size, end: Size) -> Patch {
  var changes = Patch.of([])
  for entry in @entries[start..end] {
    changes.put(Write { address: entry.address, value: entry.value })
  }

  changes
}

pub fn Backlog.remove_first(edit self, count: Size) {
  @entries.copy_items(count, 0, @size - count)
  @size -= count
}

// Adds a group at the back. Returns false, and changes nothing, if there's no room.
pub fn Backlog.push(edit self, group: Patch) -> Bool {
  if @size + group.size > capacity { return false }

  start = @size
  group.each(write => {
    @entries[@size] = Entry {
      address: write.address,
      value: write.value,
      starts_group: @size == start,
    }

    @size += 1
  })

  true
}

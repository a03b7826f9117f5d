// The queue as its claims see it: a line of groups, each of which is a patch. None of this is
// built.

import ./bitmap { bitmap_size, holds }
import ./limits { Options, fits }
import ./patch { Patch, overlaid, same_changes_are_equal }
import ./video { Address }

// What sending the groups in order would leave in a cell, or none if they don't write it.
pub spec fn final_value(groups: [Patch], cell: Address) -> u8? {
  claim (result is none) == every group in groups { group.get(cell) is none }

  last = groups.last() else return none
  last.get(cell) else final_value(groups[..groups.size - 1], cell)
}

// One patch with the same effect as sending the groups in order.
pub spec fn combined(groups: [Patch]) -> Patch {
  claim every cell: Address { result.get(cell) == final_value(groups, cell) }

  last = groups.last() else return Patch.new()
  overlaid(combined(groups[..groups.size - 1]), last)
}

pub spec fn cell_count(groups: [Patch]) -> Int { groups.sum(group => group.size) }

pub spec fn overlap(a: Patch, b: Patch) -> Bool {
  any cell: Address { a.get(cell) is not none and b.get(cell) is not none }
}

// The nearest group ahead that shares a cell with this one, if the two fit in a pause together.
pub spec fn partner(ahead: [Patch], group: Patch, options: Options) -> Int? {
  claim if result is some(at) {
    0 <= at < ahead.size and fits(overlaid(ahead[at], group), options)
  }

  claim if result is some(at) {
    every between in at + 1..ahead.size { not overlap(ahead[between], group) }
  }

  at = try ahead.find_last_where(older => overlap(older, group))
  if fits(overlaid(ahead[at], group), options) { at } else { none }
}

// The line after a group joins it at the back. The group merges with its partner and takes that
// one's place, for as long as it has a partner.
pub spec fn joined(ahead: [Patch], group: Patch, options: Options) -> [Patch] {
  decreases ahead.size

  at = partner(ahead, group, options) else return ahead + [group]
  joined(ahead[..at], overlaid(ahead[at], group), options) + ahead[at + 1..]
}

pub proof fn final_value_of_both(front: [Patch], back: [Patch]) {
  decreases back.size
  claim every cell: Address {
    final_value(front + back, cell) == (final_value(back, cell) else final_value(front, cell))
  }

  if back.size > 0 { final_value_of_both(front, back[..back.size - 1]) }
}

// Wherever a group ends up, the memory ends up as if it had been sent last.
pub proof fn joining_keeps_order(ahead: [Patch], group: Patch, options: Options) {
  decreases ahead.size
  claim every cell: Address {
    final_value(joined(ahead, group, options), cell)
      == (group.get(cell) else final_value(ahead, cell))
  }

  if partner(ahead, group, options) is some(at) {
    merged = overlaid(ahead[at], group)
    joining_keeps_order(ahead[..at], merged, options)
    final_value_of_both(joined(ahead[..at], merged, options), ahead[at + 1..])
    final_value_of_both(ahead[..at + 1], ahead[at + 1..])
  }
}

pub spec fn all_fit(groups: [Patch], options: Options) -> Bool {
  every group in groups { fits(group, options) }
}

// Merging never makes a group too large to send.
pub proof fn joining_keeps_fit(ahead: [Patch], group: Patch, options: Options) {
  require all_fit(ahead, options), fits(group, options)
  decreases ahead.size
  claim all_fit(joined(ahead, group, options), options)

  if partner(ahead, group, options) is some(at) {
    joining_keeps_fit(ahead[..at], overlaid(ahead[at], group), options)
  }
}

pub proof fn one_group_combined(groups: [Patch]) {
  require groups.size == 1
  claim combined(groups) == groups[0]

  same_changes_are_equal(combined(groups), groups[0])
}

// Remembers the times that the backlog rose, each until the backlog is back down to where that rise
// started. No two can have started at the same level, so a bit for each level holds them all.

import ./commands { capacity }

pub type Level = u8 where it <= capacity

const bits_size = (capacity + 7) / 8

type Bits = [u8; bits_size]

// Only the bits below the present level mean anything.
pub type Rises { starts: Bits = [0; bits_size], pub readonly level: Level = 0 }

// The levels that the rises started from, oldest first.
pub spec fn Rises.list(self) -> [Int] { listed(@starts, @level) }

spec fn listed(bits: Bits, end: Int) -> [Int] {
  require end <= capacity
  decreases end
  claim every start in result { 0 <= start < end }

  if end <= 0 { return [] }
  listed(bits, end - 1) + if has(bits, end - 1) { [end - 1] } else { [] }
}

fn has(bits: Bits, level: Int) -> Bool {
  require 0 <= level < capacity

  ((bits[level / 8] >> (level % 8)) & 1) == 1
}

fn set(edit bits: Bits, level: Int, is_start: Bool) {
  require 0 <= level < capacity
  claim every other in 0..capacity {
    has(bits, other) == if other == level { is_start } else { has(old bits, other) }
  }

  bit = u8(1) << (level % 8)
  if is_start { bits[level / 8] |= bit } else { bits[level / 8] &= ~bit }
}

pub fn Rises.new() -> Rises { Rises {} }

// Follows the backlog to a new level. Going up starts a rise, and going down ends those it undoes.
pub fn Rises.move_to(edit self, level: Level) {
  claim @level == level
  claim @list() == ((old self).list() + [old @level]).filter(start => start < level)

  for passed in Int(@level)..level {
    invariant listed(@starts, passed)
      == (old self).list() + if passed > @level { [@level] } else { [] }

    set(edit @starts, passed, passed == @level)
  }

  proof if level <= @level { lower_part(@starts, level, @level) }
  @level = level
}

pub fn Rises.count(self) -> Int {
  claim result == @list().size

  var count = 0
  for level in 0..Int(@level) { count += Int(has(@starts, level)) }

  count
}

proof fn lower_part(bits: Bits, level: Int, end: Int) {
  require 0 <= level <= end <= capacity
  decreases end
  claim listed(bits, level) == listed(bits, end).filter(start => start < level)

  if level < end { lower_part(bits, level, end - 1) }
}

// Watches the backlog after each frame, and says when it keeps growing. That's one of the reasons
// to warn, which are in warning.stet.

import ./rises { Level, Rises }

pub type Patience = u8 where it >= 1

// Growth is counted in three ways. Rises catch a game that keeps losing ground, however slowly or
// unevenly, new peaks catch swings that keep getting larger, and full frames catch a queue that has
// no room to grow. The last two aren't counted past the patience.
pub type Trend {
  pub readonly rises: Rises = Rises.new(),
  peak: u8 = 0,
  new_peaks: u8 = 0,
  pub readonly full_frames: u8 = 0,
  pub readonly has_overflowed: Bool = false,
  pub readonly is_warning: Bool = false,
}
  claim @peak / 2 <= @rises.level <= @peak

pub fn Trend.new() -> Trend { Trend {} }

// The writes that the last frame carried over, or 0 before the first.
pub fn Trend.last_backlog(self) -> Level { @rises.level }

// How far the growth has been counted, by whichever way is ahead.
pub spec fn Trend.growth(self) -> Int { max(@rises.list().size, max(@new_peaks, @full_frames)) }

// What any frame does to the trend, however peaks are tracked.
pub spec fn Trend.follows(self, before: Trend, backlog: Int, patience: Patience) -> Bool {
  has_grown = backlog > before.rises.level
  @rises.level == backlog
    and @rises.list()
      == (before.rises.list() + [before.rises.level]).filter(start => start < backlog)
    and (if has_grown { @rises.list().size == before.rises.list().size + 1 })
    and not @has_overflowed
    and (if backlog > 0 {
      @full_frames >= min(before.full_frames + Int(before.has_overflowed), patience)
    })
    and (if has_grown and @rises.list().size >= patience { @is_warning })
    and (if before.has_overflowed and @full_frames >= patience { @is_warning })
    and @growth() <= before.growth() + Int(has_grown or before.has_overflowed)
    and (if @is_warning { before.is_warning or @growth() >= patience })
    and (if backlog == 0 { @growth() == 0 and not @is_warning })
}

// Whether this is an earlier trend, after a call that may have found the queue full.
pub spec fn Trend.has_noted(self, before: Trend, is_full: Bool) -> Bool {
  @rises == before.rises
    and @full_frames == before.full_frames
    and @growth() == before.growth()
    and @is_warning == before.is_warning
    and @has_overflowed == (before.has_overflowed or is_full)
}

// A full queue can't grow, so a frame in which it turned a write away also counts as a new peak.
pub fn Trend.record_overflow(edit self) { @has_overflowed = true }

pub fn Trend.record_frame(edit self, backlog: Level, patience: Patience) {
  claim if backlog == 0 { not @is_warning }
  claim @follows(old self, backlog, patience)

  if backlog == 0 {
    self = Trend {}
    return
  }

  // A warning ends at half the peak, but the game may not have caught up. So its rises and full
  // frames still count, and the next one can start the warning again.
  if backlog <= @peak / 2 {
    (@peak, @new_peaks, @is_warning) = (backlog, 0, false)
  } else if backlog > @peak or @has_overflowed {
    @peak = max(@peak, backlog)
    if @new_peaks < patience { @new_peaks += 1 }
    if @new_peaks >= patience { @is_warning = true }
  }

  has_grown = backlog > @rises.level
  @rises.move_to(backlog)
  if has_grown and @rises.count() >= patience { @is_warning = true }

  if @has_overflowed {
    if @full_frames < patience { @full_frames += 1 }
    if @full_frames >= patience { @is_warning = true }
    @has_overflowed = false
  }
}

// The same as a value.
pub fn Trend.after_frame(self, backlog: Level, patience: Patience) -> Trend {
  var trend = self
  trend.record_frame(backlog, patience)
  trend
}

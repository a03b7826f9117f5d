// Watches the backlog after each frame, and warns when it keeps growing.

pub type Patience = u8 where it >= 1

// Growth is counted in two ways. A streak catches steady growth, even below an earlier peak, and
// new peaks catch growth that's slow or uneven. Neither is counted past the patience.
pub type Trend {
  pub readonly last: u8 = 0,
  pub readonly streak: u8 = 0,
  peak: u8 = 0,
  new_peaks: u8 = 0,
  pub readonly has_overflowed: Bool = false,
  pub readonly is_warning: Bool = false,
}
  claim @peak / 2 <= @last <= @peak

pub fn Trend.new() -> Trend { Trend {} }

// How far the growth has been counted, by whichever way is ahead.
pub spec fn Trend.growth(self) -> Int { max(@streak, @new_peaks) }

// What any frame does to the trend, however peaks are tracked.
pub spec fn Trend.follows(self, before: Trend, backlog: Int, patience: Patience) -> Bool {
  has_grown = backlog > before.last
  @last == backlog
    and not @has_overflowed
    and (if has_grown { @streak >= min(before.streak + 1, patience) })
    and (if @streak >= patience { @is_warning })
    and @growth() <= before.growth() + Int(has_grown or before.has_overflowed)
    and (if @is_warning { before.is_warning or @growth() >= patience })
    and (if backlog == 0 { @growth() == 0 and not @is_warning })
}

// Whether this is an earlier trend, after a call that may have found the queue full.
pub spec fn Trend.has_noted(self, before: Trend, is_full: Bool) -> Bool {
  @last == before.last
    and @streak == before.streak
    and @growth() == before.growth()
    and @is_warning == before.is_warning
    and @has_overflowed == (before.has_overflowed or is_full)
}

// A full queue can't grow, so a frame in which it turned a write away counts as a new peak.
pub fn Trend.record_overflow(edit self) { @has_overflowed = true }

pub fn Trend.record_frame(edit self, backlog: u8, patience: Patience) {
  claim if backlog == 0 { not @is_warning }
  claim @follows(old self, backlog, patience)

  if backlog <= @peak / 2 {
    self = Trend { last: backlog, peak: backlog }
    return
  }

  if backlog <= @last { @streak = 0 } else if @streak < patience { @streak += 1 }
  if (backlog > @peak or @has_overflowed) and @new_peaks < patience { @new_peaks += 1 }
  if max(@streak, @new_peaks) >= patience { @is_warning = true }

  @last = backlog
  @peak = max(@peak, backlog)
  @has_overflowed = false
}

// This is only here for its claim: whatever came before, a backlog that grows in as many frames in
// a row as the patience gets a warning.
pub fn steady_growth_warns(edit trend: Trend, backlogs: [u8], patience: Patience) {
  require backlogs.size >= patience
  require backlogs[0] > trend.last, every i in 1..backlogs.size { backlogs[i] > backlogs[i - 1] }
  claim trend.is_warning

  for done, backlog in backlogs {
    invariant trend.last == if done == 0 { old trend.last } else { backlogs[done - 1] }
    invariant trend.streak >= min(done, patience)

    trend.record_frame(backlog, patience)
  }
}

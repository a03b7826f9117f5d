// The reasons to warn a game that it's falling behind: its backlog keeps growing, its redraw stays
// stalled, or it keeps restarting its redraw.

import ./rises { Level }
import ./trend { Patience, Trend }

// Stalled frames and restarts aren't counted past the patience.
pub type Warning {
  pub readonly growth: Trend = Trend.new(),
  pub readonly stalled_frames: u8 = 0,
  pub readonly restarts: u8 = 0,
  pub readonly was_replaced: Bool = false,  // Whether the next frame is a restart.
}

// The writes that a frame carried over, and the redraw's cells that were waiting before and after.
pub data Outcome { backlog: Level, redraw_was_left: Size, redraw_left: Size }

pub fn Warning.new() -> Warning {
  claim result.growth == Trend.new() and result.stalled_frames == 0
  claim result.restarts == 0 and not result.was_replaced

  Warning {}
}

pub fn Warning.is_on(self, patience: Patience) -> Bool {
  claim result == (@growth.is_warning or @stalled_frames >= patience or @restarts >= patience)

  @growth.is_warning or max(@stalled_frames, @restarts) >= patience
}

// A write was refused as `:full`.
pub fn Warning.record_overflow(edit self) { @growth.record_overflow() }

// A redraw replaced one that still had cells left.
pub fn Warning.record_replacement(edit self) { @was_replaced = true }

// Each count is worked out from the state before the frame, so their order doesn't matter.
pub fn Warning.after_frame(self, frame: Outcome, patience: Patience) -> Warning {
  claim result.growth.follows(@growth, frame.backlog, patience)
  claim result.stalled_frames
    == if frame.redraw_left < frame.redraw_was_left or frame.redraw_was_left == 0 {
      0
    } else {
      @stalled_frames + Int(frame.backlog >= @growth.rises.level and @stalled_frames < patience)
    }

  claim not result.was_replaced
  claim result.restarts
    == if frame.redraw_left == 0 {
      0
    } else {
      @restarts + Int(@was_replaced and @restarts < patience)
    }

  // The redraw has no say in how the backlog's growth is counted.
  claim result.growth == @growth.after_frame(frame.backlog, patience)

  Warning {
    growth: @growth.after_frame(frame.backlog, patience),
    stalled_frames: @stalled_frames_after(frame, patience),
    restarts: @restarts_after(frame, patience),
  }
}

// A frame that's catching up on the writes isn't stalled, but doesn't clear the count either.
fn Warning.stalled_frames_after(self, frame: Outcome, patience: Patience) -> u8 {
  if frame.redraw_was_left == 0 or frame.redraw_left < frame.redraw_was_left { return 0 }
  is_stalled = frame.backlog >= @growth.last_backlog()
  if is_stalled and @stalled_frames < patience { @stalled_frames + 1 } else { @stalled_frames }
}

// Sending some of a redraw doesn't clear this count, since a restart sends those cells again.
fn Warning.restarts_after(self, frame: Outcome, patience: Patience) -> u8 {
  if frame.redraw_left == 0 { return 0 }
  if @was_replaced and @restarts < patience { @restarts + 1 } else { @restarts }
}

// How many cells a redraw adds to a patch.

part of redraw

proof fn more_cells_add_more(area: Redraw, changes: Patch, low: Int, high: Int) {
  require low <= high
  decreases high - low
  claim area.added_below(changes, low) <= area.added_below(changes, high)

  if low < high { more_cells_add_more(area, changes, low, high - 1) }
}

proof fn nothing_is_added(area: Redraw, changes: Patch, end: Int) {
  require end <= area.start()
  decreases end
  claim area.added_below(changes, end) == 0

  if end > 0 { nothing_is_added(area, changes, end - 1) }
}

// The lowest cell that's waiting makes a patch of one.
pub proof fn first_cell_is_alone(area: Redraw, nothing: Patch, picture: read Picture?) {
  require area.is_ready(picture), nothing.size == 0
  claim area.laid_over(nothing, area.start() + 1, picture).size == 1

  nothing_is_added(area, nothing, area.start())
  bitmap.counts_its_cells(nothing.by_row, area.start(), bitmap_size)
}

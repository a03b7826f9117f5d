// A set of cells, with a word for each row and a bit for each column, or the other way around. A
// cell's position is 32 times its word's index, plus its bit's.

must not panic

pub const bitmap_size = 32 * 32

pub type Bitmap = [u32; 32]
pub type Position = Int where 0 <= it < bitmap_size

pub spec fn holds(bitmap: Bitmap, position: Int) -> Bool {
  0 <= position < bitmap_size and has_bit32(bitmap[position / 32], position % 32)
}

// The number of cells before a position.
pub spec fn count_below(bitmap: Bitmap, end: Int) -> Int {
  decreases end
  claim 0 <= result <= max(end, 0)

  if end <= 0 { 0 } else { count_below(bitmap, end - 1) + Int(holds(bitmap, end - 1)) }
}

pub spec fn count(bitmap: Bitmap) -> Int { count_below(bitmap, bitmap_size) }

// Where a cell is in a bitmap that goes the other way around.
pub fn transposed(position: Position) -> Position { position % 32 * 32 + position / 32 }

pub fn empty() -> Bitmap {
  claim every position in 0..bitmap_size { not holds(result, position) }
  claim count(result) == 0

  bitmap: Bitmap = [0; 32]
  bitmap
}

pub fn has(bitmap: Bitmap, position: Position) -> Bool {
  claim result == holds(bitmap, position)

  ((bitmap[position / 32] >> (position % 32)) & 1) == 1
}

pub fn first(bitmap: Bitmap) -> Position? {
  claim if result is some(position) { holds(bitmap, position) }
  claim every other in 0..(result else bitmap_size) { not holds(bitmap, other) }

  line = try bitmap.find_where(word => word != 0)
  32 * line + bitmap[line].trailing_zeros()
}

pub fn add(edit bitmap: Bitmap, position: Position) {
  claim every other in 0..bitmap_size {
    holds(bitmap, other) == (other == position or holds(old bitmap, other))
  }

  claim count(bitmap) == count(old bitmap) + Int(not holds(old bitmap, position))

  bitmap[position / 32] |= u32(1) << (position % 32)
  proof one_cell_differs(old bitmap, bitmap, position, bitmap_size)
}

pub fn remove(edit bitmap: Bitmap, position: Position) {
  claim every other in 0..bitmap_size {
    holds(bitmap, other) == (other != position and holds(old bitmap, other))
  }

  claim count(bitmap) == count(old bitmap) - Int(holds(old bitmap, position))

  bitmap[position / 32] &= ~(u32(1) << (position % 32))
  proof one_cell_differs(old bitmap, bitmap, position, bitmap_size)
}

// Visits a bitmap's cells from the last to the first. Those before `end` are still to come.
pub type Walk { pub readonly cells: Bitmap, pub readonly end: ProofOnly<Int>, line: Int, rest: u32 }
  where 0 <= line < 32
  claim 32 * @line <= @end <= 32 * @line + 32
  claim every bit in 0..32 {
    has_bit32(@rest, bit) == (has_bit32(@cells[@line], bit) and 32 * @line + bit < @end)
  }

// The number of cells that are still to come.
pub spec fn Walk.left(self) -> Int { count_below(@cells, @end) }

pub fn Walk.new(cells: Bitmap) -> Walk {
  claim result.cells == cells and result.end == bitmap_size

  Walk { cells, end: proof_only(bitmap_size), line: 31, rest: cells[31] }
}

pub inline fn Walk.next(edit self) -> Position? {
  claim @cells == old @cells
  claim if result is some(position) { position == @end < old @end and holds(@cells, position) }
  claim if result is none { @end == 0 }
  claim every skipped in @end..old @end { skipped == result or not holds(@cells, skipped) }
  claim @left() == (old self).left() - Int(result is not none)

  while @rest == 0 {
    // Passing over an empty word skips no cell. `stet add` searches only briefly, and needs these
    // to see that loops over a walk end.
    invariant @cells == old @cells and 32 * @line <= @end <= 32 * @line + 32 and @end <= old @end
    invariant every bit in 0..32 {
      has_bit32(@rest, bit) == (has_bit32(@cells[@line], bit) and 32 * @line + bit < @end)
    }

    invariant every skipped in @end..old @end { not holds(@cells, skipped) }
    decreases @line

    @end = proof_only(32 * @line)
    if @line == 0 { return none }

    @line -= 1
    @rest = @cells[@line]
  }

  bit = @rest.bit_width() - 1
  proof highest_bit(@rest, bit)
  @rest -= u32(1) << bit
  position = 32 * @line + bit
  @end = proof_only(position)
  proof gap_adds_nothing(@cells, position + 1, old @end)
  position
}

proof fn highest_bit(word: u32, bit: Int) {
  require word != 0, bit == word.bit_width() - 1
  claim has_bit32(word, bit) and word >= 1 << bit
  claim every other in bit + 1..32 { not has_bit32(word, other) }
  claim every other in 0..32 {
    has_bit32(u32(word - (1 << bit)), other) == (other != bit and has_bit32(word, other))
  }
}

proof fn gap_adds_nothing(bitmap: Bitmap, start: Int, end: Int) {
  require 0 <= start <= end, every position in start..end { not holds(bitmap, position) }
  decreases end
  claim count_below(bitmap, end) == count_below(bitmap, start)

  if start < end { gap_adds_nothing(bitmap, start, end - 1) }
}

proof fn one_cell_differs(a: Bitmap, b: Bitmap, position: Int, end: Int) {
  require every other in 0..bitmap_size { other == position or holds(a, other) == holds(b, other) }
  decreases end
  claim count_below(a, end) - Int(position < end and holds(a, position))
    == count_below(b, end) - Int(position < end and holds(b, position))

  if end > 0 { one_cell_differs(a, b, position, end - 1) }
}

pub proof fn same_cells_are_equal(a: Bitmap, b: Bitmap) {
  require every position in 0..bitmap_size { holds(a, position) == holds(b, position) }
  claim a == b

  prove every line in 0..32 { a[line] == b[line] } by {
    prove every bit in 0..32 { has_bit32(a[line], bit) == has_bit32(b[line], bit) }
  }
}

pub proof fn counts_its_cells(bitmap: Bitmap, position: Int, end: Int) {
  decreases end
  claim if position < end and holds(bitmap, position) { count_below(bitmap, end) > 0 }

  if end > 0 { counts_its_cells(bitmap, position, end - 1) }
}

pub proof fn none_are_counted(bitmap: Bitmap, end: Int) {
  decreases end
  claim count_below(bitmap, end) == 0 or any position in 0..end { holds(bitmap, position) }

  if end > 0 { none_are_counted(bitmap, end - 1) }
}

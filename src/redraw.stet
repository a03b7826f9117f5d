// The cells of a redraw that are still waiting. It takes a bit for each, and holds no picture.

must not panic

import ./bitmap { Bitmap }
import ./video { Address, Rectangle, Write, columns, palette_start }

// What a redraw puts in its cells: one tile in them all, or each cell's tile in a picture.
pub type Tiles = tile(u8) | picture

pub type Redraw { cells: Bitmap, pub readonly left: Size, pub readonly tiles: Tiles }

pub fn Redraw.new() -> Redraw { Redraw { cells: bitmap.empty(), left: 0, tiles: :tile(0) } }

pub fn Redraw.of(rectangle: Rectangle, tiles: Tiles) -> Redraw {
  var cells = bitmap.empty()
  for y in 0..rectangle.height {
    for x in 0..rectangle.width {
      bitmap.add(edit cells, (rectangle.row + y) * columns + rectangle.column + x)
    }
  }

  Redraw { cells, left: rectangle.width * rectangle.height, tiles }
}

pub fn Redraw.has(self, cell: Address) -> Bool { bitmap.has(@cells, cell) }

// Whether a rectangle covers every cell that's left.
pub fn Redraw.is_inside(self, rectangle: Rectangle) -> Bool {
  for cell in 0..palette_start {
    if @has(u16(cell)) and not rectangle.has(u16(cell)) { return false }
  }

  true
}

// Takes a cell out of the redraw, if it's there.
pub fn Redraw.drop(edit self, cell: Address) {
  if not @has(cell) { return }
  bitmap.remove(edit @cells, cell)
  @left -= 1
}

pub fn Redraw.drop_each(edit self, writes: [Write]) {
  if @left == 0 { return }
  for write in writes { @drop(write.address) }
}

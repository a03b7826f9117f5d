// The cells of a redraw that are still waiting. It takes a bit for each, and holds no picture.

must not panic

import ./bitmap { Bitmap }
import ./commands { capacity }
import ./patch { Patch }
import ./video { Address, Picture, Rectangle, Write, columns, palette_start }

// What a redraw puts in its cells: one tile in them all, or each cell's tile in a picture.
pub type Tiles = tile(u8) | picture

pub type Redraw { cells: Bitmap, pub readonly left: Size, pub readonly tiles: Tiles }

pub fn Redraw.new() -> Redraw { Redraw { cells: bitmap.empty(), left: 0, tiles: :tile(0) } }

pub fn Redraw.of(rectangle: Rectangle, tiles: Tiles) -> Redraw {
  var cells = bitmap.empty()
  for y in 0..rectangle.height {
    for x in 0..rectangle.width {
      bitmap.add(edit cells, (rectangle.row + y) * columns + rectangle.column + x)
    }
  }

  Redraw { cells, left: rectangle.width * rectangle.height, tiles }
}

pub fn Redraw.has(self, cell: Address) -> Bool { bitmap.has(@cells, cell) }

// The tile that's waiting for a cell, or none if there isn't one or it's in a missing picture.
pub fn Redraw.get(self, cell: Address, picture: read Picture?) -> u8? {
  if not @has(cell) { return none }
  match @tiles {
    :tile(tile) => tile
    :picture => (try picture)[cell]
  }
}

// Whether any cells are left, and their tiles are at hand.
pub fn Redraw.is_ready(self, picture: read Picture?) -> Bool {
  @left > 0 and (@tiles is :tile(_) or picture is not none)
}

// The lowest address that's waiting, or the end of the map.
pub fn Redraw.start(self) -> Size { bitmap.first(@cells) else palette_start }

// The address at which laying the cells over a patch would take it past a frame's capacity, or the
// end of the map.
pub fn Redraw.reach(self, changes: Patch) -> Size {
  var size = changes.size
  for cell in @start()..palette_start {
    size += Int(@has(u16(cell)) and not changes.has(u16(cell)))
    if size > capacity { return cell }
  }

  palette_start
}

// A patch with the cells below an address laid over it.
pub fn Redraw.laid_over(self, changes: Patch, end: Size, picture: read Picture?) -> Patch {
  require end <= palette_start

  var both = changes
  for cell in @start()..end {
    if @get(u16(cell), picture) is some(value) { both.put(Write { address: u16(cell), value }) }
  }

  both
}

// Whether a rectangle covers every cell that's left.
pub fn Redraw.is_inside(self, rectangle: Rectangle) -> Bool {
  for cell in 0..palette_start {
    if @has(u16(cell)) and not rectangle.has(u16(cell)) { return false }
  }

  true
}

// Takes a cell out of the redraw, if it's there.
pub fn Redraw.drop(edit self, cell: Address) {
  if @left == 0 or not @has(cell) { return }
  bitmap.remove(edit @cells, cell)
  @left -= 1
}

pub fn Redraw.drop_each(edit self, writes: [Write]) {
  if @left == 0 { return }
  for write in writes { @drop(write.address) }
}

pub fn Redraw.drop_below(edit self, end: Size) {
  require end <= palette_start

  for cell in @start()..end { @drop(u16(cell)) }
}

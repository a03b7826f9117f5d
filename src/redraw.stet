// The cells of a redraw that are still waiting. It takes a bit for each, and holds no picture.

must not panic

part proofs/redraw

import ./bitmap { Bitmap, bitmap_size, count, holds }
import ./commands { capacity }
import ./patch { Patch }
import ./video { Address, Picture, Rectangle, Write, columns, last_value, palette_start }

// What a redraw puts in its cells: one tile in them all, or each cell's tile in a picture.
pub type Tiles = tile(u8) | picture

pub type Redraw { cells: Bitmap, pub readonly left: Size, pub readonly tiles: Tiles }
  claim @left == count(@cells)
  claim every cell in palette_start..bitmap_size { not holds(@cells, cell) }

pub fn Redraw.new() -> Redraw {
  claim result.left == 0 and every cell: Address { not result.has(cell) }

  Redraw { cells: bitmap.empty(), left: 0, tiles: :tile(0) }
}

pub fn Redraw.of(rectangle: Rectangle, tiles: Tiles) -> Redraw {
  claim result.left == rectangle.width * rectangle.height and result.tiles == tiles
  claim every cell: Address { result.has(cell) == rectangle.has(cell) }

  var cells = bitmap.empty()
  for y in 0..rectangle.height {
    for x in 0..rectangle.width {
      invariant count(cells) == rectangle.width * y + x
      invariant every cell in 0..bitmap_size {
        holds(cells, cell)
          == (cell < (rectangle.row + y) * columns + rectangle.column + x
            and rectangle.has(u16(cell)))
      }

      bitmap.add(edit cells, (rectangle.row + y) * columns + rectangle.column + x)
    }
  }

  Redraw { cells, left: rectangle.width * rectangle.height, tiles }
}

pub fn Redraw.has(self, cell: Address) -> Bool {
  claim result == holds(@cells, cell)
  claim if result { @left > 0 and cell < palette_start }

  proof bitmap.counts_its_cells(@cells, cell, bitmap_size)
  bitmap.has(@cells, cell)
}

// The tile that's waiting for a cell, or none if there isn't one or it's in a missing picture.
pub fn Redraw.get(self, cell: Address, picture: read Picture?) -> u8? {
  if not @has(cell) { return none }
  match @tiles {
    :tile(tile) => tile
    :picture => (try picture)[cell]
  }
}

// Whether any cells are left, and their tiles are at hand.
pub fn Redraw.is_ready(self, picture: read Picture?) -> Bool {
  @left > 0 and (@tiles is :tile(_) or picture is not none)
}

// The lowest address that's waiting, or the end of the map.
pub fn Redraw.start(self) -> Size {
  claim result <= palette_start and (result < palette_start) == (@left > 0)
  claim if result < palette_start { @has(u16(result)) }
  claim every cell: Address { cell >= result or not @has(cell) }

  first = bitmap.first(@cells) else palette_start
  proof {
    bitmap.none_are_counted(@cells, bitmap_size)
    bitmap.counts_its_cells(@cells, first, bitmap_size)
  }

  first
}

// How many of the cells below an address a patch doesn't have.
pub spec fn Redraw.added_below(self, changes: Patch, end: Int) -> Int {
  decreases end
  claim result >= 0

  if end <= 0 { return 0 }
  @added_below(changes, end - 1)
    + Int(holds(@cells, end - 1) and not holds(changes.by_row, end - 1))
}

// The address at which laying the cells over a patch would take it past a frame's capacity, or the
// end of the map.
pub fn Redraw.reach(self, changes: Patch) -> Size {
  proved require changes.size <= capacity
  claim @start() <= result <= palette_start
  claim every end in 0..=palette_start {
    (changes.size + @added_below(changes, end) <= capacity) == (end <= result)
  } by {
    more_cells_add_more(self, changes, min(end, result), result)

    // And the same for the addresses past the result.
    more_cells_add_more(self, changes, result + 1, max(end, result + 1))
  }

  var size = changes.size
  proof nothing_is_added(self, changes, @start())
  for cell in @start()..palette_start {
    invariant size == changes.size + @added_below(changes, cell) and size <= capacity

    size += Int(@has(u16(cell)) and not changes.has(u16(cell)))
    if size > capacity { return cell }
  }

  palette_start
}

// A patch with the cells below an address laid over it.
pub fn Redraw.laid_over(self, changes: Patch, end: Size, picture: read Picture?) -> Patch {
  proved require @start() <= end <= palette_start
  claim every cell: Address {
    result.get(cell)
      == if cell < end { @get(cell, picture) else changes.get(cell) } else { changes.get(cell) }
  }

  claim if @is_ready(picture) { result.size == changes.size + @added_below(changes, end) }
  claim never panics
  claim terminates

  var both = changes
  proof nothing_is_added(self, changes, @start())
  for cell in @start()..end {
    invariant every other: Address {
      both.get(other)
        == if other < cell {
          @get(other, picture) else changes.get(other)
        } else {
          changes.get(other)
        }
    }

    if @get(u16(cell), picture) is some(value) { both.put(Write { address: u16(cell), value }) }
  }

  both
}

// Just the cells below an address.
pub spec fn Redraw.first_cells(self, end: Size, picture: Picture) -> Patch {
  require @start() <= end <= palette_start
  claim every cell: Address {
    result.get(cell) == if cell < end { @get(cell, picture) } else { none }
  }

  @laid_over(Patch.new(), end, picture)
}

// Whether a rectangle covers every cell that's left.
pub fn Redraw.is_inside(self, rectangle: Rectangle) -> Bool {
  claim result == every cell: Address { rectangle.has(cell) or not @has(cell) }

  for cell in 0..palette_start {
    if @has(u16(cell)) and not rectangle.has(u16(cell)) { return false }
  }

  true
}

// Whether this is an earlier redraw, with a group's cells taken out.
pub spec fn Redraw.is_without(self, before: Redraw, group: Patch) -> Bool {
  @tiles == before.tiles
    and @left <= before.left
    and every cell: Address { @has(cell) == (before.has(cell) and group.get(cell) is none) }
}

// Whether this is an earlier redraw, with any number of its lowest cells taken out.
pub spec fn Redraw.is_rest_of(self, before: Redraw) -> Bool {
  @tiles == before.tiles
    and before.start() <= @start()
    and @left <= before.left
    and (@left < before.left) == (before.start() < @start())
    and every cell: Address { @has(cell) == (before.has(cell) and cell >= @start()) }
}

// Takes a cell out of the redraw, if it's there.
pub fn Redraw.drop(edit self, cell: Address) {
  claim every other: Address { @has(other) == ((old self).has(other) and other != cell) }
  claim @left == old @left - Int((old self).has(cell)) and @tiles == old @tiles

  if @left == 0 or not @has(cell) { return }
  bitmap.remove(edit @cells, cell)
  @left -= 1
}

pub fn Redraw.drop_each(edit self, writes: [Write]) {
  claim every cell: Address {
    @has(cell) == ((old self).has(cell) and last_value(writes, cell) is none)
  }

  claim @left <= old @left and @tiles == old @tiles

  if @left == 0 { return }
  for write in writes { @drop(write.address) }
}

pub fn Redraw.drop_below(edit self, end: Size) {
  require end <= palette_start
  claim every cell: Address { @has(cell) == ((old self).has(cell) and cell >= end) }
  claim @left <= old @left and (@left < old @left) == (end > (old self).start())
  claim @tiles == old @tiles

  if @left == 0 { return }
  for cell in @start()..end { @drop(u16(cell)) }
}

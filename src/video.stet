// The layout of the console's video memory. It's a grid of one-byte cells, stored row by row. The
// tile map comes first, and the palette is one more row below it.

pub const columns = 32
pub const tile_rows = 30
pub const palette_size = 32
pub const palette_start = columns * tile_rows
pub const memory_size = palette_start + palette_size

pub type Column = Int where 0 <= it < columns
pub type Row = Int where 0 <= it < tile_rows
pub type PaletteSlot = Int where 0 <= it < palette_size
pub type Address = u16 where it < memory_size
pub type Memory = [u8; memory_size]

// A tile for each cell of the map, row by row.
pub type Picture = [u8; columns * tile_rows]

pub data Write { address: Address, value: u8 }

// A write that puts a tile on the map.
pub fn Write.tile(column: Column, row: Row, tile: u8) -> Write {
  Write { address: u16(row * columns + column), value: tile }
}

// A write that puts a color in the palette.
pub fn Write.color(slot: PaletteSlot, color: u8) -> Write {
  Write { address: u16(palette_start + slot), value: color }
}

// What making some writes in order leaves in a cell, or none if they don't write it.
pub spec fn last_value(writes: [Write], cell: Address) -> u8? {
  last = writes.last() else return none
  if last.address == cell { last.value } else { last_value(writes[..writes.size - 1], cell) }
}

// A part of the map, by its top left cell and its size. It may be empty.
pub data Rectangle { column: Column, row: Row, width: Size, height: Size }
  where width <= columns - column and height <= tile_rows - row

pub const whole_map = Rectangle { column: 0, row: 0, width: columns, height: tile_rows }

pub fn Rectangle.is_empty(self) -> Bool { @width == 0 or @height == 0 }

pub fn Rectangle.has(self, cell: Address) -> Bool {
  @column <= cell % columns < @column + @width and @row <= cell / columns < @row + @height
}

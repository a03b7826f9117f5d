// Helpers that the tests share, to draw things and to read what was sent.

import vblank { CommandList, Costs, Picture, Queue, Write, capacity }

pub fn across(column: Int, row: Int, tiles: Str) -> List<Write> {
  List.filled_by(tiles.size, i => Write { address: u16(row * 32 + column + i), value: tiles[i] })
}

pub fn down(column: Int, row: Int, tiles: Str) -> List<Write> {
  List.filled_by(tiles.size, i => Write.tile(column, row + i, tiles[i]))
}

// The addresses from `first` to `last`, where each tile is its own address.
pub fn numbered(first: Int, last: Int) -> List<Write> {
  List.filled_by(last - first + 1, i => Write { address: u16(first + i), value: u8(first + i) })
}

// Cells that don't touch, so that each takes a command of 32 cycles.
pub fn scattered(count: Size, value: u8 = '*') -> List<Write> {
  List.filled_by(count, i => Write { address: u16(i * 7), value })
}

// Each tile is its column plus its row.
pub fn diagonals() -> Picture {
  var picture: Picture = [0; 960]
  for cell in 0..960 { picture[cell] = u8(cell % 32 + cell / 32) }
  picture
}

pub type Pattern = solid | row_stripes | column_stripes | varied
pub type Offset = Int where 0 <= it <= 7
pub type Side = Int where 1 <= it <= 12
pub type Shade = Int where 0 <= it <= 3

// A rectangle for generated tests. They all lie near one spot, so that they often touch and
// overlap, and wrap around the grid, so that they reach its edges and the palette.
pub data Block {
  left: Offset,
  top: Offset,
  width: Side,
  height: Side,
  pattern: Pattern,
  shade: Shade,
}

pub fn Block.writes(self) -> List<Write> {
  List.filled_by(@width * @height, i => {
    (x, y) = (i % @width, i / @width)
    change = match @pattern {
      :solid => 0
      :row_stripes => y
      :column_stripes => x
      :varied => i
    }

    address = (26 + @top + y) % 31 * 32 + (27 + @left + x) % 32
    Write { address: u16(address), value: u8(@shade + change) }
  })
}

// Lists the commands, as in "horizontal_run 3,1 abc; vertical_fill 0,2 9*x".
pub fn describe(list: CommandList) -> Text {
  list.iter()
    .map(command => {
      times = if command.kind.is_fill { "{command.count}*" } else { "" }
      place = "{command.address % 32},{command.address / 32}"
      "{command.kind.name} {place} {times}{command.values.utf8_lossy()}"
    })
    .join("; ")
}

pub data Played { writes: List<Write>, cycles: Int }

// A plain console, which shares no code with the package's reader.
pub fn play(bytes: [u8], costs: Costs) -> Played {
  prices = [costs.horizontal_run, costs.horizontal_fill, costs.vertical_run, costs.vertical_fill]
  var played = Played { writes: [], cycles: 0 }, at = 0
  while at < bytes.size {
    code = bytes[at] >> 4
    is_fill = (code & 1) == 1
    first = Int(bytes[at] & 15) * 256 + bytes[at + 1]
    count = Int(bytes[at + 2])
    played.cycles += prices[code].setup
    for i in 0..count {
      address = u16(first + if code >= 2 { i * 32 } else { i })
      played.writes.push(Write { address, value: bytes[at + 3 + if is_fill { 0 } else { i }] })
      played.cycles += prices[code].per_cell
    }

    at += if is_fill { 4 } else { 3 + count }
  }

  played
}

// Before each frame, writes to this many new cells that don't touch. A pause sends 18 of them with
// the default budget. Marks each frame that warns with a "!".
pub fn warnings_for(loads: [Size], take queue: Queue = Queue.new()) -> Text {
  var written = 0, marks = ""
  for load in loads {
    for _ in 0..load {
      queue.write(Write { address: u16(written % 330 * 3), value: '*' }) catch :full {
        expect queue.backlog() == capacity
      }

      written += 1
    }

    marks.push(if queue.next_frame().is_falling_behind { '!' } else { '.' })
  }

  marks
}

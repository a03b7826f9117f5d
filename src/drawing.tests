// Helpers that the tests share, to draw things and to read what was sent.

import ./commands { CommandList, Costs }
import ./video { Write }

pub fn across(column: Int, row: Int, tiles: Str) -> List<Write> {
  List.filled_by(tiles.size, i => Write { address: u16(row * 32 + column + i), value: tiles[i] })
}

// Lists the commands, as in "horizontal_run 3,1 abc; vertical_fill 0,2 9*x".
pub fn describe(list: CommandList) -> Text {
  list.iter()
    .map(command => {
      times = if command.kind.is_fill { "{command.count}*" } else { "" }
      place = "{command.address % 32},{command.address / 32}"
      "{command.kind.name} {place} {times}{command.values.utf8_lossy()}"
    })
    .join("; ")
}

pub data Played { writes: List<Write>, cycles: Int }

// A plain console, which shares no code with the package's reader.
pub fn play(bytes: [u8], costs: Costs) -> Played {
  prices = [costs.horizontal_run, costs.horizontal_fill, costs.vertical_run, costs.vertical_fill]
  var played = Played { writes: [], cycles: 0 }, at = 0
  while at < bytes.size {
    code = bytes[at] >> 4
    is_fill = (code & 1) == 1
    first = Int(bytes[at] & 15) * 256 + bytes[at + 1]
    count = Int(bytes[at + 2])
    played.cycles += prices[code].setup
    for i in 0..count {
      address = u16(first + if code >= 2 { i * 32 } else { i })
      played.writes.push(Write { address, value: bytes[at + 3 + if is_fill { 0 } else { i }] })
      played.cycles += prices[code].per_cell
    }

    at += if is_fill { 4 } else { 3 + count }
  }

  played
}

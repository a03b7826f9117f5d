import sim
import tasks

test "tiles are stored row by row, and the palette follows them" {
  expect Write.tile(0, 0, 7) == Write { address: 0, value: 7 }
  expect Write.tile(3, 2, 7).address == 67
  expect Write.tile(31, 29, 7).address == 959
  expect Write.color(0, 9) == Write { address: 960, value: 9 }
  expect Write.color(31, 9).address == 991
}

test "there's no address past the palette" {
  expect Address.of(991) is not none and Address.of(992) is none
}

test "a rectangle has the cells from its corner on, and none of the palette" {
  corner = Rectangle { column: 30, row: 28, width: 2, height: 2 }
  addresses = List.filled_by(memory_size, address => Address(address))
  expect addresses.filter(cell => corner.has(cell)) == [926, 927, 958, 959]
  expect addresses.filter(cell => whole_map.has(cell)) == addresses[..960]
}

test "making a rectangle that runs off the map panics" {
  (width, height) = each((3, 2), (2, 3), (-1, 2), (2, -1), (Int.max_value(), 0))
  sim.allow_panics(1)
  expect tasks.isolated(() => Rectangle { column: 30, row: 28, width, height }) fails _
}

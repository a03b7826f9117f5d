test "tiles are stored row by row, and the palette follows them" {
  expect Write.tile(0, 0, 7) == Write { address: 0, value: 7 }
  expect Write.tile(3, 2, 7).address == 67
  expect Write.tile(31, 29, 7).address == 959
  expect Write.color(0, 9) == Write { address: 960, value: 9 }
  expect Write.color(31, 9).address == 991
}

test "there's no address past the palette" {
  expect Address.of(991) is not none and Address.of(992) is none
}

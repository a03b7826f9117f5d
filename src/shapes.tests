import ./video { Write }

fn shape_count(addresses: [Int]) -> Int {
  shapes = find_shapes(Patch.of(addresses.map(cell => Write { address: u16(cell), value: 1 })))
  Set.of(addresses.map(cell => shapes[cell])).size
}

expect shape_count([]) == 0

test "two cells are one shape only if their addresses differ by 1 or by 32" {
  // These are the corners of the map, a cell in its middle, and the ends of the palette.
  cell = each(0, 31, 928, 959, 500, 960, 991)
  for other in 0..memory_size {
    expect (shape_count([cell, other]) == 1) == ((cell - other).abs() is 0 | 1 | 32)
  }
}

test "a shape is followed in every direction" {
  // From its last cell, this hook goes up, left, down and then right.
  hook = [164, 132, 100, 68, 36, 4, 3, 2, 1, 0, 32, 64, 65, 66]
  expect shape_count(hook) == 1
  expect shape_count(hook.filter(cell => cell != 2)) == 2
}

test "a queueful of cells can be one shape, or a shape each" {
  expect shape_count(List.filled_by(capacity, i => i)) == 1
  expect shape_count(List.filled_by(capacity, i => i * 7)) == capacity
}

import ./video { memory_size }

fn sample_memory() -> Memory {
  var memory: Memory = [0; memory_size]
  memory[0x021..0x024].copy_from("abc")
  memory[0x3c0..0x3e0].fill(0x0f)
  memory[0x105] = 'x'
  memory[0x125] = 'y'
  for row in 0..5 { memory[row * 32 + 31] = '#' }
  memory
}

fn one_of_each_kind() -> CommandList {
  var list = CommandList.new()
  list.add(:horizontal_run, 0x021, 3, sample_memory())
  list.add(:horizontal_fill, 0x3c0, 32, sample_memory())
  list.add(:vertical_run, 0x105, 2, sample_memory())
  list.add(:vertical_fill, 0x01f, 5, sample_memory())
  list
}

test "a command is three bytes and its values" {
  list = one_of_each_kind()
  expect list.bytes()[..6] == [0x00, 0x21, 3, 'a', 'b', 'c']
  expect list.bytes()[6..10] == [0x13, 0xc0, 32, 0x0f]
  expect list.bytes()[10..15] == [0x21, 0x05, 2, 'x', 'y']
  expect list.bytes()[15..] == [0x30, 0x1f, 5, '#']
}

test "a list writes its own cells and no others" {
  var memory: Memory = [0xff; memory_size]
  one_of_each_kind().apply(edit memory)
  expect memory[..] == sample_memory().map(value => if value == 0 { 0xff } else { value })
}

test "a list costs each command's setup and cells" {
  expect CommandList.new().cycles(Costs {}) == 0
  expect one_of_each_kind().cycles(Costs {})
    == (24 + 3 * 8) + (30 + 32 * 4) + (28 + 2 * 8) + (34 + 5 * 4)
}

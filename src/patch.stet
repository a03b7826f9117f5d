// Scratch space that turns a sequence of writes into the cells that they change, each with its
// last value. A patch lives on the stack during one call, and is no part of a queue's state.

import ./video { Address, Memory, Write, columns, memory_size }

// A set of cells, with a word for each row and a bit for each column, or the other way around.
pub type Bitmap = [u32; 32]

// Both bitmaps hold the same cells, so that they can be walked along either axis with no sorting.
pub type Patch {
  pub readonly values: Memory = [0; memory_size],
  pub readonly by_row: Bitmap = [0; 32],
  pub readonly by_column: Bitmap = [0; 32],
  pub readonly size: Size = 0,
}

pub fn Patch.of(writes: [Write]) -> Patch {
  var patch = Patch {}
  for write in writes { patch.put(write) }
  patch
}

pub fn Patch.has(self, address: Address) -> Bool {
  ((@by_row[address / columns] >> (address % columns)) & 1) == 1
}

pub fn Patch.put(edit self, write: Write) {
  row = write.address / columns
  column = write.address % columns
  @size += Int(not @has(write.address))
  @values[write.address] = write.value
  @by_row[row] |= u32(1) << column
  @by_column[column] |= u32(1) << row
}

// Visits each cell once, with its last value.
pub fn Patch.each(self, visit: fn(Write)) {
  each_bit_backward(@by_row, (row, column) => {
    address = u16(row * columns + column)
    visit(Write { address, value: @values[address] })
  })
}

// Visits each bit that's set, from the last word's highest to the first word's lowest.
pub fn each_bit_backward(bitmap: Bitmap, visit: fn(Int, Int)) {
  for line, word in reverse bitmap {
    var rest = word
    while rest != 0 {
      bit = rest.bit_width() - 1
      rest -= u32(1) << bit
      visit(line, bit)
    }
  }
}

// Scratch space that turns a sequence of writes into the cells that they change, each with its
// last value. A patch lives on the stack during one call, and is no part of a queue's state.

must not panic

import ./bitmap { Bitmap, bitmap_size, count, holds, transposed }
import ./video { Address, Memory, Write, last_value, memory_size }

// Both bitmaps hold the same cells, so that they can be walked along either axis with no sorting.
pub type Patch {
  pub readonly values: Memory,
  pub readonly by_row: Bitmap,
  pub readonly by_column: Bitmap,
  pub readonly size: Size,
}
  claim @size == count(@by_row) and @size == count(@by_column)
  claim every cell in 0..bitmap_size { holds(@by_column, transposed(cell)) == holds(@by_row, cell) }
  claim every cell in memory_size..bitmap_size { not holds(@by_row, cell) }
  claim every cell in 0..memory_size { holds(@by_row, cell) or @values[cell] == 0 }

// The value that the patch gives a cell, if it has that cell.
pub spec fn Patch.get(self, cell: Address) -> u8? {
  if holds(@by_row, cell) { @values[cell] } else { none }
}

pub fn Patch.new() -> Patch {
  claim result.size == 0 and every cell: Address { result.get(cell) is none }
  claim never panics

  Patch { values: [0; memory_size], by_row: bitmap.empty(), by_column: bitmap.empty(), size: 0 }
}

pub fn Patch.of(writes: [Write]) -> Patch {
  claim every cell: Address { result.get(cell) == last_value(writes, cell) }
  claim min(1, writes.size) <= result.size <= writes.size
  claim never panics
  claim terminates

  var patch = Patch.new()
  for write in writes { patch.put(write) }

  patch
}

pub fn Patch.has(self, address: Address) -> Bool {
  claim result == (@get(address) is not none)

  bitmap.has(@by_row, address)
}

pub fn Patch.put(edit self, write: Write) {
  claim every cell: Address {
    @get(cell) == if cell == write.address { write.value } else { (old self).get(cell) }
  }

  claim @size == old @size + Int((old self).get(write.address) is none) and @size > 0
  claim never panics

  proof bitmap.counts_its_cells(@by_row, write.address, bitmap_size)
  @size += Int(not @has(write.address))
  @values[write.address] = write.value
  bitmap.add(edit @by_row, write.address)
  bitmap.add(edit @by_column, transposed(write.address))
}

// A patch doesn't depend on the order of its writes, so a group costs the same when it's sent as
// it did when it was accepted.
pub proof fn same_changes_are_equal(a: Patch, b: Patch) {
  require every cell: Address { a.get(cell) == b.get(cell) }
  claim a == b

  bitmap.same_cells_are_equal(a.by_row, b.by_row)
  bitmap.same_cells_are_equal(a.by_column, b.by_column)
}

// The cells of both patches, with the newer one's values where they share a cell.
pub spec fn overlaid(older: Patch, newer: Patch) -> Patch {
  opaque

  claim every cell: Address { result.get(cell) == (newer.get(cell) else older.get(cell)) }

  var both = newer
  for address in 0..memory_size {
    invariant every cell: Address {
      both.get(cell)
        == if cell < address { newer.get(cell) else older.get(cell) } else { newer.get(cell) }
    }

    if both.get(u16(address)) is none and older.get(u16(address)) is some(value) {
      both.put(Write { address: u16(address), value })
    }
  }

  both
}

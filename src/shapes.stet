// Sorts cells into shapes. Two cells touch if their addresses differ by 1 or by 32, which is just
// where a command can carry on. A shape is all the cells that are linked by touching.

must not panic

import ./bitmap { Bitmap, bitmap_size, count, holds }
import ./commands { capacity }
import ./patch { Patch }
import ./video { Address, Memory, columns, memory_size }

const distances: [Int; 4] = [-columns, -1, 1, columns]

pub type ShapeNumber = u8 where it < capacity

// The number of the shape that each of a patch's cells is in.
pub type Shapes = [ShapeNumber; memory_size]

pub spec fn touch(a: Int, b: Int) -> Bool { a == b + 1 or b == a + 1 or a == b + 32 or b == a + 32 }

// Whether cells that touch always have the same mark, and so each shape has only one.
pub spec fn is_uniform(marks: [u8], cells: Bitmap) -> Bool {
  marks.size == memory_size and every a: Address, b: Address {
    if holds(cells, a) and holds(cells, b) and touch(a, b) { marks[a] == marks[b] }
  }
}

pub fn find_shapes(patch: Patch) -> Shapes {
  spec cells = patch.by_row

  proved require patch.size <= capacity

  // No shape is split.
  claim every a: Address, b: Address {
    if holds(cells, a) and holds(cells, b) and touch(a, b) { result[a] == result[b] }
  }

  // No two shapes share a number, or they could be given different marks.
  claim every marks: Memory, a: Address, b: Address {
    if is_uniform(marks, cells) and holds(cells, a) and holds(cells, b) and result[a] == result[b] {
      marks[a] == marks[b]
    }
  }

  claim never panics
  claim terminates

  var shapes: Shapes = [0; memory_size], unseen = patch.by_row, number = 0
  while bitmap.first(unseen) is some(first) {
    invariant 0 <= number and number + count(unseen) <= capacity
    invariant every a in 0..bitmap_size {
      if holds(unseen, a) { holds(cells, a) }
    }

    invariant every a: Address {
      if holds(cells, a) and not holds(unseen, a) { shapes[a] < number }
    }

    invariant every a: Address, b: Address {
      if holds(cells, a) and holds(cells, b) and touch(a, b) and not holds(unseen, a) {
        not holds(unseen, b) and shapes[a] == shapes[b]
      }
    }

    invariant every marks: Memory, a: Address, b: Address {
      if is_uniform(marks, cells)
          and holds(cells, a)
          and holds(cells, b)
          and shapes[a] == shapes[b] {
        holds(unseen, a) or holds(unseen, b) or marks[a] == marks[b]
      }
    }

    // `stet add` searches only briefly, and needs a measure as plain as this.
    decreases capacity - number

    proof bitmap.counts_its_cells(unseen, first, bitmap_size)
    number_shape(edit shapes, edit unseen, u16(first), u8(number))
    number += 1
  }

  shapes
}

// Takes the shape that `first` is in out of `unseen`, and gives its cells a number.
fn number_shape(edit shapes: Shapes, edit unseen: Bitmap, first: Address, number: ShapeNumber) {
  spec cells = old unseen

  proved require holds(cells, first), count(cells) <= capacity
  claim count(unseen) < count(cells) and not holds(unseen, first)
  claim every a in 0..bitmap_size {
    if holds(unseen, a) { holds(cells, a) }
  }

  claim every a: Address {
    shapes[a] == if holds(cells, a) and not holds(unseen, a) { number } else { old shapes[a] }
  }

  claim every a: Address, b: Address {
    if holds(cells, a) and not holds(unseen, a) and touch(a, b) { not holds(unseen, b) }
  }

  claim every marks: Memory, a: Address {
    if is_uniform(marks, cells) and holds(cells, a) and not holds(unseen, a) {
      marks[a] == marks[first]
    }
  }

  // The shape's cells so far. The neighbors of those before `next` have been looked at.
  var members: [Address; capacity] = [first; capacity], size = 1, next = 0
  bitmap.remove(edit unseen, first)
  shapes[first] = number
  while next < size {
    invariant 0 <= next <= size
      and size + count(unseen) == count(cells)
      and not holds(unseen, first)
    invariant every a in 0..bitmap_size {
      if holds(unseen, a) { holds(cells, a) }
    }

    invariant every a in members[..size] { holds(cells, a) and not holds(unseen, a) }
    invariant every a: Address, b: Address {
      if holds(cells, a) and not holds(unseen, a) and touch(a, b) and holds(unseen, b) {
        members[next..size].has(a)
      }
    }

    decreases capacity - next

    cell = Int(members[next])
    next += 1
    for done, distance in distances {
      invariant every a: Address, b: Address {
        if holds(cells, a) and not holds(unseen, a) and touch(a, b) and holds(unseen, b) {
          a == cell or members[next..size].has(a)
        }
      }

      invariant every i in 0..done {
        cell + distances[i] >= memory_size or not holds(unseen, cell + distances[i])
      }

      if Address.of(cell + distance) is some(neighbor) and bitmap.has(unseen, neighbor) {
        bitmap.remove(edit unseen, neighbor)
        shapes[neighbor] = number
        members[size] = neighbor
        size += 1
      }
    }
  }
}

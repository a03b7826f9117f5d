// Sorts cells into shapes. Two cells touch if their addresses differ by 1 or by 32, which is just
// where a command can carry on. A shape is all the cells that are linked by touching.

must not panic

import ./bitmap { Bitmap, Walk, count, holds }
import ./commands { capacity }
import ./patch { Patch }
import ./video { Address, Memory, columns, memory_size }

const distances: [Int; 4] = [-columns, -1, 1, columns]

pub type ShapeNumber = u8 where it < capacity

// The number of the shape that each of a patch's cells is in.
pub type Shapes = [ShapeNumber; memory_size]

pub spec fn touch(a: Int, b: Int) -> Bool { a == b + 1 or b == a + 1 or a == b + 32 or b == a + 32 }

// Whether cells that touch always have the same mark, and so each shape has only one.
pub spec fn is_uniform(marks: [u8], cells: Bitmap) -> Bool {
  marks.size == memory_size and every a: Address, b: Address {
    if holds(cells, a) and holds(cells, b) and touch(a, b) { marks[a] == marks[b] }
  }
}

pub fn find_shapes(patch: Patch) -> Shapes {
  spec cells = patch.by_row

  proved require patch.size <= capacity

  // No shape is split.
  claim every a: Address, b: Address {
    if holds(cells, a) and holds(cells, b) and touch(a, b) { result[a] == result[b] }
  }

  // No two shapes share a number, or they could be given different marks.
  claim every marks: Memory, a: Address, b: Address {
    if is_uniform(marks, cells) and holds(cells, a) and holds(cells, b) and result[a] == result[b] {
      marks[a] == marks[b]
    }
  }

  claim never panics
  claim terminates

  var shapes: Shapes = [0; memory_size], found = 0
  var unseen = patch.by_row, walk = Walk.new(patch.by_row)
  while walk.next() is some(cell) {
    invariant walk.cells == cells and 0 <= found and found + walk.left() <= capacity
    invariant count(unseen) <= capacity
    invariant every a: Address {
      if holds(unseen, a) { holds(cells, a) and a < walk.end }
    }

    invariant every a: Address {
      if holds(cells, a) and not holds(unseen, a) { shapes[a] < found }
    }

    invariant every a: Address, b: Address {
      if holds(cells, a) and holds(cells, b) and touch(a, b) and not holds(unseen, a) {
        not holds(unseen, b) and shapes[a] == shapes[b]
      }
    }

    invariant every marks: Memory, a: Address, b: Address {
      if is_uniform(marks, cells)
          and holds(cells, a)
          and holds(cells, b)
          and shapes[a] == shapes[b] {
        holds(unseen, a) or holds(unseen, b) or marks[a] == marks[b]
      }
    }

    decreases walk.left()

    if bitmap.has(unseen, cell) {
      number_shape(edit shapes, edit unseen, u16(cell), u8(found))
      found += 1
    }
  }

  shapes
}

// Takes the shape that `first` is in out of `unseen`, and gives its cells a number.
fn number_shape(edit shapes: Shapes, edit unseen: Bitmap, first: Address, number: ShapeNumber) {
  spec cells = old unseen

  proved require holds(cells, first), count(cells) <= capacity
  claim count(unseen) <= capacity and not holds(unseen, first)
  claim every a: Address {
    if holds(unseen, a) { holds(cells, a) }
  }

  claim every a: Address {
    shapes[a] == if holds(cells, a) and not holds(unseen, a) { number } else { old shapes[a] }
  }

  claim every a: Address, b: Address {
    if holds(cells, a) and not holds(unseen, a) and touch(a, b) { not holds(unseen, b) }
  }

  claim every marks: Memory, a: Address {
    if is_uniform(marks, cells) and holds(cells, a) and not holds(unseen, a) {
      marks[a] == marks[first]
    }
  }

  // These cells have been numbered, and their neighbors haven't been looked at yet.
  var edge: [Address; capacity] = [first; capacity], size = 1
  bitmap.remove(edit unseen, first)
  shapes[first] = number
  while size > 0 {
    invariant 0 <= size and size + count(unseen) <= capacity and not holds(unseen, first)
    invariant every a: Address {
      if holds(unseen, a) { holds(cells, a) }
    }

    invariant every a: Address {
      shapes[a] == if holds(cells, a) and not holds(unseen, a) { number } else { old shapes[a] }
    }

    invariant every a in edge[..size] { holds(cells, a) and not holds(unseen, a) }
    invariant every a: Address, b: Address {
      if holds(cells, a) and not holds(unseen, a) and touch(a, b) and holds(unseen, b) {
        edge[..size].has(a)
      }
    }

    invariant every marks: Memory, a: Address {
      if is_uniform(marks, cells) and holds(cells, a) and not holds(unseen, a) {
        marks[a] == marks[first]
      }
    }

    decreases size + count(unseen)

    size -= 1
    cell = Int(edge[size])
    for done, distance in distances {
      invariant every a: Address, b: Address {
        if holds(cells, a) and not holds(unseen, a) and touch(a, b) and holds(unseen, b) {
          a == cell or edge[..size].has(a)
        }
      }

      invariant every i in 0..done {
        cell + distances[i] >= memory_size or not holds(unseen, cell + distances[i])
      }

      if Address.of(cell + distance) is some(neighbor) and bitmap.has(unseen, neighbor) {
        bitmap.remove(edit unseen, neighbor)
        shapes[neighbor] = number
        edge[size] = neighbor
        size += 1
      }
    }
  }
}

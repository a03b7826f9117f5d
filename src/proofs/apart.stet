// Why shapes cost the same in a larger patch as they do alone.

part of bursts

// Whether a patch is some of the shapes of a larger one.
pub spec fn is_shapes_of(piece: Patch, whole: Patch) -> Bool {
  piece.size <= capacity
    and whole.size <= capacity
    and (every cell: Address {
      piece.get(cell) is none or piece.get(cell) == whole.get(cell)
    })
    and every a: Address, b: Address {
      if holds(piece.by_row, a) and touch(a, b) and holds(whole.by_row, b) {
        holds(piece.by_row, b)
      }
    }
}

// What the two halves of `ones_around` count.
proof fn line_of_ones(word: u32, bit: Int) {
  spec over = (~(word >> bit)).trailing_zeros()
  spec under = (~(word <<% (31 - bit))).leading_zeros()

  require 0 <= bit < 32

  claim not has_bit32(word, bit + over) and not has_bit32(word, bit - under) by bits
  claim every at in 0..32 {
    if bit - under < at < bit + over { has_bit32(word, at) }
  } by bits

  claim bit + over <= 32 and bit - under >= -1 by bits
}

proof fn same_line_of_ones(piece: u32, whole: u32, bit: Int) {
  require 0 <= bit < 32, has_bit32(piece, bit)
  require every at in 0..32 {
    if has_bit32(piece, at) { has_bit32(whole, at) }
  }

  require every at in 0..31 {
    if has_bit32(whole, at) and has_bit32(whole, at + 1) {
      has_bit32(piece, at) == has_bit32(piece, at + 1)
    }
  }

  claim ones_around(piece, bit) == ones_around(whole, bit)

  line_of_ones(piece, bit)
  line_of_ones(whole, bit)
}

proof fn same_axis(piece: Patch, whole: Patch, cell: Address) {
  require is_shapes_of(piece, whole), holds(piece.by_row, cell)
  claim every strategy: Strategy {
    strategy.is_vertical(piece, cell) == strategy.is_vertical(whole, cell)
  }

  (row, column) = (cell / 32, cell % 32)
  same_line_of_ones(piece.by_row[row], whole.by_row[row], column)
  prove every at in 0..32 {
    has_bit32(piece.by_column[column], at) == holds(piece.by_row, 32 * at + column)
      and has_bit32(whole.by_column[column], at) == holds(whole.by_row, 32 * at + column)
  }

  same_line_of_ones(piece.by_column[column], whole.by_column[column], row)
}

// Marks each of a patch's cells with its shape's number, and other cells with one that no shape
// has.
spec fn shape_marks(patch: Patch) -> Memory {
  opaque

  require patch.size <= capacity
  claim every cell: Address {
    result[cell] == if holds(patch.by_row, cell) { find_shapes(patch)[cell] } else { capacity }
  }

  shapes = find_shapes(patch)
  var marks: Memory = [capacity; memory_size]
  for address in 0..memory_size {
    invariant every cell: Address {
      marks[cell]
        == if cell < address and holds(patch.by_row, cell) { shapes[cell] } else { capacity }
    }

    if holds(patch.by_row, address) { marks[address] = shapes[address] }
  }

  marks
}

proof fn same_shape(piece: Patch, whole: Patch, cell: Address, other: Address) {
  spec (alone, together) = (find_shapes(piece), find_shapes(whole))

  require is_shapes_of(piece, whole), holds(piece.by_row, cell)

  claim (holds(piece.by_row, other) and alone[other] == alone[cell])
    == (holds(whole.by_row, other) and together[other] == together[cell])

  prove is_uniform(shape_marks(piece), whole.by_row)
    and is_uniform(shape_marks(whole), piece.by_row)
}

spec fn region_of(patch: Patch) -> [Bool] {
  range_list(0, memory_size).map(cell => holds(patch.by_row, cell))
}

proof fn same_price(piece: Patch, whole: Patch, costs: Costs, cell: Address, strategy: Strategy) {
  spec (alone, together) = (find_shapes(piece), find_shapes(whole))

  require is_shapes_of(piece, whole), holds(piece.by_row, cell)

  claim strategy.shape_cycles(piece, costs, alone[cell])
    == strategy.shape_cycles(whole, costs, together[cell])

  (small, large) = (strategy.layout(piece), strategy.layout(whole))
  prove every at: Address {
    if holds(piece.by_row, at) { small.is_vertical(at) == large.is_vertical(at) }
  } by {
    same_axis(piece, whole, at)
  }

  prove every at: Address {
    (if alone[at] == alone[cell] { small.share(piece.values, costs, at) } else { 0 })
      == (if together[at] == together[cell] { large.share(whole.values, costs, at) } else { 0 })
  } by {
    same_shape(piece, whole, cell, at)
    if holds(piece.by_row, at) {
      shapes_are_local(piece, small, whole, large, costs, region_of(piece), at)
    }
  }
}

proof fn same_share(piece: Patch, whole: Patch, costs: Costs, cell: Address) {
  spec (small, large) = (cheapest_layout(piece, costs), cheapest_layout(whole, costs))

  require is_shapes_of(piece, whole), holds(piece.by_row, cell)

  claim small.share(piece.values, costs, cell) == large.share(whole.values, costs, cell)

  prove every at: Address {
    if holds(piece.by_row, at) { small.is_vertical(at) == large.is_vertical(at) }
  } by {
    // All three prices are the same, so the same strategy wins.
    same_price(piece, whole, costs, at, :rows)
    same_price(piece, whole, costs, at, :columns)
    same_price(piece, whole, costs, at, :longer_lines)
    prove best_strategy(piece, costs, find_shapes(piece)[at])
      == best_strategy(whole, costs, find_shapes(whole)[at])
    same_axis(piece, whole, at)
  }

  shapes_are_local(piece, small, whole, large, costs, region_of(piece), cell)
}

pub proof fn pieces_add_up(a: Patch, b: Patch, whole: Patch, costs: Costs) {
  require is_shapes_of(a, whole), is_shapes_of(b, whole)
  require every cell: Address {
    Int(holds(whole.by_row, cell)) == Int(holds(a.by_row, cell)) + Int(holds(b.by_row, cell))
  }

  claim cycles_to_run(encode(whole, costs).bytes(), costs)
    == cycles_to_run(encode(a, costs).bytes(), costs)
      + cycles_to_run(encode(b, costs).bytes(), costs)

  (first, second) = (cheapest_layout(a, costs), cheapest_layout(b, costs))
  both = cheapest_layout(whole, costs)
  prove every cell: Address {
    both.share(whole.values, costs, cell)
      == first.share(a.values, costs, cell) + second.share(b.values, costs, cell)
  } by {
    // A cell has its share in the piece that it's in, and none in the other.
    if holds(a.by_row, cell) { same_share(a, whole, costs, cell) }
    if holds(b.by_row, cell) { same_share(b, whole, costs, cell) }
  }

  prove both.shares(whole.values, costs)
    == first.shares(a.values, costs) + second.shares(b.values, costs)
  cycles_are_shares(first, a, costs)
  cycles_are_shares(second, b, costs)
  cycles_are_shares(both, whole, costs)
}

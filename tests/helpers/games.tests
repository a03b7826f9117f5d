// Helpers that the generated games share.

import random
import vblank {
  BudgetRefusal, Column, Cost, Costs, Options, Picture, Queue, Rectangle, RedrawRefusal, Refusal,
  Row, Write,
}
import ./drawing { Block, Pattern, play }

pub type Step = draw(Block) | draw_corner(Block) | redraw(Area) | set_budget(u32) | frame

// A redraw, which is cut off at the edges of the map.
pub data Area { column: Column, row: Row, width: u8, height: u8, pattern: Pattern, shade: Bool }

pub fn Area.rectangle(self) -> Rectangle {
  Rectangle {
    column: @column,
    row: @row,
    width: min(Int(@width), 32 - @column),
    height: min(Int(@height), 30 - @row),
  }
}

// Its tiles are `base` and the one after that.
pub fn Area.picture(self, base: u8) -> Picture {
  var picture: Picture = [0; 960]
  for cell in 0..960 {
    change = match @pattern {
      :solid => 0
      :row_stripes => cell / 32
      :column_stripes => cell
      :varied => cell / 5
    }

    picture[cell] = base + u8((Int(@shade) + change) % 2)
  }

  picture
}

// The single writes that it counts as, lowest address first.
pub fn Area.writes(self, base: u8) -> List<Write> {
  (rectangle, picture) = (@rectangle(), @picture(base))
  List.filled_by(rectangle.width * rectangle.height, i => {
    (column, row) = (@column + i % rectangle.width, @row + i / rectangle.width)
    Write.tile(column, row, picture[row * 32 + column])
  })
}

pub fn offer_redraw(edit queue: Queue, area: Area, base: u8) -> RedrawRefusal? {
  tile = base + u8(area.shade)
  queue.redraw(
    area.rectangle(),
    if area.pattern is :solid { :tile(tile) } else { :picture },
  ) catch refusal {
    return refusal
  }

  none
}

pub fn offer(edit queue: Queue, writes: [Write]) -> Refusal? {
  if writes is [only] {
    queue.write(only) catch refusal { return refusal }
  } else {
    queue.write_group(writes) catch refusal { return refusal }
  }

  none
}

pub fn offer_budget(edit queue: Queue, budget: u32) -> BudgetRefusal? {
  queue.set_budget(budget) catch refusal { return refusal }
  none
}

// What a group costs when it has a pause to itself.
pub fn cycles_alone(writes: [Write], costs: Costs) -> Int {
  var roomy = Queue.new(Options { budget: u32.max_value(), costs })
  roomy.write_group(writes)
  play(roomy.next_frame().commands.bytes(), costs).cycles
}

fn random_cost(edit rng: random.Rng) -> Cost {
  Cost { setup: u16(rng.below(40)), per_cell: u16(rng.below(10)) }
}

pub fn random_costs(edit rng: random.Rng) -> Costs {
  Costs {
    horizontal_run: random_cost(edit rng),
    horizontal_fill: random_cost(edit rng),
    vertical_run: random_cost(edit rng),
    vertical_fill: random_cost(edit rng),
  }
}

// These are often close to what a block or a single cell costs.
pub fn random_budget(edit rng: random.Rng) -> u32 { u32(rng.below([30, 150, 700][rng.below(3)])) }

// A third of these are single cells.
pub fn random_block(edit rng: random.Rng, largest: Int) -> Block {
  side = if rng.below(3) == 0 { 1 } else { largest }
  Block {
    left: rng.below(8),
    top: rng.below(8),
    width: 1 + rng.below(side),
    height: 1 + rng.below(side),
    pattern: Pattern.all[rng.below(4)],
    shade: rng.below(2),
  }
}

// These start near a corner, where the blocks are.
pub fn random_area(edit rng: random.Rng) -> Area {
  largest = if rng.below(2) == 0 { 64 } else { 8 }
  Area {
    column: (26 + rng.below(10)) % 32,
    row: (24 + rng.below(10)) % 30,
    width: u8(rng.below(largest)),
    height: u8(rng.below(largest)),
    pattern: Pattern.all[rng.below(4)],
    shade: rng.below(2) == 0,
  }
}

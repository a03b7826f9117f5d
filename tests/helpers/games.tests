// Helpers that the generated games share.

import random
import vblank {
  BudgetRefusal, Column, Cost, Costs, Options, Picture, Queue, Rectangle, RedrawRefusal, Refusal,
  Row, Write,
}
import ./drawing { Block, Pattern, play }

pub type Step = draw(Block) | draw_corner(Block) | redraw(Area) | set_budget(u32) | frame

// A queue, with something that checks each of its answers. Checkers share the games that they're
// given, and nothing of how they judge them.
pub trait Checker {
  draw(edit self, block: Block) fails Refusal
  redraw(edit self, area: Area) fails Refusal
  set_budget(edit self, budget: u32) fails BudgetRefusal
  show_frame(edit self) fails Refusal
  drain(edit self) fails Refusal
}

// Takes the steps, and then drains the queue.
pub fn Checker.play(edit self, steps: [Step]) {
  for step in steps {
    match step {
      :draw(block) => @draw(block)
      :draw_corner(block) => @draw(Block { ..block, width: 1, height: 1 })
      :redraw(area) => @redraw(area)
      :set_budget(budget) => @set_budget(budget)
      :frame => @show_frame()
    }
  }

  @drain()
}

// A redraw, which is cut off at the edges of the map.
pub data Area { column: Column, row: Row, width: u8, height: u8, pattern: Pattern, shade: Bool }

pub fn Area.rectangle(self) -> Rectangle {
  Rectangle {
    column: @column,
    row: @row,
    width: min(Int(@width), 32 - @column),
    height: min(Int(@height), 30 - @row),
  }
}

// Its tiles are `base` and the one after that.
pub fn Area.picture(self, base: u8) -> Picture {
  var picture: Picture = [0; 960]
  for cell in 0..960 {
    change = match @pattern {
      :solid => 0
      :row_stripes => cell / 32
      :column_stripes => cell
      :varied => cell / 5
    }

    picture[cell] = base + u8((Int(@shade) + change) % 2)
  }

  picture
}

// The single writes that it counts as, lowest address first.
pub fn Area.writes(self, base: u8) -> List<Write> {
  (rectangle, picture) = (@rectangle(), @picture(base))
  List.filled_by(rectangle.width * rectangle.height, i => {
    (column, row) = (@column + i % rectangle.width, @row + i / rectangle.width)
    Write.tile(column, row, picture[row * 32 + column])
  })
}

pub fn offer_redraw(edit queue: Queue, area: Area, base: u8) -> RedrawRefusal? {
  tile = base + u8(area.shade)
  queue.redraw(
    area.rectangle(),
    if area.pattern is :solid { :tile(tile) } else { :picture },
  ) catch refusal {
    return refusal
  }

  none
}

pub fn offer(edit queue: Queue, writes: [Write]) -> Refusal? {
  if writes is [only] {
    queue.write(only) catch refusal { return refusal }
  } else {
    queue.write_group(writes) catch refusal { return refusal }
  }

  none
}

pub fn offer_budget(edit queue: Queue, budget: u32) -> BudgetRefusal? {
  queue.set_budget(budget) catch refusal { return refusal }
  none
}

// What a group costs when it has a pause to itself.
pub fn cycles_alone(writes: [Write], costs: Costs) -> Int {
  var roomy = Queue.new(Options { budget: u32.max_value(), costs })
  roomy.write_group(writes)
  play(roomy.next_frame().commands.bytes(), costs).cycles
}

fn random_cost(edit rng: random.Rng) -> Cost {
  Cost { setup: u16(rng.below(40)), per_cell: u16(rng.below(10)) }
}

pub fn random_costs(edit rng: random.Rng) -> Costs {
  Costs {
    horizontal_run: random_cost(edit rng),
    horizontal_fill: random_cost(edit rng),
    vertical_run: random_cost(edit rng),
    vertical_fill: random_cost(edit rng),
  }
}

// These are often close to what a block or a single cell costs.
fn random_budget(edit rng: random.Rng) -> u32 { u32(rng.below([30, 150, 700][rng.below(3)])) }

// A third of these are single cells.
fn random_block(edit rng: random.Rng, largest: Int) -> Block {
  side = if rng.below(3) == 0 { 1 } else { largest }
  Block {
    left: rng.below(8),
    top: rng.below(8),
    width: 1 + rng.below(side),
    height: 1 + rng.below(side),
    pattern: Pattern.all[rng.below(4)],
    shade: rng.below(2),
  }
}

// These start near a corner, where the blocks are.
fn random_area(edit rng: random.Rng) -> Area {
  largest = if rng.below(2) == 0 { 64 } else { 8 }
  Area {
    column: (26 + rng.below(10)) % 32,
    row: (24 + rng.below(10)) % 30,
    width: u8(rng.below(largest)),
    height: u8(rng.below(largest)),
    pattern: Pattern.all[rng.below(4)],
    shade: rng.below(2) == 0,
  }
}

// What a long game stresses. It draws a block in each round, and takes each other kind of step once
// in so many rounds, on average.
pub data Odds {
  rounds: Int = 60,
  rounds_per_frame: (Int, Int),  // Each game picks a number from the first to the second.
  rounds_per_redraw: Int? = none,
  rounds_per_budget: Int? = none,
  // Whether each row of a block has one value, which makes for fills.
  has_solid_rows: Bool = false,
}

// Frames are rare, so groups merge and the queue fills up.
pub const crowded = Odds { rounds: 130, rounds_per_frame: (2, 31) }

// Frames are common, so some have cycles to spare for a redraw.
pub const with_redraws = Odds { rounds_per_frame: (1, 8), rounds_per_redraw: 6 }

// The budget changes while groups and redraws are waiting.
pub const with_budgets = Odds {
  rounds_per_frame: (1, 12),
  rounds_per_redraw: 12,
  rounds_per_budget: 3,
}

// A test's own generated steps are few, and their budgets are seldom close to what the groups cost.
pub fn long_game(edit rng: random.Rng, odds: Odds) -> List<Step> {
  largest = 1 + rng.below(7)
  (fewest, most) = odds.rounds_per_frame
  rounds_per_frame = fewest + rng.below(most - fewest + 1)
  var steps = List<Step>()
  for _ in 0..odds.rounds {
    if once_in(edit rng, rounds_per_frame) { steps.push(:frame) }
    if once_in(edit rng, odds.rounds_per_redraw) { steps.push(:redraw(random_area(edit rng))) }
    if once_in(edit rng, odds.rounds_per_budget) {
      steps.push(:set_budget(random_budget(edit rng)))
    }

    var block = random_block(edit rng, largest)
    if odds.has_solid_rows {
      block.pattern = if once_in(edit rng, 2) { :solid } else { :row_stripes }
    }

    steps.push(:draw(block))
  }

  steps
}

// Two random areas seldom cover each other, so this game keeps asking for the same one.
pub fn restarting_game(edit rng: random.Rng) -> List<Step> {
  area = random_area(edit rng)
  frames_per_ask = 1 + rng.below(6)
  var steps = List<Step>()
  for _ in 0..40 {
    while once_in(edit rng, frames_per_ask + 1) { steps.push(:redraw(area)) }
    if once_in(edit rng, 8) { steps.push(:redraw(random_area(edit rng))) }
    if once_in(edit rng, 8) { steps.push(:set_budget(random_budget(edit rng))) }
    if once_in(edit rng, 2) { steps.push(:draw(random_block(edit rng, 4))) }
    steps.push(:frame)
  }

  steps.push(:set_budget(700))  // A low budget could take 960 frames to drain.
  steps
}

fn once_in(edit rng: random.Rng, times: Int?) -> Bool { times is some(n) and rng.below(n) == 0 }

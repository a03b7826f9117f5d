// Helpers that the generated games share.

import random
import vblank { Cost, Costs, Options, Queue, Refusal, Write }
import ../src/drawing { Block, Pattern, play }

pub type Step = draw(Block) | draw_corner(Block) | frame

pub fn offer(edit queue: Queue, writes: [Write]) -> Refusal? {
  if writes is [only] {
    queue.write(only) catch refusal { return refusal }
  } else {
    queue.write_group(writes) catch refusal { return refusal }
  }

  none
}

// What a group costs when it has a pause to itself.
pub fn cycles_alone(writes: [Write], costs: Costs) -> Int {
  var roomy = Queue.new(Options { budget: u32.max_value(), costs })
  roomy.write_group(writes)
  play(roomy.next_frame().commands.bytes(), costs).cycles
}

fn random_cost(edit rng: random.Rng) -> Cost {
  Cost { setup: u16(rng.below(40)), per_cell: u16(rng.below(10)) }
}

pub fn random_costs(edit rng: random.Rng) -> Costs {
  Costs {
    horizontal_run: random_cost(edit rng),
    horizontal_fill: random_cost(edit rng),
    vertical_run: random_cost(edit rng),
    vertical_fill: random_cost(edit rng),
  }
}

// A third of these are single cells.
pub fn random_block(edit rng: random.Rng, largest: Int) -> Block {
  side = if rng.below(3) == 0 { 1 } else { largest }
  Block {
    left: rng.below(8),
    top: rng.below(8),
    width: 1 + rng.below(side),
    height: 1 + rng.below(side),
    pattern: Pattern.all[rng.below(4)],
    shade: rng.below(2),
  }
}

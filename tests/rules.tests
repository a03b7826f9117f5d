// Plays generated games through the public interface, and checks the rules in NOTES.md by watching
// the screen.

import random
import vblank { Memory, Options, Picture, Queue, Write, memory_size }
import ./helpers/drawing { Block, play }
import ./helpers/games {
  Area, Checker, Step, crowded, cycles_alone, long_game, offer, offer_budget, offer_redraw,
  random_costs, with_budgets, with_redraws,
}

// A value's upper bits are the number of the group or redraw that wrote it, so the screen shows
// whose each cell is. The lowest bit is left for the pattern.
const max_groups = 127

fn author(value: u8) -> Int { value / 2 }

// An accepted group that hasn't reached the screen, and how many more frames it may take.
data Awaited { number: Int, writes: List<Write>, frames_left: Int }

type Game {
  queue: Queue,
  screen: Memory = [0; memory_size],
  direct: Memory = [0; memory_size],  // The plain version, which makes each write at once.
  picture: Picture = [0; 960],
  accepted: Int = 0,
  awaited: List<Awaited> = [],
}

Game is Checker {
  fn draw(edit self, block: Block) {
    if @accepted == max_groups { return }
    number = @accepted + 1
    writes = block.writes().map(write => Write { ..write, value: u8(number * 2 + write.value % 2) })
    before = copy @queue
    refusal = offer(edit @queue, writes)

    if writes.size > 120 {
      expect refusal == :over_capacity(writes.size)
    } else {
      cycles = cycles_alone(writes, before.options.costs)
      if cycles > before.options.budget {
        expect refusal == :over_budget(cycles)
      } else if refusal is not none {
        expect refusal == :full and before.backlog() + writes.size > 120
      }
    }

    if refusal is not none {
      expect drained(@queue, @picture) == drained(before, @picture)
      expect @queue.redraw_left() == before.redraw_left()
      return
    }

    for write in writes { @direct[write.address] = write.value }
    @accepted = number

    // A group waits at most a frame for each group in line, and so never longer than the backlog.
    frames_left = min(@awaited.size + 1, @queue.backlog())
    @awaited.push(Awaited { number, writes, frames_left })
  }

  fn redraw(edit self, area: Area) {
    if @accepted == max_groups { return }
    base = u8((@accepted + 1) * 2)
    before = copy @queue
    if offer_redraw(edit @queue, area, base) is not none or area.rectangle().is_empty() {
      expect @queue == before
      return
    }

    for write in area.writes(base) { @direct[write.address] = write.value }
    @picture = area.picture(base)
    @accepted += 1
  }

  // The groups that are awaited keep the waits that they were promised.
  fn set_budget(edit self, budget: u32) {
    before = copy @queue
    if offer_budget(edit @queue, budget) is not none {
      expect @queue == before and budget < before.options.budget and not before.is_drained()
      return
    }

    expect @queue.options == Options { ..before.options, budget }
    var restored = copy @queue
    restored.set_budget(before.options.budget)
    expect restored == before
  }

  fn show_frame(edit self) {
    (before, was_left) = (@queue.backlog(), @queue.redraw_left())
    frame = @queue.next_frame(@picture)
    played = play(frame.commands.bytes(), @queue.options.costs)
    expect played.cycles == frame.cycles and played.cycles <= @queue.options.budget
    expect frame.backlog == @queue.backlog() and (frame.backlog < before or before == 0)
    expect frame.redraw_left < was_left or was_left == 0 or before > 0

    var applied = copy @screen
    frame.commands.apply(edit applied)
    for write in played.writes {
      expect author(write.value) > author(@screen[write.address])
      @screen[write.address] = write.value
    }

    expect applied == @screen

    // If any of a group is on the screen, none of its cells shows anything older.
    @awaited.retain(
      group => group.writes.any(write => author(@screen[write.address]) < group.number)
    )
    for edit group in @awaited {
      expect group.writes.all(write => author(@screen[write.address]) != group.number)
      group.frames_left -= 1
      expect group.frames_left > 0
    }

    if frame.backlog == 0 { expect @cells_behind() == frame.redraw_left }
  }

  fn drain(edit self) {
    while not @queue.is_drained() { @show_frame() }
    expect @screen == @direct
  }
}

// The frames that send the backlog.
fn drained(take queue: Queue, picture: Picture) -> List<List<u8>> {
  var frames = List<List<u8>>()
  while queue.backlog() > 0 { frames.push(copy queue.next_frame(picture).commands.bytes()) }
  frames
}

fn Game.cells_behind(self) -> Int {
  var count = 0
  for cell, value in @screen { count += Int(value != @direct[cell]) }
  count
}

fn check_game(options: Options, steps: [Step]) {
  var game = Game { queue: Queue.new(options) }
  game.play(steps)
}

test "the rules hold with any budget and costs" (options: Options, steps: List<Step>) {
  check_game(options, steps)
}

test "the rules hold in a long game with a tight budget" (seed: u64) {
  set_time_limit(120s)

  var rng = random.new(seed)
  options = Options { costs: random_costs(edit rng), budget: u32(20 + rng.below(300)) }
  check_game(options, long_game(edit rng, crowded))
}

test "the rules hold in a long game with redraws" (seed: u64) {
  set_time_limit(120s)

  var rng = random.new(seed)
  options = Options { costs: random_costs(edit rng), budget: u32(20 + rng.below(700)) }
  check_game(options, long_game(edit rng, with_redraws))
}

test "the rules hold in a long game whose budget changes" (seed: u64) {
  set_time_limit(120s)

  var rng = random.new(seed)
  options = Options { costs: random_costs(edit rng) }
  check_game(options, long_game(edit rng, with_budgets))
}

// Compares the queue with a plain list of groups, written from "How it decides" in README.md. The
// games in rules.tests give each group its own values. These share two, so fills span groups.

import random
import vblank { Options, Queue, Refusal, Write }
import ../src/drawing { Block, Pattern, play }
import ./games { Step, cycles_alone, offer, random_block, random_costs }

type Cells = Map<Int, u8>

fn cells_of(writes: [Write]) -> Cells { Map.of(writes, write => (Int(write.address), write.value)) }

fn overlaid(older: Cells, newer: Cells) -> Cells {
  var cells = copy older
  for address, value in newer { cells[address] = value }
  cells
}

fn why_too_large(cells: Cells, options: Options) -> Refusal? {
  if cells.size > 120 { return :over_capacity(cells.size) }
  writes = cells.map((address, value) => Write { address: u16(address), value })
  cycles = cycles_alone(writes, options.costs)
  if cycles > options.budget { :over_budget(cycles) } else { none }
}

type Model { options: Options, groups: List<Cells> = [] }

fn Model.backlog(self) -> Int { @groups.sum(group => group.size) }

fn Model.offer(edit self, writes: [Write]) -> Refusal? {
  var group = cells_of(writes), others = copy @groups, place = @groups.size
  if why_too_large(group, @options) is some(refusal) { return refusal }
  for at, older in reverse @groups {
    if not older.any((address, _) => group.has(address)) { continue }
    merged = overlaid(older, group)
    if why_too_large(merged, @options) is not none { break }
    group = merged
    others.remove(at)
    place = at
  }

  others.insert(place, group)
  if others.sum(each_group => each_group.size) > 120 { return :full }
  @groups = others
  none
}

fn Model.first_changes(self, count: Int) -> Cells {
  var cells = Cells()
  for group in @groups[..count] { cells = overlaid(cells, group) }
  cells
}

fn Model.fit(self, count: Int) -> Bool { why_too_large(@first_changes(count), @options) is none }

type Game { queue: Queue, model: Model, spanning_fills: Int = 0 }

fn Game.new(options: Options) -> Game {
  Game { queue: Queue.new(options), model: Model { options } }
}

fn Game.draw(edit self, block: Block) {
  writes = block.writes().map(write => Write { ..write, value: write.value % 2 })
  expect offer(edit @queue, writes) == @model.offer(writes)
  expect @queue.backlog() == @model.backlog()
}

fn Game.show_frame(edit self) {
  frame = @queue.next_frame()
  played = play(frame.commands.bytes(), @model.options.costs)
  expect played.cycles == frame.cycles and played.cycles <= @model.options.budget

  // The queue chooses how many groups to send, and the backlog shows what it chose.
  waiting = @model.groups.size
  var sent = 0
  while @model.groups[sent..].sum(group => group.size) > frame.backlog { sent += 1 }
  expect sent == waiting or (sent > 0 and not @model.fit(sent + 1) and not @model.fit(waiting))

  changes = @model.first_changes(sent)
  expect cells_of(played.writes) == changes and played.writes.size == changes.size

  for command in frame.commands.iter() {
    if not command.kind.is_fill or command.count == 1 { continue }
    (first, second) = (Int(command.address), command.address + command.kind.stride)
    @spanning_fills += Int(not @model.groups.any(group => group.has(first) and group.has(second)))
  }

  @model.groups.remove_range(0, sent)
  expect frame.backlog == @model.backlog() and frame.backlog == @queue.backlog()
}

fn Game.drain(edit self) {
  while @model.backlog() > 0 { @show_frame() }
  @show_frame()
}

test "the queue agrees with a plain list of groups" (options: Options, steps: List<Step>) {
  var game = Game.new(options)
  for step in steps {
    match step {
      :draw(block) => game.draw(block)
      :draw_corner(block) => game.draw(Block { ..block, width: 1, height: 1 })
      :frame => game.show_frame()
    }
  }

  game.drain()
}

fn long_game(edit rng: random.Rng, options: Options) -> Game {
  var game = Game.new(options)
  largest = 1 + rng.below(7)
  steps_per_frame = 2 + rng.below(30)
  for _ in 0..100 {
    if rng.below(steps_per_frame) == 0 { game.show_frame() }
    game.draw(Block { ..random_block(edit rng, largest), pattern: Pattern.all[rng.below(2)] })
  }

  game.drain()
  game
}

test "the queue agrees with a plain list in a long game with a tight budget" (seed: u64) {
  set_time_limit(120s)

  var rng = random.new(seed)
  options = Options { budget: u32(20 + rng.below(300)), costs: random_costs(edit rng) }
  _ = long_game(edit rng, options)
}

test "long games do have fills that span groups" {
  var rng = random.new(1), spanning_fills = 0
  for _ in 0..10 {
    spanning_fills += long_game(edit rng, Options { budget: 200 }).spanning_fills
  }

  expect spanning_fills >= 20
}

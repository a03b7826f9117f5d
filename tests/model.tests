// Compares the queue with a plain list of groups, written from "The rules" in README.md. The games
// in rules.tests give each group its own values. These share two, so fills span groups.

import random
import vblank { BudgetRefusal, Options, Picture, Queue, RedrawRefusal, Refusal, Write }
import ./helpers/drawing { Block, play }
import ./helpers/games {
  Area, Checker, Odds, Step, crowded, cycles_alone, long_game, offer, offer_budget, offer_redraw,
  random_costs, restarting_game, with_budgets, with_redraws,
}

type Cells = Map<Int, u8>

fn cells_of(writes: [Write]) -> Cells { Map.of(writes, write => (Int(write.address), write.value)) }

fn overlaid(older: Cells, newer: Cells) -> Cells {
  var cells = copy older
  for address, value in newer { cells[address] = value }
  cells
}

fn price(cells: Cells, options: Options) -> Int {
  cycles_alone(cells.map((address, value) => Write { address: u16(address), value }), options.costs)
}

fn why_too_large(cells: Cells, options: Options) -> Refusal? {
  if cells.size > 120 { return :over_capacity(cells.size) }
  cycles = price(cells, options)
  if cycles > options.budget { :over_budget(cycles) } else { none }
}

type Model {
  options: Options,
  groups: List<Cells> = [],
  redraw: List<Write> = [],  // The cells that are left, lowest address first.
  last_backlog: Int = 0,
  stalls: Int = 0,
  was_replaced: Bool = false,
  restarts: Int = 0,
}

fn Model.backlog(self) -> Int { @groups.sum(group => group.size) }

fn Model.offer(edit self, writes: [Write]) -> Refusal? {
  var group = cells_of(writes), others = copy @groups, place = @groups.size
  if why_too_large(group, @options) is some(refusal) { return refusal }
  for at, older in reverse @groups {
    if not older.any((address, _) => group.has(address)) { continue }
    merged = overlaid(older, group)
    if why_too_large(merged, @options) is not none { break }
    group = merged
    others.remove(at)
    place = at
  }

  others.insert(place, group)
  if others.sum(each_group => each_group.size) > 120 { return :full }
  @groups = others
  @redraw.retain(cell => not writes.any(write => write.address == cell.address))
  none
}

fn Model.offer_redraw(edit self, writes: [Write]) -> RedrawRefusal? {
  if writes.is_empty() { return none }
  cycles = cycles_alone(writes[..1], @options.costs)
  if cycles > @options.budget { return :over_budget(cycles) }
  cells = cells_of(writes)
  if not @redraw.all(write => cells.has(write.address)) { return :busy }
  if not @redraw.is_empty() { @was_replaced = true }
  @redraw = copy writes
  none
}

fn Model.offer_budget(edit self, budget: u32) -> BudgetRefusal? {
  var prices = @groups.map(group => price(group, @options))
  if not @redraw.is_empty() { prices.push(cycles_alone(@redraw[..1], @options.costs)) }
  if prices.max() is some(cycles) and cycles > budget { return :over_budget(cycles) }
  @options.budget = budget
  none
}

fn Model.first_changes(self, count: Int) -> Cells {
  var cells = Cells()
  for group in @groups[..count] { cells = overlaid(cells, group) }
  cells
}

fn Model.fit(self, count: Int) -> Bool { why_too_large(@first_changes(count), @options) is none }

// Every group, and then the redraw's first cells.
fn Model.with_redraw(self, count: Int) -> Cells {
  overlaid(@first_changes(@groups.size), cells_of(@redraw[..count]))
}

fn Model.redraw_fits(self, count: Int) -> Bool {
  why_too_large(@with_redraw(count), @options) is none
}

fn Model.end_frame(edit self, sent: Int, drawn: Int) {
  @groups.remove_range(0, sent)
  if drawn > 0 or @redraw.is_empty() {
    @stalls = 0
  } else if @backlog() >= @last_backlog {
    @stalls += 1
  }

  @redraw.remove_range(0, drawn)
  @restarts = if @redraw.is_empty() { 0 } else { @restarts + Int(@was_replaced) }
  (@last_backlog, @was_replaced) = (@backlog(), false)
}

type Game {
  queue: Queue,
  twin: Queue,  // This is given the same writes and budgets, and no redraws.
  model: Model,
  retries_budgets: Bool,  // Whether to try the budget that a refusal names, and one cycle less.
  picture: Picture = [0; 960],
  spanning_fills: Int = 0,
  shared_frames: Int = 0,  // Those with both groups and a part of a redraw.
  stall_warnings: Int = 0,
  restart_warnings: Int = 0,
  busy_cuts: Int = 0,  // The times that the budget was lowered with groups waiting.
  refused_cuts: Int = 0,
}

Game is Checker {
  fn draw(edit self, block: Block) {
    writes = block.writes().map(write => Write { ..write, value: write.value % 2 })
    refusal = offer(edit @queue, writes)
    expect refusal == @model.offer(writes) and refusal == offer(edit @twin, writes)
    expect @queue.backlog() == @model.backlog() and @queue.redraw_left() == @model.redraw.size
  }

  fn redraw(edit self, area: Area) {
    writes = area.writes(0)
    refusal = offer_redraw(edit @queue, area, 0)
    expect refusal == @model.offer_redraw(writes)
    expect @queue.backlog() == @model.backlog() and @queue.redraw_left() == @model.redraw.size
    if refusal is none and writes.size > 0 { @picture = area.picture(0) }
  }

  fn set_budget(edit self, budget: u32) {
    if @try_budget(budget) is some(:over_budget(least)) and @retries_budgets {
      expect @try_budget(u32(least - 1)) == :over_budget(least)
      expect @try_budget(u32(least)) is none
    }
  }

  fn show_frame(edit self) {
    frame = @queue.next_frame(@picture)
    played = play(frame.commands.bytes(), @model.options.costs)
    expect played.cycles == frame.cycles and played.cycles <= @model.options.budget

    // The queue chooses how many groups to send, and the backlog shows what it chose.
    waiting = @model.groups.size
    var sent = 0
    while @model.groups[sent..].sum(group => group.size) > frame.backlog { sent += 1 }
    expect sent == waiting or (sent > 0 and not @model.fit(sent + 1) and not @model.fit(waiting))

    // It also chooses how much of the redraw to send.
    left = @model.redraw.size
    drawn = left - frame.redraw_left
    if sent < waiting {
      expect drawn == 0
    } else if drawn < left {
      expect not @model.redraw_fits(drawn + 1) and not @model.redraw_fits(left)
      expect drawn > 0 or waiting > 0
    }

    changes = if drawn > 0 { @model.with_redraw(drawn) } else { @model.first_changes(sent) }
    expect changes.size <= 120
    expect cells_of(played.writes) == changes and played.writes.size == changes.size

    for command in frame.commands.iter() {
      if not command.kind.is_fill or command.count == 1 { continue }
      (first, second) = (Int(command.address), command.address + command.kind.stride)
      @spanning_fills += Int(not @model.groups.any(group => group.has(first) and group.has(second)))
    }

    @model.end_frame(sent, drawn)
    expect frame.backlog == @model.backlog() and frame.backlog == @queue.backlog()
    expect frame.redraw_left == @queue.redraw_left()

    usual = @twin.next_frame()
    is_stalled = @model.stalls >= @model.options.patience
    keeps_restarting = @model.restarts >= @model.options.patience
    expect frame.backlog == usual.backlog
    expect frame.is_falling_behind == (usual.is_falling_behind or is_stalled or keeps_restarting)
    expect drawn > 0 or frame.commands.bytes() == usual.commands.bytes()
    @shared_frames += Int(sent > 0 and 0 < drawn < left)
    @stall_warnings += Int(is_stalled and not usual.is_falling_behind)
    @restart_warnings += Int(keeps_restarting and not is_stalled and not usual.is_falling_behind)
  }

  fn drain(edit self) {
    while @model.backlog() > 0 or @model.redraw.size > 0 { @show_frame() }
    @show_frame()
  }
}

fn Game.try_budget(edit self, budget: u32) -> BudgetRefusal? {
  is_busy_cut = budget < @model.options.budget and @model.backlog() > 0
  refusal = offer_budget(edit @queue, budget)
  expect refusal == @model.offer_budget(budget) and @queue.options == @model.options
  expect @queue.backlog() == @model.backlog() and @queue.redraw_left() == @model.redraw.size
  if refusal is none { @twin.set_budget(budget) }
  @busy_cuts += Int(is_busy_cut and refusal is none)
  @refused_cuts += Int(refusal is not none)
  refusal
}

fn checked_game(options: Options, steps: [Step], retries_budgets: Bool = false) -> Game {
  queue = Queue.new(options)
  var game = Game { queue, twin: queue, model: Model { options }, retries_budgets }
  game.play(steps)
  game
}

test "the queue agrees with a plain list of groups" (options: Options, steps: List<Step>) {
  _ = checked_game(options, steps)
}

fn crowded_game(edit rng: random.Rng, options: Options) -> Game {
  checked_game(options, long_game(edit rng, Odds { ..crowded, rounds: 100, has_solid_rows: true }))
}

fn game_with_redraws(edit rng: random.Rng, options: Options) -> Game {
  checked_game(options, long_game(edit rng, Odds { ..with_redraws, has_solid_rows: true }))
}

fn game_with_budgets(edit rng: random.Rng, options: Options) -> Game {
  odds = Odds { ..with_budgets, rounds_per_budget: 4, has_solid_rows: true }
  checked_game(options, long_game(edit rng, odds), retries_budgets: true)
}

test "the queue agrees with a plain list in a long game with a tight budget" (seed: u64) {
  set_time_limit(120s)

  var rng = random.new(seed)
  options = Options { budget: u32(20 + rng.below(300)), costs: random_costs(edit rng) }
  _ = crowded_game(edit rng, options)
}

test "long games do have fills that span groups" {
  var rng = random.new(1), spanning_fills = 0
  for _ in 0..10 {
    spanning_fills += crowded_game(edit rng, Options { budget: 200 }).spanning_fills
  }

  expect spanning_fills >= 20
}

test "the queue agrees with a plain list in a long game with redraws" (seed: u64) {
  set_time_limit(120s)

  var rng = random.new(seed)
  (budget, patience) = (u32(20 + rng.below(700)), u8(1 + rng.below(4)))
  options = Options { budget, costs: random_costs(edit rng), patience }
  _ = game_with_redraws(edit rng, options)
}

test "long games do share frames with redraws, and warn of stalls" {
  var rng = random.new(1), shared_frames = 0, stall_warnings = 0
  for _ in 0..10 {
    game = game_with_redraws(edit rng, Options { budget: 150, patience: 2 })
    shared_frames += game.shared_frames
    stall_warnings += game.stall_warnings
  }

  expect shared_frames >= 20 and stall_warnings >= 20
}

test "the queue agrees with a plain list in a long game whose budget changes" (seed: u64) {
  set_time_limit(120s)

  var rng = random.new(seed)
  options = Options { costs: random_costs(edit rng), patience: u8(1 + rng.below(4)) }
  _ = game_with_budgets(edit rng, options)
}

test "long games do lower the budget with groups waiting, and are sometimes refused" {
  var rng = random.new(1), busy_cuts = 0, refused_cuts = 0
  for _ in 0..10 {
    game = game_with_budgets(edit rng, Options {})
    busy_cuts += game.busy_cuts
    refused_cuts += game.refused_cuts
  }

  expect busy_cuts >= 20 and refused_cuts >= 20
}

test "the queue agrees with a plain list in a long game that restarts a redraw" (seed: u64) {
  set_time_limit(120s)

  var rng = random.new(seed)
  (budget, patience) = (u32(20 + rng.below(200)), u8(1 + rng.below(4)))
  options = Options { budget, costs: random_costs(edit rng), patience }
  _ = checked_game(options, restarting_game(edit rng))
}

test "long games do warn of restarts alone" {
  var rng = random.new(1), restart_warnings = 0
  for _ in 0..10 {
    game = checked_game(Options { budget: 100, patience: 3 }, restarting_game(edit rng))
    restart_warnings += game.restart_warnings
  }

  expect restart_warnings >= 20
}

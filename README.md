# vblank

A tiny queue for an invented console, whose video memory can only change in a short pause after each picture. Write tiles and colors whenever you like. The queue drops writes that are superseded, joins neighbors into runs and fills, and gives you the commands that fit in the next pause. It carries the rest over, and warns if the backlog keeps growing. A screen clear or a level load is one call, and is drawn in the cycles that the other writes leave spare.

## Using it

Add this folder to your project with `stet add DIR homebrew/vblank`.

```stet
import homebrew/vblank { Memory, Queue, Write, memory_size }

fn main() {
  var queue = Queue.new()
  for column in 0..32 { queue.write(Write.tile(column, 29, '=')) }
  queue.write(Write.color(0, 0x0f))
  queue.write(Write.color(0, 0x21))  // This supersedes the last write.

  // Both halves of the door appear in the same frame.
  queue.write_group([Write.tile(5, 10, 'n'), Write.tile(5, 11, 'H')])

  // Do this once in each pause. The queue forgets what it returns, so don't skip a frame.
  var memory: Memory = [0; memory_size]
  frame = queue.next_frame()
  frame.commands.apply(edit memory)
  if frame.is_falling_behind { Log.line("{frame.backlog} writes are waiting") }

  Console.print("{frame.commands.bytes().size} bytes, {frame.cycles} cycles")  // 13 bytes, 234 cycles
}
```

To load a level while the score changes, ask for a redraw once, and lend the picture at each pause:

```stet
import homebrew/vblank { Memory, Picture, Queue, Write, memory_size, whole_map }

fn main() {
  level: Picture = ['#'; 960]  // A tile for each cell of the map, row by row.
  var queue = Queue.new(), memory: Memory = [0; memory_size], score = 0
  queue.redraw(whole_map, :picture)  // Or `:tile(0)`, to clear the map.

  while not queue.is_drained() {
    // These take their cells out of the redraw, so the level won't wipe out the score.
    score += 1
    digits = score.zero_pad(2)
    queue.write_group([Write.tile(30, 0, digits[0]), Write.tile(31, 0, digits[1])])

    frame = queue.next_frame(level)
    frame.commands.apply(edit memory)
    if queue.is_drained() { Console.print("fade in at {digits}") }  // fade in at 09
  }
}
```

**Fade in once the queue is drained,** and that frame's commands have run. A `redraw_left` of 0 isn't enough, since the writes that took cells out of the redraw may still be waiting, and those cells then show the old level. If your own writes keep the queue from draining, hold them back until it has.

The budget can change at any time, with writes or a redraw waiting. Raising it always works. Lowering it is refused while something that's waiting wouldn't fit:

```stet
import homebrew/vblank { Memory, Queue, Write, memory_size }

fn main() {
  var queue = Queue.new(), memory: Memory = [0; memory_size]
  queue.set_budget(1000)  // A loading screen has cycles to spare.
  queue.write_group(List.filled_by(96, i => Write.tile(i % 32, i / 32, u8(i))))

  // Sampled sound will take half of each pause, so it has to wait until the budget is down.
  while queue.options.budget > 300 {
    queue.set_budget(300) catch :over_budget(cycles) {
      Console.print("a group needs {cycles} cycles")  // a group needs 792 cycles
    }

    queue.next_frame().commands.apply(edit memory)
  }

  Console.print("start the sound")  // start the sound
}
```

The demo plays a short scene, and prints its commands and screens:

    stet build demo/main.stet -o tmp/demo && tmp/demo

| Call | What it does |
|-|-|
| `Queue.new(Options { budget, costs, patience })` | Makes a queue. Each option has a default: 600 cycles, the costs below, and 4. |
| `set_budget(cycles)` | Changes the budget until the next change. `options.budget` shows the one in force. |
| `write(write)` | Queues one write. |
| `write_group(writes)` | Queues writes that are never split between frames. A later write or redraw may cover some of them, even in the frame that sends them. |
| `backlog()` | Counts the writes that are waiting. A queue holds 120. |
| `redraw(Rectangle { column, row, width, height }, tiles)` | Queues a part of the map, or `whole_map`. The tiles are `:tile(n)` or `:picture`. |
| `redraw_left()`, `is_drained()` | Count the redraw's waiting cells, or say whether that and the backlog are both 0. |
| `next_frame()`, `next_frame(picture)` | Return the next pause's `commands`, with `cycles`, `backlog`, `redraw_left` and `is_falling_behind`. |
| `commands.bytes()`, `.iter()`, `.apply(edit memory)` | Give the packed list, decode it, or run it. |

A write or a group can fail with a `Refusal`. After `:full`, try again once a frame has made room. `:over_budget(cycles)` means that the group will never be accepted with this budget, and `:over_capacity(cells)` with any, so split it.

A redraw can fail with a `RedrawRefusal`. `:over_budget(cycles)` means that even one cell is too much for a pause. One redraw waits at a time, and `:busy` means that the new rectangle doesn't cover every cell that's left of it. If it does, the new redraw replaces it, and starts again from its own first cell. So asking before every frame may never draw the rest, and gets a warning. An empty rectangle is accepted, and does nothing.

A change of budget can fail with a `BudgetRefusal`. `:over_budget(cycles)` means that a waiting group, or one cell of a waiting redraw, needs more than the new budget, and gives the lowest budget that would be accepted. **The old budget then stays in force,** so don't shorten the pause yet. Try again after a frame. Groups that have merged count as one, and go on merging up to the budget in force, so a game that keeps writing can be refused after every frame. Calling `set_budget(u32(cycles))` in the meantime stops them from growing. The sure way is to hold your writes back until the change is accepted.

The queue doesn't keep the picture. Leave it unchanged until the redraw is done, and pass it to every `next_frame`. **A frame that isn't lent the picture sends none of that redraw,** and can be stalled.

## The console

Video memory is 992 bytes: a map of 32 by 30 tiles, row by row, and then 32 palette colors. In hex, a command is `KA AA NN` and then its values, where K is the kind, AAA is the first address and NN is the number of cells.

| K | Kind | Address step | Values | Default cycles |
|-|-|-|-|-|
| 0 | `horizontal_run` | 1 | one for each cell | 24, and 8 a cell |
| 1 | `horizontal_fill` | 1 | one | 30, and 4 a cell |
| 2 | `vertical_run` | 32 | one for each cell | 28, and 8 a cell |
| 3 | `vertical_fill` | 32 | one | 34, and 4 a cell |

A command may carry on into the next row, or from the map into the palette. To change a cost, pass `Costs { vertical_run: Cost { setup: 40, per_cell: 10 } }`.

## How it decides

- **What's sent.** A frame has everything, if that fits. Otherwise it has groups from the front of the queue, up to a point where one more wouldn't fit.
- **What's dropped.** A new group merges with the last waiting group that it shares a cell with, and takes its place in line, so it can appear before writes that were made in between. It goes on toward the front in the same way, until a merge would be too large. Then both are kept whole, and so is every group further ahead, even one that's wholly superseded. A frame never writes a cell twice.
- **How long a write waits.** At most one frame for each group that's waiting once it's accepted, counting its own. That's never more than `backlog()` frames, or 120. It's usually far fewer, but don't count on that: a later group can merge with one that's ahead, and so take up a pause that the write would have shared.
- **How it's joined.** Two cells touch if their addresses differ by 1 or by 32. So the end of a row touches the start of the next, and the map touches the palette, but cells that meet only at a corner don't touch. A *shape* is all the cells that are linked by touching. For each shape, the queue tries all rows, all columns, and each cell along its longer line. For choosing that line, a horizontal one stops at the end of its row, though commands and shapes carry on. In any layout, a command that writes just one cell is of the cheapest kind for one cell, on either axis. At that price, it finds the best split of each into runs and fills, and takes the cheapest.
- **What it costs.** A set of cells costs the sum of what its shapes cost alone. That price decides whether a group is accepted, the number in `:over_budget`, whether groups merge, and what a frame sends. One connected shape can still be priced above its cheapest possible commands, and be refused for that. A 7 by 7 block of vertical stripes and a 10-letter label cost 538 cycles if they don't touch, but are refused at 640 if the label carries on from the block's last row.
- **When a redraw is sent.** It counts as single writes, all made when it's accepted, but takes none of the 120 places. Earlier writes stay in line, and a later accepted write takes its cell out of the redraw. A frame that carries no group over adds the redraw's cells, lowest address first: all if they fit, or else up to a point where one more wouldn't. They're joined and priced with the groups' cells, and together must fit the budget and be at most 120. A cell that both write gets the redraw's tile.
- **When the budget changes.** Later frames are planned with it, and later writes, groups and redraws are accepted, refused and merged by it. The change itself sends nothing, and what's waiting keeps its place and isn't merged afresh. The counts toward the warning carry on.
- **When it warns of a stalled redraw.** A frame is *stalled* if it sends none of a waiting redraw, and carries over at least as many writes as the frame before. Stalled frames count until a frame sends some of a redraw, or finds none waiting. Frames warn while that count is at least `patience`, even with a backlog of 0.
- **When it warns of restarts.** A frame is a *restart* if, since the frame before, an accepted redraw has replaced one that still had cells left. Several replacements before one frame count once, and a refused or empty redraw replaces nothing. Restarts count until a frame leaves no cells of a redraw, which clears the count even if it's a restart itself. Any other frame warns if the count, with that frame included, is at least `patience`. This count is separate from that of stalled frames.
- **When it warns of writes.** A frame starts the warning if it adds to one of these counts, and that count is then at least `patience`. The warning lasts until the backlog is down to half its peak.
  - *Rises:* frames that carried over more than the one before. Each counts until the backlog is back down to where that rise started.
  - *Full frames:* frames in which a write was refused as `:full`. They count until a frame empties the queue.
  - *New peaks* of the backlog, with a full frame taken as one. They count until the backlog is down to half its peak.

## Size and speed

A queue is 680 bytes and a frame is 512. A call also uses up to about 16 KB of stack, by the compiler's estimate. On one x86-64 core, the best times in bench/main.stet are about 23 ns for a single write, 2.2 µs to write and send an ordinary frame, and 16 µs to pick a frame from a full queue. With 120 scattered cells, it takes 4.2 µs to price and queue them as one group, and 11 µs to pick a frame from them as single writes.

While a level loads, it takes 19 µs to write a score and plan the frame, or 27 µs if the redraw is four columns wide. Asking to redraw the whole map takes 0.4 µs.

Raising the budget takes a few nanoseconds. Lowering it prices each waiting group, which for 120 single writes takes up to twice as long as picking a frame from a full queue.

## What's proved

These hold with any budget and costs, after any calls in any order, including changes of budget. The claims about one call are in vblank.stet and src/bursts.stet, and those about several calls or a whole game are in proved.stet.

- **Budget.** A frame's commands never cost more than the budget that's in force when it's planned, and `frame.cycles` is their exact cost.
- **Changing the budget.** A change is refused only if a waiting group, or one cell of a waiting redraw, costs more by itself than the new budget, and then it always is. Groups that have merged count as one. A refusal gives the lowest budget that would be accepted, and changes nothing. An accepted change alters only the budget, and no other call alters the options.
- **Groups.** No group is split between frames, even after merging. After every frame, video memory is what you'd get by making some of the accepted groups and redraw cells, in the order that they were accepted, with each group whole. A later write or redraw can still cover part of a group, even in the frame that sends it.
- **Order.** If you stop writing, and lend any picture that's needed, the queue drains. Video memory then equals the result of making every accepted write and redraw in order.
- **Fading in.** The condition in the example above holds only when no write or redraw is waiting for any cell, and always does once the queue is drained. test/fade_in.sh reads it from this page, and proves that.
- **Waiting.** Once a group is accepted, it's sent within one frame for each group that's then in line, whatever is written later. That's at most `backlog()` frames, and at most 120.
- **Frames.** A frame takes whole groups from the front: all of them if they fit, and otherwise at least one, up to a point where one more wouldn't fit. If no group is left waiting, it adds a redraw's cells as "When a redraw is sent" describes. Its commands write just those cells, and are empty if nothing was waiting. `frame.backlog` and `frame.redraw_left` count the writes and cells that are left.
- **Refusals.** A write or a group is refused if it has over 120 cells, if the commands chosen for it are over the budget, or if there's no room for it after merging. Otherwise it's accepted. A refusal gives the right reason and number, and leaves the waiting writes as they were. `:full` never happens while the backlog and the group's cells add up to 120 or less.
- **Redraws.** A redraw is accepted or refused as "Using it" describes, with the right reason and number. A refused or empty one changes nothing. An accepted write or group takes just its own cells out of a redraw, and a refused one takes none. A frame that starts with no writes waiting sends at least one of the redraw's cells, unless it needs a picture that isn't lent. Then it sends none.
- **Redraws hold nothing up.** With the same budgets, each write is accepted or refused, and leaves the queue, just as it would with no redraw. A frame that sends none of a redraw has the same bytes as it would with no redraw. A redraw only blocks a change of budget that's too low for one cell.
- **Commands.** They're whole, stay inside video memory, and never cost more than a `horizontal_run` for each cell would. One that writes a single cell costs just what the cheapest kind would. `apply` and `iter` read them as the console does.
- **Prices.** Two sets of cells that don't touch cost together exactly the sum of what they cost apart. Choosing a layout for each shape never costs more than using any one of the three layouts for them all.
- **When it must warn.** "How it decides" says what rises, full frames, stalled frames and restarts are, and how long each counts. A rise warns once `patience` rises count, and a full frame warns once `patience` full frames count. So a backlog that keeps growing gets a warning, however slowly or unevenly it grows. Every frame warns while `patience` stalled frames count, or `patience` restarts. So if you keep restarting a redraw before it finishes, you're warned, however seldom you restart it. A frame always warns once `patience` times 960 cells have been redrawn, with some still waiting all the while.
- **When it mustn't warn.** Apart from stalled frames and restarts, a warning takes at least `patience` frames that rose or were full, since a frame last left a backlog of 0. If you lend any picture that's needed, a frame is only stalled if your writes have changed the backlog since the frame before. So with a patience of 2 or more, one burst of writes to a drained queue never warns by itself.
- **Safety.** No call panics or runs forever, given arguments of the right types. The compiler also checks that a queue never uses the heap.

**While you keep writing or redrawing, only an accepted group has a limit on its wait.** A redraw may never finish, a lower budget may never be accepted, and a group that's refused as `:full` may never find room. The warning doesn't always tell you. It ignores refused budgets, and writes that are refused when the next frame empties the queue.

The proofs stop at src/console.stet, which says what the console does with a list's bytes and what it charges. They also assume that you run every frame, in order, that nothing else writes to video memory, and that a picture that you lend is the redraw's own, unchanged.

## What's only tested

- **That one shape's commands are cheap:** that the three layouts are the ones described above, and that each one's split into runs and fills is the best. So "too large" is proved only in terms of the commands that were chosen, and a group can be refused that other commands would fit in a pause.
- **That a frame never writes a cell twice.**
- **The rest of the warning:** counting new peaks, and that it lasts until half the peak and then ends.
- **The sizes** of a queue and a frame, **the addresses** that `Write.tile` and `Write.color` give, and which cells a `Rectangle` covers, if any.
- **That `stet add` reports no guard or loop** that isn't proved (test/importer.sh).

Generated games also check the proved rules again, by running each frame's bytes on a separate, plain console. Those in tests/rules.tests watch the screen, and those in tests/model.tests compare the queue with a plain list of groups and redraw cells, and with a queue that's given no redraws. Generated sets of cells in src/bursts.tests are priced against a plain version. Nothing checks the timings or the use of the stack.

## What's checked at run time

A column, row, palette slot, address or patience that's out of range panics in your own code, where it's passed, and so does a rectangle that runs off the map. Test one that may be off the map with `Column.of(x)`, `Row.of(y)` or `PaletteSlot.of(n)`.

Some of the package's indexes and sums keep their checks, though its proofs show that they never fail. A program that says `must not panic` isn't given those proofs, and is refused. Put `claim never panics` on your function that uses the queue instead, which does use them.

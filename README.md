# vblank

This package is for games on an invented console, whose video memory can only change in a short pause after each picture. That memory is made of *cells*, each of which holds a tile or a color. You write to them through a queue whenever you like. In each pause, the queue gives you a *frame*, which is a list of cheap commands that fit in the pause's *budget* of cycles. It carries the other writes over as its *backlog*, and warns you if the game is falling behind.

## Sending writes

Add this folder to your project with `stet add DIR homebrew/vblank`. Then make your writes, and run one frame in each pause. Writes that have to appear together go in a *group*.

```stet
import homebrew/vblank { Memory, Queue, Write, memory_size }

fn main() {
  var queue = Queue.new()
  for column in 0..32 { queue.write(Write.tile(column, 29, '=')) }
  queue.write(Write.color(0, 0x0f))
  queue.write(Write.color(0, 0x21))  // This supersedes the last write.

  // Both halves of the door appear in the same frame.
  queue.write_group([Write.tile(5, 10, 'n'), Write.tile(5, 11, 'H')])

  // Do this once in each pause. The queue forgets what it returns, so don't skip a frame.
  var memory: Memory = [0; memory_size]
  frame = queue.next_frame()
  frame.commands.apply(edit memory)
  if frame.is_falling_behind { Log.line("{frame.backlog} writes are waiting") }

  Console.print("{frame.commands.bytes().size} bytes, {frame.cycles} cycles")  // 13 bytes, 234 cycles
}
```

**Run every frame, in order, and let nothing else write to video memory.** The queue forgets what it has returned.

## Loading a level

A *redraw* covers a rectangle of the map in one call, and is sent in the cycles that your other writes leave spare.

```stet
import homebrew/vblank { Memory, Picture, Queue, Write, memory_size, whole_map }

fn main() {
  level: Picture = ['#'; 960]  // A tile for each cell of the map, row by row.
  var queue = Queue.new(), memory: Memory = [0; memory_size], score = 0
  queue.redraw(whole_map, :picture)  // Or `:tile(0)`, to clear the map.

  while not queue.is_drained() {
    // These take their cells out of the redraw, so the level won't wipe out the score.
    score += 1
    digits = score.zero_pad(2)
    queue.write_group([Write.tile(30, 0, digits[0]), Write.tile(31, 0, digits[1])])

    frame = queue.next_frame(level)
    frame.commands.apply(edit memory)
    if queue.is_drained() { Console.print("fade in at {digits}") }  // fade in at 09
  }
}
```

The queue doesn't keep the picture. **Pass it to every `next_frame`, and leave it unchanged until the redraw is done.**

**Fade in once the queue is drained,** which means that nothing is waiting, and only after that frame's commands have run. A `redraw_left` of 0 isn't enough, since the writes that took cells out of the redraw may still be waiting, and those cells then show the old level. If your own writes keep the queue from draining, hold them back until it has.

## Changing the budget

You can raise the budget at any time. To lower it, you may have to wait until a large group has been sent.

```stet
import homebrew/vblank { Memory, Queue, Write, memory_size }

fn main() {
  var queue = Queue.new(), memory: Memory = [0; memory_size]
  queue.set_budget(1000)  // A loading screen has cycles to spare.
  queue.write_group(List.filled_by(96, i => Write.tile(i % 32, i / 32, u8(i))))

  // Sampled sound will take half of each pause, so it has to wait until the budget is down.
  while queue.options.budget > 300 {
    queue.set_budget(300) catch :over_budget(cycles) {
      Console.print("a group needs {cycles} cycles")  // a group needs 792 cycles
    }

    queue.next_frame().commands.apply(edit memory)
  }

  Console.print("start the sound")  // start the sound
}
```

**Don't shorten the pause until the lower budget is accepted.** A game that keeps writing can be refused after every frame, since waiting groups can grow up to the budget in force. Calling `set_budget(u32(cycles))` in the meantime stops them from growing, but the sure way is to hold your writes back.

To see a longer scene, with its commands and screens, run the demo:

    stet build demo/main.stet -o tmp/demo && tmp/demo

## The calls

| Call | What it does |
|-|-|
| `Queue.new(Options { budget, costs, patience })` | Makes a queue. The defaults are 600 cycles, the costs below, and a patience of 4, which sets how soon it warns. |
| `write(write)`, `write_group(writes)` | Queue one write or a group, or fail with a `Refusal`. |
| `redraw(Rectangle { column, row, width, height }, tiles)` | Queues a redraw of `:tile(n)` or `:picture`, or fails with a `RedrawRefusal`. |
| `set_budget(cycles)` | Changes `options.budget`, or fails with a `BudgetRefusal`. |
| `backlog()`, `redraw_left()`, `is_drained()` | Count the waiting writes, count the redraw's waiting cells, or say whether both are 0. |
| `next_frame()`, `next_frame(picture)` | Return the next pause's `commands` and their exact `cycles`, with `backlog`, `redraw_left` and `is_falling_behind`. |
| `commands.bytes()`, `.iter()`, `.apply(edit memory)` | Give the packed list, decode it, or run it as the console would. |

A column, row, palette slot, address or patience that's out of range panics in your own code, where it's passed, and so does a rectangle that runs off the map. Test a doubtful one with `Column.of(x)`, `Row.of(y)` or `PaletteSlot.of(n)`.

## The console

Video memory is 992 cells of one byte. They are a map of 32 by 30 tiles, row by row, and then 32 palette colors. In hex, a command is `KA AA NN` and then its values, where K is the kind, AAA is the first address and NN is the number of cells.

| K | Kind | Address step | Values | Default cycles |
|-|-|-|-|-|
| 0 | `horizontal_run` | 1 | one for each cell | 24, and 8 a cell |
| 1 | `horizontal_fill` | 1 | one | 30, and 4 a cell |
| 2 | `vertical_run` | 32 | one for each cell | 28, and 8 a cell |
| 3 | `vertical_fill` | 32 | one | 34, and 4 a cell |

A command may carry on into the next row, or from the map into the palette. To change a cost, pass `Costs { vertical_run: Cost { setup: 40, per_cell: 10 } }`.

## The rules

Each rule is proved, unless it's marked *(only tested)*.

### Writes and groups

- **Order.** If you stop writing, and lend any picture that's needed, the queue drains. Video memory is then what it would be if you had made every accepted write and redraw in order.
- **Groups.** A group is never split between frames, though a later write or redraw may cover part of it, even in the same frame. A single write is a group of one, and a queue holds 120 writes in all.
- **Merging.** A new group *merges* with the last waiting group that it shares a cell with, which drops the superseded writes. The two become one group in the older one's place, so a write can appear before others that were made earlier. Merging goes on toward the front of the line until the result would be over 120 cells or over the budget. The groups from there forward are kept whole, even if they're superseded.
- **Refusals.** A group is refused as `:over_capacity(cells)` if it has over 120 cells, or as `:over_budget(cycles)` if it costs more than the budget, so split it. It's refused as `:full` if more than 120 writes would be waiting after merging, so try again after a frame. Any other group is accepted, and a refusal leaves what's waiting as it was.
- **Frames.** A frame never costs more than the budget in force. It sends every waiting group if they fit, and otherwise at least one from the front, up to a point where one more wouldn't fit. It writes no other cells, apart from a redraw's. It never writes a cell twice *(only tested)*.
- **Waiting.** An accepted group waits at most one frame for each group that's then in line, counting itself. That's never more than `backlog()` frames. Don't count on fewer, since later writes can make the groups ahead of it larger.

### Redraws

- **Asking.** One redraw waits at a time. A new one replaces it, and starts from its own first cell, if it covers every cell that's left. Otherwise it's refused as `:busy`. It's refused as `:over_budget(cycles)` if even one cell costs more than the budget. A refused or empty redraw changes nothing.
- **Other writes.** A redraw counts as single writes, all made when it's accepted, but takes none of the 120 places. Earlier writes stay in line, and a later accepted write takes its cell out of the redraw. With the same budgets, each write is accepted, and leaves the queue, just when it would with no redraw.
- **Sending.** A frame that carries no group over adds the redraw's cells, lowest address first, and prices them together with its groups. It adds them all if they fit, and otherwise stops at a point where one more would take the frame over the budget or over 120 cells. If no writes were waiting, it sends at least one. It sends none if it isn't lent a picture that it needs.

### The budget

- **Refusals.** A budget is refused only when a waiting group, or one cell of a waiting redraw, costs more than that by itself. The old budget then stays in force, and `:over_budget(cycles)` gives the lowest that would be accepted.
- **Effects.** An accepted budget applies to every later call, and changes nothing else.

### What writes cost

- **Shapes.** Two cells *touch* if their addresses differ by 1 or by 32, and a *shape* is all the cells that are linked by touching. A set of cells costs the sum of what its shapes cost alone.
- **Layouts.** Each shape gets the cheapest of three layouts. They are all rows, all columns, and each cell along its longer line, where a horizontal line stops at the end of its row *(only tested)*. Each layout is split into runs and fills in the best way *(only tested)*.
- **Single cells.** A command that writes one cell is always of the cheapest kind for that. A set of cells never costs more than a `horizontal_run` for each would.

Other commands might be cheaper still, so **a group can be refused though it could fit in a pause.** For example, a 7 by 7 block of vertical stripes and a 10-letter label cost 538 cycles apart, but 640 if the label carries on from the block's last row.

### The warning

The queue counts five kinds of frame, each by itself.

| Kind | A frame is one if | It counts until |
|-|-|-|
| Rise | It carries over more writes than the frame before. | The backlog is back down to where that rise started. |
| Full frame | A write was refused as `:full` since the frame before. | A frame leaves a backlog of 0. |
| New peak *(only tested)* | It's a full frame, or its backlog is higher than any since this count was cleared. | The backlog is down to half its peak. |
| Stalled frame | It sends none of a waiting redraw, and carries over at least as many writes as the frame before. | A frame sends some of a redraw, or finds none waiting. |
| Restart | A redraw has replaced an unfinished one since the frame before. | A frame leaves no cells of a redraw. |

- **Writes.** A frame sets `is_falling_behind` if it adds to one of the first three counts, and that count is then at least `patience`. The warning lasts until the backlog is down to half its peak *(only tested)*.
- **Redraws.** Every frame sets it while either of the last two counts is at least `patience`. So you're always warned once `patience` times 960 cells have been redrawn, with some still waiting all the while.
- **False alarms.** Apart from those last two counts, a warning takes at least `patience` rises or full frames since a frame last left a backlog of 0. With a patience of 2 or more, one burst of writes to a drained queue never warns by itself.

**While you keep writing or redrawing, only an accepted group has a limit on its wait.** A redraw may never finish, a lower budget may never be accepted, and a group that's refused as `:full` may never find room. The warning doesn't always tell you. It ignores refused budgets, and writes that are refused when the next frame empties the queue.

## What's proved, and what's only tested

The proofs cover any budget and costs, and any calls in any order. Besides the rules, they show that commands are whole and stay inside video memory, that no call panics or runs forever, and that a queue never uses the heap. The claims about one call are in vblank.stet and src/, and those about a whole game are in proved.stet. test/fade_in.sh reads the condition for fading in from this page, and proves that it holds once the queue is drained, and never while anything is waiting for a cell.

The proofs stop at src/console.stet, which says what the console does with a list's bytes and what it charges. They assume that you follow the advice above on running frames and lending the picture.

Besides the marked rules, these are only tested:

- The examples and prices on this page are right, and so are the sizes of a queue and a frame.
- `Write.tile`, `Write.color` and a `Rectangle` name the right cells.
- `stet add` reports no guard or loop that isn't proved.

Generated games also check the rules again, on a separate, plain console and against a plain list of groups. Nothing checks the timings or the use of the stack.

A program that says `must not panic` isn't given the package's proofs, and is refused. Put `claim never panics` on your function that uses the queue instead.

## Size and speed

A queue is 680 bytes and a frame is 512. A call also uses up to about 16 KB of stack, by the compiler's estimate. These are the best times from bench/main.stet, on one x86-64 core.

| Job | Time |
|-|-|
| Make a single write | 23 ns |
| Write and send an ordinary frame | 2.2 µs |
| Queue a group of 120 scattered cells | 4.2 µs |
| Pick a frame from a full queue | 11 to 16 µs |
| Ask to redraw the whole map | 0.4 µs |
| Write a score and plan a frame while a level loads | 19 to 27 µs |
| Raise the budget | A few ns |
| Lower a full queue's budget | Up to twice as long as picking its frame |

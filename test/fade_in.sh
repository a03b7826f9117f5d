#!/bin/sh
# Games copy README.md's example, so this takes its condition for fading in, and proves in a
# program of its own that it's safe with any queue.
set -eu

condition=$(sed -n 's/^ *if \(.*\) { Console.print("fade in .*/\1/p' README.md)
if [ -z "$condition" ]; then echo "README.md's example doesn't fade in"; exit 1; fi

mkdir -p tmp
trap 'rm -f tmp/fade_in.stet' EXIT
cat >tmp/fade_in.stet <<END
import vblank { Address, Memory, Picture, Queue, Write, memory_size, whole_map }

// Runs a frame, and says whether to fade in.
pub fn pause(edit queue: Queue, edit memory: Memory, level: read Picture? = none) -> Bool {
  // The player is never shown a cell that an accepted write or redraw has yet to reach.
  claim if result {
    every cell: Address, picture: Picture? { queue.pending_with(cell, picture) is none }
  }

  // Nor is the player left in the dark once it has all been sent.
  claim if queue.is_drained() { result }

  frame = queue.next_frame(level)
  frame.commands.apply(edit memory)
  $condition
}

test "a game doesn't fade in while later writes leave the old level showing" {
  var queue = Queue.new(), memory: Memory = [255; memory_size]
  queue.redraw(whole_map, :tile(7))
  for _ in 0..7 { expect not pause(edit queue, edit memory) }
  for first in [840, 900] {
    queue.write_group(List.filled_by(60, i => {
      Write { address: u16(first + i), value: u8(first + i - 800) }
    }))
  }

  expect not pause(edit queue, edit memory)
  expect queue.redraw_left() == 0 and queue.backlog() == 60 and not queue.is_drained()
  expect memory[..960].count(tile => tile == 255) == 60

  expect pause(edit queue, edit memory)
  expect queue.is_drained() and not memory[..960].has(255)
}
END

stet prove tmp/fade_in.stet pause
stet test tmp/fade_in.stet --only fade

// A scene from a small game. It prints each pause's commands, and the screen as it changes.

import random
import vblank { Frame, Memory, Options, Picture, Queue, Write, columns, memory_size, whole_map }

const budget = 480
const visible_rows = 9

// The tiles here are ASCII characters.
fn picture(left: Int, top: Int, lines: [Str]) -> List<Write> {
  var writes = List<Write>()
  for y, line in lines {
    for x, tile in line.bytes { writes.push(Write.tile(left + x, top + y, tile)) }
  }

  writes
}

type Game { queue: Queue, memory: Memory = [' '; memory_size], frames: Int = 0 }

fn Game.pause(edit self, level: read Picture? = none) -> Frame {
  frame = @queue.next_frame(level)
  frame.commands.apply(edit @memory)
  @frames += 1

  meter = "#".repeat(frame.cycles * 20 / budget).pad_end(20, '.')
  warning = if frame.is_falling_behind { ", FALLING BEHIND" } else { "" }
  usage = "{frame.cycles} cycles, {frame.commands.bytes().size} bytes, {frame.backlog} waiting"
  progress = if level is none { "" } else { ", {frame.redraw_left} to redraw" }
  Console.print("frame {@frames.zero_pad(2)} [{meter}] {usage}{progress}{warning}")
  frame
}

fn print_commands(frame: Frame) {
  for command in frame.commands.iter() {
    name = command.kind.name.pad_end(15)
    Console.print(
      "  {name} {command.address.hex(3)} x{command.count} \"{command.values.utf8_lossy()}\""
    )
  }
}

fn Game.print_screen(self) {
  edge = "  +{"-".repeat(columns)}+"
  Console.print(edge)
  for row in @memory[..visible_rows * columns].chunks(columns) {
    Console.print("  |{row.utf8_lossy()}|")
  }

  Console.print(edge)
}

fn Game.load_level(edit self) {
  Console.print("A level loads. Each building is a group, so it appears whole.")
  for slot in 0..4 { @queue.write(Write.color(slot, u8(0x31 + slot))) }
  for write in picture(0, 8, ["=".repeat(columns)]) { @queue.write(write) }
  @queue.write_group(picture(3, 2, ["^^^", "|o|", "|:|", "|:|", "|:|", "|n|"]))
  @queue.write_group(picture(16, 5, [`/______\`, "|[]::[]|", "|__n___|"]))

  Console.print("The score counts up to 250, and only its last value is sent.")
  for score in 0..=250 {
    @queue.write_group(picture(22, 0, ["SCORE {score.zero_pad(3)}"]))
  }

  while @queue.backlog() > 0 {
    print_commands(@pause())
    @print_screen()
  }
}

fn Game.snow(edit self) {
  Console.print("\nSnow falls faster than the pauses can draw it.")
  var rng = random.new(1)
  for _ in 0..4 {
    for _ in 0..36 {
      flake = Write.tile(rng.below(columns), 1 + rng.below(7), '.')
      if @memory[flake.address] == ' ' { @queue.write(flake) }
    }

    _ = @pause()
  }

  while @queue.backlog() > 0 { _ = @pause() }
  @print_screen()
}

fn cave() -> Picture {
  lines: [Str; 8] = [
    "################################",
    "####  V   ########  V  V  ######",
    "##          ####             ###",
    "#     *              *         #",
    "#    ===      *     ===        #",
    "#            ===            [] #",
    "##    ^^            ^      _[]_#",
    "####~~~~~~######~~~~~~~#########",
  ]

  var level: Picture = ['#'; 960]
  for write in picture(0, 0, lines) { level[write.address] = write.value }
  level
}

fn Game.enter_cave(edit self) {
  Console.print("\nThe next level is one redraw, and the score goes on counting while it loads.")
  level = cave()
  @queue.redraw(whole_map, :picture)

  var score = 250
  while not @queue.is_drained() {
    score += 10
    @queue.write_group(picture(22, 0, ["SCORE {score}"]))
    _ = @pause(level)
    if score == 270 { @print_screen() }
  }

  @print_screen()
}

fn main() {
  var game = Game { queue: Queue.new(Options { budget }) }
  game.load_level()
  game.snow()

  sign = picture(0, 1, ["THE ROAD NORTH IS CLOSED BY SNOW", "PLEASE ASK FOR A ROOM AT THE INN"])
  game.queue.write_group(sign) catch refusal { Console.print("\nA sign is refused: {refusal}.") }

  game.enter_cave()
}

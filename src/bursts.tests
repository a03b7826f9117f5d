import ./drawing { across, describe, play }
import ./video { Write }

fn encoded(writes: [Write], costs: Costs = Costs {}) -> Text {
  describe(encode(Patch.of(writes), costs))
}

expect encoded([]) == ""

test "neighbors become a run, in whatever order they were written" {
  expect encoded(across(3, 1, "hello").reversed()) == "horizontal_run 3,1 hello"
}

test "only the last value for a cell is sent" {
  expect encoded(across(3, 1, "hello") + across(3, 1, "j")) == "horizontal_run 3,1 jello"
}

test "a gap is never written over" {
  expect encoded(across(0, 0, "a") + across(2, 0, "a"))
    == "horizontal_run 0,0 a; horizontal_run 2,0 a"
}

test "a fill carries on into the next row" {
  expect encoded(across(0, 4, ".".repeat(96))) == "horizontal_fill 0,4 96*."
}

test "a run is broken for a fill only if that saves cycles" {
  expect encoded(across(0, 0, "<-------------]")) == "horizontal_run 0,0 <-------------]"
  expect encoded(across(0, 0, "<--------------]"))
    == "horizontal_run 0,0 <; horizontal_fill 1,0 14*-; horizontal_run 15,0 ]"
}

test "the list has room for a queueful of cells that don't touch" {
  writes = List.filled_by(capacity, i => Write { address: u16(i * 7), value: 1 })
  list = encode(Patch.of(writes), Costs {})
  expect list.bytes().size == 480 and play(list.bytes(), Costs {}).writes == writes
}

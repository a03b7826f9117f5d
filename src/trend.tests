// Marks each frame that warns with a "!".
fn warnings(backlogs: [u8]) -> Text {
  var trend = Trend {}, marks = ""
  for backlog in backlogs {
    trend.record_frame(backlog, 3)
    marks.push(if trend.is_warning { '!' } else { '.' })
  }

  marks
}

test "growth is reported whether it's steady, slow, uneven or below an earlier peak" {
  expect warnings([1, 2, 3, 4]) == "..!!"
  expect warnings([1, 1, 1, 1, 1, 2, 2, 2, 2, 2, 3]) == "..........!"
  expect warnings([10, 9, 12, 11, 14, 13]) == "....!!"
  expect warnings([100, 60, 61, 62, 63]) == "...!!"
}

test "swings that keep getting larger are reported, until one is down to half its peak" {
  expect warnings([30, 20, 32, 20, 34, 20]) == "....!!"
  expect warnings([30, 20, 32, 16, 34, 16]) == "......"
}

test "bursts that drain and a level backlog aren't reported" {
  expect warnings([100, 80, 60, 40, 20, 0]) == "......"
  expect warnings([10, 0, 20, 0, 30, 0, 40]) == "......."
  expect warnings([10, 12, 10, 12, 10, 12, 12, 12]) == "........"
  expect warnings([55, 19, 1, 55, 19, 1, 55, 19, 1, 55]) == ".........."
  expect warnings([100, 80, 82, 60, 62, 40, 42, 20, 22, 0]) == ".........."
}

test "a warning lasts until the backlog is down to half its peak" {
  expect warnings([20, 30, 40, 30, 21, 20, 21]) == "..!!!.."
}

type Low = u8 where it <= 100
type Gain = u8 where 1 <= it <= 5

test "any round of frames that keeps ending higher is reported, whatever came before" (
  earlier: List<Low>,
  first: Low,
  rest: List<Low>,
  gain: Gain,
) {
  round = [first] + rest
  var backlogs: List<u8> = earlier.map(backlog => u8(backlog))
  for done in 0..4 {
    for backlog in round { backlogs.push(backlog + u8(done) * gain) }
  }

  expect warnings(backlogs).last_bytes(round.size).contains("!")
}

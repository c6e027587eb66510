// When the cave is kept over half a minute, if presses end at these times.
fn times_kept(endings: [Int]) -> List<Int> {
  var schedule = Schedule(0), times = List<Int>()
  for now in 0..=30_000 by 100 {
    if schedule.plan(now, endings.count(ending => ending <= now)).smoothly { times.push(now) }
  }

  times
}

expect times_kept([]) == [10_000, 20_000, 30_000]
expect times_kept([9500, 12_000]) == [10_000, 13_000, 23_000]
expect times_kept([1000, 1400, 1800, 2200]) == [2000, 3200, 13_200, 23_200]

test "a cave is kept at once when it's hidden or hurried, and its regular keeping stays" {
  var schedule = Schedule(0)
  expect schedule.plan(none, 0) == Plan { at_once: true }
  schedule.hurry()
  schedule.restart(5000)
  expect schedule.plan(5100, 0) == Plan { at_once: true }
  expect schedule.plan(14_900, 0) == Plan {}
  expect schedule.plan(15_000, 0) == Plan { smoothly: true }
}

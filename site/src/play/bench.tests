import ../world/made { made_at, quake, seven_quakes, three_quakes }

// Lays an upright line at `x`, and holds the block on its right some steps down.
fn holding(quakes: [Quake], x: Int, steps: Int) -> Bench {
  var bench = Bench(made_at(2, quakes))
  bench.adjust(0, 0)
  bench.adjust(x - 500, 0)
  bench.nudge(steps)
  bench
}

test "letting go makes an earthquake of up to four steps either way, and uses up the line" {
  (pulled, steps) = each((1, 1), (-1, -1), (4, 4), (5, 4), (-9, -4))
  var bench = holding([], 400, pulled)
  bench.let_go()
  expect bench.draft.plan.quakes == [quake(400, :upright, steps)]
  expect bench.line is none and bench.news == :quaked(0)
}

test "no steps or Escape makes no earthquake, and a second Escape rubs out the line" {
  var bench = holding([], 400, 2)
  if each(false, true) { bench.escape() } else { bench.nudge(-2) }
  bench.let_go()
  expect bench.draft.is_whole() and bench.line?.x == 400
  bench.escape()
  expect bench.line is none
}

test "a refused earthquake puts the rock back, and leaves the line to be adjusted" {
  var bench = holding(three_quakes[..2], 700, 2)
  expect bench.shown_slip(2) == 2.0
  bench.let_go()
  expect bench.news is :refused(:unfair(_)) and bench.shown_slip(2) == 0.0
  bench.adjust(-100, 0)
  bench.nudge(2)
  bench.let_go()
  expect bench.draft.plan.quakes == three_quakes
}

test "the line can be moved and turned while a block is nudged" {
  var bench = holding([], 500, 3)
  bench.adjust(-100, -1)
  expect bench.held_quake() == three_quakes[0] and bench.grip?.lean == :steep_right
}

test "Undo puts back a block that's held, and otherwise takes back the latest earthquake" {
  var bench = holding(three_quakes[..2], 600, 2)
  bench.undo()
  expect bench.draft == made_at(2, three_quakes[..2]) and bench.line?.x == 600
  bench.undo()
  expect bench.draft == made_at(2, three_quakes[..1]) and bench.line is none
}

test "no line can be laid on a cliff that has seven earthquakes" {
  var bench = Bench(made_at(1, seven_quakes))
  if each(false, true) { bench.adjust(10, 0) } else { bench.nudge(1) }
  expect bench.line is none and bench.news == :refused(:full)
}

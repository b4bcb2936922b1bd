import ../world/made {
  echo_tor, fussy_quakes, made_at, quake, seven_quakes, terrain_at, three_quakes,
}
import ../world/vector { Vector }

// Lays an upright line at `x`, and holds the block on its right some steps down.
fn holding(quakes: [Quake], x: Int, steps: Int) -> Bench {
  var bench = Bench(made_at(2, quakes))
  bench.adjust(0, 0)
  bench.adjust(x - 500, 0)
  bench.nudge(steps)
  bench
}

test "letting go makes an earthquake of up to four steps either way, and uses up the line" {
  (pulled, steps) = each((1, 1), (-1, -1), (4, 4), (5, 4), (-9, -4))
  var bench = holding([], 400, pulled)
  bench.let_go()
  expect bench.draft.plan.quakes == [quake(400, :upright, steps)]
  expect bench.line is none and bench.news == :quaked(0)
}

test "no steps or Escape makes no earthquake, and a second Escape rubs out the line" {
  var bench = holding([], 400, 2)
  if each(false, true) { bench.escape() } else { bench.nudge(-2) }
  bench.let_go()
  expect bench.draft.is_whole() and bench.line?.x == 400
  bench.escape()
  expect bench.line is none
}

test "a refused earthquake puts the rock back, and leaves the line to be adjusted" {
  var bench = holding(three_quakes[..2], 700, 2)
  expect bench.shown_slip(2) == 2.0
  bench.let_go()
  expect bench.news is :refused(:unfair(_)) and bench.shown_slip(2) == 0.0
  bench.adjust(-100, 0)
  bench.nudge(2)
  bench.let_go()
  expect bench.draft.plan.quakes == three_quakes
}

test "the line can be moved and turned while a block is nudged" {
  var bench = holding([], 500, 3)
  bench.adjust(-100, -1)
  expect bench.held_quake() == three_quakes[0] and bench.grip?.lean == :steep_right
}

test "Undo puts back a block that's held, and otherwise takes back the latest earthquake" {
  var bench = holding(three_quakes[..2], 600, 2)
  bench.undo()
  expect bench.draft == made_at(2, three_quakes[..2]) and bench.line?.x == 600
  bench.undo()
  expect bench.draft == made_at(2, three_quakes[..1]) and bench.line is none
}

test "no line can be laid on a cliff that has seven earthquakes" {
  var bench = Bench(made_at(1, seven_quakes))
  if each(false, true) { bench.adjust(10, 0) } else { bench.nudge(1) }
  expect bench.line is none and bench.news == :refused(:full)
}

test "changing the mountain puts the block back and leaves the line, and Undo doesn't reverse it" {
  var bench = holding(three_quakes[..2], 600, 2)
  expect bench.change_mountain(terrain_at(4)) is none
  expect bench.draft == made_at(4, three_quakes[..2])
  expect bench.grip is none and bench.line == Line { x: 600, lean: :upright }
  bench.undo()
  expect bench.draft == made_at(4, three_quakes[..1])
}

test "the draft's own mountain, or one that's refused, leaves even a held block as it was" {
  (chapter, unfair) = each<(Int, Int?)>((2, none), (4, 1))
  var bench = holding(fussy_quakes, 600, 2)
  expect bench.change_mountain(terrain_at(chapter)) == unfair
  expect bench == holding(fussy_quakes, 600, 2)
}

test "a draft that couldn't be made now isn't refused its own mountain" {
  var bench = Bench(Made.of(echo_tor) else panic("a kept draft has to open"))
  expect bench.change_mountain(echo_tor.terrain) is none and bench.draft.plan == echo_tor
}

// These tests have a pixel for each of the section's units, and a pointer that reaches 20.
fn contact(x: F64, y: F64) -> Contact { Contact { at: Vector { x, y }, pixel: Vector { x, y } } }

fn pull(edit bench: Bench, from: (F64, F64), to: (F64, F64)) {
  bench.press(1, contact(from.0, from.1), 20.0)
  bench.drag(1, contact(to.0, to.1))
  bench.release(1)
}

test "a pointer draws a line, moves it, turns it by a knob, and then slides either block" {
  var bench = Bench(made_at(2, []))
  pull(edit bench, (610.0, 300.0), (590.0, 560.0))
  expect bench.line == Line { x: 600, lean: :upright }
  pull(edit bench, (615.0, 500.0), (415.0, 520.0))
  expect bench.line == Line { x: 400, lean: :upright }
  pull(edit bench, (400.0, 240.0), (320.0, 250.0))
  expect bench.line == Line { x: 400, lean: :steep_right } and bench.draft.is_whole()
  (from, to) = each(((600.0, 400.0), (630.0, 472.0)), ((200.0, 400.0), (170.0, 328.0)))
  pull(edit bench, from, to)
  expect bench.draft.plan.quakes == three_quakes[..1]
}

test "a tap draws no line, and makes no earthquake of a block that's been nudged" {
  var fresh = Bench(made_at(2, [])), nudged = holding([], 400, 2)
  x = each(400.0, 700.0)
  pull(edit fresh, (x, 400.0), (x + 8.0, 400.0))
  pull(edit nudged, (x, 400.0), (x + 8.0, 400.0))
  expect fresh.line is none and nudged.line?.x == 400
  expect nudged.draft.is_whole() and nudged.grip is none
}

test "Escape puts back whatever a pointer is dragging, so that its coming up does nothing" {
  var bench = Bench(made_at(2, []))
  if each(false, true) { bench.adjust(0, 0) }
  (before, start) = (copy bench.line, each((500.0, 400.0), (500.0, 240.0), (700.0, 400.0)))
  bench.press(1, contact(start.0, start.1), 20.0)
  bench.drag(1, contact(800.0, 450.0))
  expect bench.line != before or bench.held_quake() is not none
  bench.escape()
  bench.drag(1, contact(800.0, 480.0))
  bench.release(1)
  expect bench.line == before and bench.draft.is_whole()
}

test "neither a second pointer nor a key disturbs a drag" {
  var bench = holding([], 500, 0)
  bench.press(1, contact(700.0, 400.0), 20.0)
  bench.drag(1, contact(700.0, 452.0))
  before = copy bench
  bench.press(2, contact(500.0, 400.0), 20.0)
  bench.drag(2, contact(300.0, 300.0))
  bench.release(2)
  bench.adjust(10, 1)
  bench.nudge(1)
  expect bench == before and bench.held_quake() == quake(500, :upright, 2)
}

import ../rules/fault { Point }
import ../world/vector { Vector }

// The older crack leans right. The younger is upright at x = 500, where a step is 26 high.
fn crossed() -> Play {
  through = Point { x: 500, y: 400 }
  Play([Fault { through, lean: :right, throw: 2 }, Fault { through, lean: :upright, throw: 3 }])
}

// These tests have a pixel for each of the section's units.
fn contact(at: Vector) -> Contact { Contact { at, pixel: at } }

fn pull(edit play: Play, x: F64, by: Vector, under: Int?) {
  play.press(1, contact(Vector { x, y: 300.0 }), under)
  play.drag(1, contact(Vector { x, y: 300.0 } + by))
  play.release(1)
}

test "either block can be pulled, and only the pull along the crack counts" {
  (x, y) = each((505.0, -78.0), (495.0, 78.0))
  var play = crossed()
  pull(edit play, x, Vector { x: 200.0, y }, 1)
  expect play.attempt.cliff.slips == [2, 0] and play.news == :mended(1)
}

test "a block lands on the nearest whole step, and stops at the end of its reach" {
  (y, slip) = each((-12.0, 3), (-14.0, 2), (-38.0, 2), (-40.0, 1), (5000.0, 6), (-5000.0, -6))
  var play = crossed()
  pull(edit play, 505.0, Vector { y }, 1)
  expect play.attempt.cliff.slips == [2, slip]
}

test "a broken crack can't be pulled, and trying is a stumble" {
  var play = crossed()
  pull(edit play, 400.0, Vector { x: 50.0, y: 50.0 }, 0)
  expect play.attempt.cliff.slips == [2, 3] and play.news == :refused(0)
  expect play.attempt.has_stumbled
}

test "once a crack is picked, a drag from an older one moves the block, and a tap picks it" {
  var play = crossed()
  play.pick(1)
  pull(edit play, 700.0, Vector { y: -26.0 }, 0)
  expect play.attempt.cliff.slips == [2, 2] and not play.attempt.has_stumbled
  pull(edit play, 700.0, Vector {}, 0)
  expect play.news == :refused(0)
}

test "a drag from a broken crack that comes back to where it began isn't a tap on that crack" {
  var play = crossed()
  play.pick(1)
  play.press(1, contact(Vector { x: 700.0, y: 300.0 }), 0)
  for y in [250.0, 300.0] { play.drag(1, contact(Vector { x: 700.0, y })) }
  play.release(1)
  expect play.picked == 1 and not play.attempt.has_stumbled
}

test "the shortest pull that slides a block isn't also a tap on the crack that it began on" {
  // A step of the younger crack is 25.46 long, so this pull of 12.9 is just over half of one.
  through = Point { x: 500, y: 400 }
  var play =
    Play([Fault { through, lean: :upright, throw: 2 }, Fault { through, lean: :right, throw: 3 }])
  play.pick(1)
  pull(edit play, 700.0, Vector { x: -9.1, y: -9.1 }, 0)
  expect play.attempt.cliff.slips == [2, 2]
  expect play.news == :misaligned(1) and not play.attempt.has_stumbled
}

test "a drag from a mended seam moves the loose block, and doesn't reopen the seam" {
  faults = [400, 600].map(x => Fault { through: Point { x, y: 400 }, lean: :upright, throw: 1 })
  var play = Play(faults)
  pull(edit play, 605.0, Vector { y: -26.0 }, 1)
  play.pick(0)
  pull(edit play, 605.0, Vector { y: -26.0 }, 1)
  expect play.is_solved()
}

test "a second finger can't take over a drag, or end it" {
  var play = crossed()
  play.press(1, contact(Vector { x: 505.0, y: 300.0 }), 1)
  play.press(2, contact(Vector { x: 400.0, y: 300.0 }), 0)
  play.drag(1, contact(Vector { x: 505.0, y: 274.0 }))
  play.drag(2, contact(Vector { x: 400.0, y: 600.0 }))
  play.release(2)
  expect play.attempt.slides == 0 and play.shown_slips() == [2.0, 2.0]
  play.release(1)
  expect play.attempt.cliff.slips == [2, 2] and not play.attempt.has_stumbled
}

test "several nudges make one slide, which picking the next crack finishes" {
  var play = crossed()
  play.pick(1)
  for _ in 0..3 { play.nudge(-1) }
  expect play.attempt.slides == 0 and play.shown_slips() == [2.0, 0.0]
  play.pick(0)
  expect play.attempt.slides == 1 and play.news == :picked(0) and not play.attempt.has_stumbled
}

test "undo puts back a block that's held, unless it's already where it was" {
  var play = crossed()
  play.pick(1)
  play.nudge(1)
  play.let_go()
  play.nudge(1)
  play.undo()
  expect play.shown_slips() == [2.0, 4.0]
  play.nudge(1)
  play.nudge(-1)
  play.undo()
  expect play.shown_slips() == [2.0, 3.0]
}

test "a nudge with no crack picked asks for one" {
  var play = crossed()
  play.nudge(1)
  expect play.news == :missed and play.grip is none
}

// Makes the two slides that mend `crossed`, or those of them that are still needed.
fn finish(edit play: Play) {
  for crack in [1, 0] {
    play.pick(crack)
    play.nudge(-play.attempt.cliff.slips[crack])
    play.let_go()
  }
}

test "a hint costs the third star" {
  var play = crossed()
  play.hint()
  finish(edit play)
  expect play.attempt.slides == 2 and play.attempt.stars() == 2
}

test "a hint puts back even a block that would have mended the cliff" {
  var play = crossed()
  for (crack, steps) in [(1, -3), (0, -2)] {
    play.pick(crack)
    play.nudge(steps)
  }

  play.hint()
  expect play.shown_slips() == [2.0, 0.0] and play.attempt.slides == 1 and play.news == :hinted(0)
  finish(edit play)
  expect play.attempt.stars() == 2
}

test "undo doesn't win back the star for a wrong pick" {
  var play = crossed()
  play.pick(0)
  play.pick(1)
  play.nudge(1)
  play.let_go()
  play.undo()
  expect play.news == :undone
  finish(edit play)
  expect play.attempt.stars() == 1
}

test "picking a mended crack costs nothing, even once it's broken" {
  var play = crossed()
  pull(edit play, 505.0, Vector { y: -78.0 }, 1)
  play.pick(0)
  play.nudge(1)
  play.pick(1)
  expect play.news == :refused(1) and not play.attempt.has_stumbled
}

type Crack = Int where 0 <= it <= 1

type Move =
  | pick(Crack)
  | press(Bool, u8, Crack?)
  | drag(Bool, u8)
  | release(Bool)
  | nudge(Bool)
  | let_go
  | put_back
  | undo
  | hint

fn finger(is_first: Bool) -> Int {
  if is_first { 1 } else { 2 }
}

test "whatever the player does, only the picked crack is held, and only if it's unbroken" (
  moves: List<Move>,
) {
  var play = crossed()
  for move in moves {
    match move {
      :pick(crack) => play.pick(crack)
      :press(is_first, y, under) =>
        play.press(finger(is_first), contact(Vector { y: F64(y) }), under.map(it => Int(it)))
      :drag(is_first, y) => play.drag(finger(is_first), contact(Vector { y: F64(y) }))
      :release(is_first) => play.release(finger(is_first))
      :nudge(is_down) => play.nudge(if is_down { 1 } else { -1 })
      :let_go => play.let_go()
      :put_back => play.put_back()
      :undo => play.undo()
      :hint => play.hint()
    }

    if play.grip is some(grip) {
      expect play.loose_crack() == grip.crack and not play.is_solved()
      expect grip.from == play.attempt.cliff.slips[grip.crack]
    }
  }
}

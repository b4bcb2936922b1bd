import ./fault { Point }

fn two_faults() -> Attempt {
  through = Point { x: 500, y: 400 }
  Attempt([Fault { through, lean: :right, throw: 2 }, Fault { through, lean: :left, throw: -3 }])
}

test "a wasted slide and a stumble each cost a star" (wastes: Bool, stumbles: Bool) {
  var attempt = two_faults()
  if stumbles { attempt.stumble() }
  if wastes {
    expect attempt.slide(1, 1) and attempt.slide(1, 2)
  } else {
    expect attempt.slide(1, 3)
  }

  expect attempt.stars() == 0
  expect attempt.slide(0, -2)
  expect attempt.stars() == 3 - [wastes, stumbles].count(it => it)
}

test "undo puts the rock back, but the slide still counts" {
  var attempt = two_faults()
  expect not attempt.undo()
  expect attempt.slide(1, 3) and attempt.slide(0, 1)
  expect attempt.undo() and attempt.cliff.slips == [2, 0]
  expect attempt.undo() and attempt.cliff.slips == [2, -3]
  expect attempt.slides == 2 and not attempt.can_undo()
}

test "undo doesn't forgive a stumble, whether it came before the slide or after" (is_first: Bool) {
  var attempt = two_faults()
  if is_first { attempt.stumble() }
  expect attempt.slide(1, 1)
  if not is_first { attempt.stumble() }
  expect attempt.undo() and attempt.has_stumbled
}

test "a slide that's refused or goes nowhere isn't counted" {
  var attempt = two_faults()
  expect not attempt.slide(0, -2) and not attempt.slide(1, 0)
  expect attempt.slides == 0 and not attempt.can_undo()
}

test "a mended cliff can't be slid or undone" {
  var attempt = two_faults()
  expect attempt.slide(1, 3) and attempt.slide(0, -2)
  expect not attempt.slide(0, 1) and not attempt.undo()
}

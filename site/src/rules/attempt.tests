import ./fault { Point }

fn two_faults() -> Attempt {
  through = Point { x: 500, y: 400 }
  Attempt([Fault { through, lean: :right, throw: 2 }, Fault { through, lean: :left, throw: -3 }])
}

test "a wasted slide and a stumble each cost a star" (wastes: Bool, stumbles: Bool) {
  var attempt = two_faults()
  if stumbles { attempt.stumble() }
  if wastes {
    expect attempt.slide(1, 1) and attempt.slide(1, 2)
  } else {
    expect attempt.slide(1, 3)
  }

  expect attempt.stars() == 0
  expect attempt.slide(0, -2)
  expect attempt.stars() == 3 - [wastes, stumbles].count(it => it)
}

test "undo puts the rock back, but the slide still counts" {
  var attempt = two_faults()
  expect not attempt.undo()
  expect attempt.slide(1, 3) and attempt.slide(0, 1)
  expect attempt.undo() and attempt.cliff.slips == [2, 0]
  expect attempt.undo() and attempt.cliff.slips == [2, -3]
  expect attempt.slides == 2 and not attempt.can_undo()
}

test "undo doesn't forgive a stumble, whether it came before the slide or after" (is_first: Bool) {
  var attempt = two_faults()
  if is_first { attempt.stumble() }
  expect attempt.slide(1, 1)
  if not is_first { attempt.stumble() }
  expect attempt.undo() and attempt.has_stumbled
}

test "a slide that's refused or goes nowhere isn't counted" {
  var attempt = two_faults()
  expect not attempt.slide(0, -2) and not attempt.slide(1, 0)
  expect attempt.slides == 0 and not attempt.can_undo()
}

test "a mended cliff can't be slid or undone" {
  var attempt = two_faults()
  expect attempt.slide(1, 3) and attempt.slide(0, -2)
  expect not attempt.slide(0, 1) and not attempt.undo()
}

type Step = slide(Bool, Slip) | undo | stumble

test "whatever has been done, an attempt comes back exactly, unless it's mended or wasn't begun" (
  steps: List<Step>,
) {
  var attempt = two_faults()
  for step in steps {
    match step {
      :slide(is_older, slip) => {
        crack = if is_older { 0 } else { 1 }
        _ = attempt.slide(crack, slip - attempt.cliff.slips[crack])
      }
      :undo => _ = attempt.undo()
      :stumble => attempt.stumble()
    }

    resumed =
      Attempt.resume(attempt.cliff.faults, json.decode<Snapshot>(json.encode(attempt.snapshot())))
    if attempt == two_faults() or attempt.stars() > 0 {
      expect resumed is none
    } else {
      expect resumed == attempt
    }
  }
}

test "a snapshot that the rules couldn't have led to is refused" {
  (positions, slides) = each<(List<List<Slip>>, Int)>(
    ([], 1),                                   // It has no rock.
    ([[2, 0]], 1),                             // It doesn't begin where the earthquakes left it.
    ([[2, -3], [0, -3]], 1),                   // The older crack is broken.
    ([[2, -3], [0, -3], [2, -3], [2, 0]], 3),  // So it was here, though the end could be reached.
    ([[2, -3], [1, 0]], 2),                    // Two cracks slide at once.
    ([[2, -3], [2, 0], [1, 1]], 3),            // So they do here, where either could have alone.
    ([[2, -3], [2, -3]], 1),                   // Nothing slides.
    ([[2, -3], [2, 0], [0, 0]], 2),            // It's mended.
    ([[2, -3], [2, 0], [0, 0], [1, 0]], 3),    // It slides once it's mended.
    ([[2, -3], [2]], 1),                       // It loses a fault.
    ([[2, -3], [2, 0, 1]], 1),                 // It gains one.
    ([[2, -3], [2, 1], [2, 0]], 1),            // A slide isn't counted.
    ([[2, -3]], -1),                           // The count is too low for anyone.
    ([[2, -3]], Int.max_value()),              // It's too high.
  )

  expect Attempt.resume(two_faults().cliff.faults, Snapshot {
    positions,
    slides,
    has_stumbled: true,
  }) is none
}

import math { pi }
import ../world/shards { distance_from }

test "a stroke snaps to the nearest lean, whichever way it's drawn" {
  // The leans are 22.6, 45, 67.4 and 90 degrees below the level, and then the same to the left.
  (degrees, lean) = each<(F64, Lean)>(
    (1.0, :shallow_right),
    (33.0, :shallow_right),
    (34.5, :right),
    (56.0, :right),
    (57.0, :steep_right),
    (78.0, :steep_right),
    (79.0, :upright),
    (101.0, :upright),
    (102.0, :steep_left),
    (135.0, :left),
    (179.0, :shallow_left),
  )

  middle = Vector { x: 400.0, y: 430.0 }
  half = Vector { x: (degrees * pi / 180.0).cos(), y: (degrees * pi / 180.0).sin() } * 100.0
  expect Line.along(middle - half, middle + half) == Line { x: 400, lean }
  expect Line.along(middle + half, middle - half) == Line { x: 400, lean }
}

test "a line goes through any point of the section, even a corner" {
  (corner, lean) = (section.corners()[each(0..4)], each(Lean.all))
  expect distance_from(Line.through(corner, lean).fault(), corner).abs() <= 0.5
}

test "however a line is drawn, moved and turned, it stays in the section" (
  x: i16,
  y: i16,
  lean: Lean,
  moves: List<(i8, i8)>,
) {
  var line = Line.through(Vector { x: F64(x), y: F64(y) }, lean)
  for (units, turns) in moves {
    line = line.moved(Int(units) * 10).turned(turns)
    expect section.grown_by(2.0).has(line.pivot())
  }
}

test "a line turns clockwise about its crossing, and moves sideways" {
  expect middle_line.turned(1) == Line { x: 500, lean: :steep_left }
  expect middle_line.turned(-4) == Line { x: 500, lean: :shallow_left }
  expect middle_line.turned_toward(Vector { x: 400.0, y: 330.0 }) == Line { x: 500, lean: :right }
  expect middle_line.moved(500).x == 1000 and middle_line.moved(501).x == 500
}

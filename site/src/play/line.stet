// The line that a maker lays across the rock, for the next earthquake to follow.
import ../rules/fault { Fault, Lean, Point, Side }
import ../world/land { section }
import ../world/plan { Crossing, crossing_height }
import ../world/shards { distance_from, slide_between, stride }
import ../world/vector { Vector }

pub data Line { x: Crossing, lean: Lean }

// Where the keys and the buttons lay a line, if there's none.
pub const middle_line = Line { x: 500, lean: :upright }

// A point that's outside the section is brought to its edge, so that a line can't get lost.
pub fn Line.through(point: Vector, lean: Lean) -> Line {
  (x, y) = (point.x.clamp(section.left, section.right), point.y.clamp(section.top, section.bottom))
  crossing = x + (F64(crossing_height) - y) * F64(lean.run) / F64(lean.drop)
  Line { x: crossing.round().to_int() else panic("a point in the section is finite"), lean }
}

// The line that's nearest to a stroke, whichever way that was drawn.
pub fn Line.along(from: Vector, to: Vector) -> Line {
  Line.through(from.toward(to, 0.5), nearest_lean(to - from))
}

fn nearest_lean(direction: Vector) -> Lean {
  var nearest = Lean.upright
  for lean in Lean.all {
    if heading(lean).dot(direction).abs() > heading(nearest).dot(direction).abs() { nearest = lean }
  }

  nearest
}

// One unit down a line of this lean.
pub fn heading(lean: Lean) -> Vector { stride(lean) / stride(lean).length() }

// The crack that it would be, before anything has slipped.
pub fn Line.fault(self) -> Fault {
  Fault { through: Point { x: @x, y: crossing_height }, lean: @lean, throw: 0 }
}

// The point that it turns about, which is its crossing unless that's beyond the section's side.
pub fn Line.pivot(self) -> Vector {
  slide_between(Vector { x: F64(@x), y: F64(crossing_height) }, @lean, section.left, section.right)
}

// The two knobs by which it's turned.
pub fn Line.knobs(self) -> [Vector; 2] {
  [@pivot() - heading(@lean) * 190.0, @pivot() + heading(@lean) * 190.0]
}

// It goes this many units to the right, unless that would take it out of the section.
pub fn Line.moved(self, units: Int) -> Line {
  moved = Line { x: Crossing.of(@x + units) else return self, lean: @lean }
  if section.has(moved.pivot()) { moved } else { self }
}

// It keeps its distance from a pointer that took hold of it at `from`.
pub fn Line.dragged(self, from: Vector, to: Vector) -> Line {
  gap = heading(@lean).quarter_turn() * distance_from(@fault(), from)
  Line.through(to - gap, @lean)
}

// Each turn is clockwise to the next lean, and the last one leads round to the first.
pub fn Line.turned(self, turns: Int) -> Line {
  Line.through(@pivot(), Lean.all[(Int(@lean) + turns).floor_mod(Lean.all.size)])
}

pub fn Line.turned_toward(self, point: Vector) -> Line {
  Line.through(@pivot(), nearest_lean(point - @pivot()))
}

pub type Part = knob | line | block(Side)

// What a pointer would take hold of, if it can reach this far.
pub fn Line.part_at(self, point: Vector, reach: F64) -> Part {
  if @knobs().any(knob => knob.distance_to(point) <= reach) { return :knob }
  distance = distance_from(@fault(), point)
  if distance.abs() <= reach { return :line }
  :block(if distance > 0.0 { :right } else { :left })
}

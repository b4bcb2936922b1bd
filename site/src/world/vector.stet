// A position or a movement in the section, with y pointing down.
pub data Vector { x: F64 = 0.0, y: F64 = 0.0 }
pub Vector is vector

pub fn Vector.dot(self, other: Vector) -> F64 { @x * other.x + @y * other.y }
pub fn Vector.length(self) -> F64 { @x.hypot(@y) }
pub fn Vector.distance_to(self, other: Vector) -> F64 { (self - other).length() }

// The point that's `share` of the way to `other`.
pub fn Vector.toward(self, other: Vector, share: F64) -> Vector { self + (other - self) * share }

// The same length, turned so that down becomes right.
pub fn Vector.quarter_turn(self) -> Vector { Vector { x: @y, y: -@x } }

pub data Segment { from: Vector, to: Vector }

pub fn Segment.length(self) -> F64 { @from.distance_to(@to) }

pub fn Segment.nearest_point(self, point: Vector) -> Vector {
  along = @to - @from
  if along.dot(along) == 0.0 { return @from }
  @from.toward(@to, ((point - @from).dot(along) / along.dot(along)).clamp(0.0, 1.0))
}

pub data Area { left: F64, top: F64, right: F64, bottom: F64 }

pub fn Area.width(self) -> F64 { @right - @left }
pub fn Area.height(self) -> F64 { @bottom - @top }

pub fn Area.has(self, point: Vector) -> Bool {
  @left <= point.x <= @right and @top <= point.y <= @bottom
}

// A negative margin shrinks it.
pub fn Area.grown_by(self, margin: F64) -> Area {
  Area {
    left: @left - margin,
    top: @top - margin,
    right: @right + margin,
    bottom: @bottom + margin,
  }
}

pub fn Area.corners(self) -> [Vector; 4] {
  [
    Vector { x: @left, y: @top },
    Vector { x: @right, y: @top },
    Vector { x: @right, y: @bottom },
    Vector { x: @left, y: @bottom },
  ]
}

const floor = Segment { from: Vector {}, to: Vector { x: 10.0 } }
expect floor.nearest_point(Vector { x: 4.0, y: 3.0 }) == Vector { x: 4.0 }
expect floor.nearest_point(Vector { x: 14.0, y: 3.0 }) == Vector { x: 10.0 }

// The faults cut the rock into shards, which are convex and never change shape. To draw the cliff
// at any moment, it's enough to move each shard from its home.
import ../rules/fault { Fault, Lean, Side }
import ./vector { Area, Segment, Vector }

// The rock that's cut up. It reaches well past the edges of any screen.
pub const bedrock = Area { left: -1500.0, top: -500.0, right: 2500.0, bottom: 1700.0 }

// `crack` is the fault that the edge lies on, or none at the rim of the bedrock.
pub data Edge { line: Segment, crack: Int? }

// The edges go round the shard in order, as it lay at home. It has a side for each fault.
pub data Shard { edges: List<Edge>, sides: List<Side> }

// How far the block on a crack's right moves in one step.
pub fn stride(lean: Lean) -> Vector { Vector { x: F64(lean.run), y: F64(lean.drop) } }

// Moves a point along a line of this lean until its x is between two limits, if that can be done.
pub fn slide_between(point: Vector, lean: Lean, left: F64, right: F64) -> Vector {
  if lean.run == 0 { return point }
  x = point.x.clamp(left, right)
  Vector { x, y: point.y + (x - point.x) * F64(lean.drop) / F64(lean.run) }
}

// How far a point is to the right of a fault's line.
pub fn distance_from(fault: Fault, point: Vector) -> F64 {
  through = Vector { x: F64(fault.through.x), y: F64(fault.through.y) }
  (point - through).dot(stride(fault.lean).quarter_turn()) / stride(fault.lean).length()
}

// How far the shard is from home. While a block is moving, its slip is between two whole steps.
pub fn Shard.shift(self, faults: [Fault], slips: [F64]) -> Vector {
  var total = Vector {}
  for i, side in @sides {
    total += stride(faults[i].lean) * (F64(side.sign()) * slips[i])
  }

  total
}

// Whether the grain from `home` is part of this shard.
pub fn Shard.has(self, home: Vector) -> Bool {
  @edges.all(
    edge => (edge.line.to - edge.line.from).quarter_turn().dot(home - edge.line.from) <= 1e-6
  )
}

// Puts the bedrock through each earthquake in turn.
pub fn shatter(faults: [Fault]) -> List<Shard> {
  throws = faults.map(fault => F64(fault.throw))
  corners = bedrock.corners()
  rim = List.filled_by(4, i => Edge {
    line: Segment { from: corners[i], to: corners[(i + 1) % 4] },
    crack: none,
  })

  var shards: List<Shard> = [Shard { edges: rim, sides: [] }]
  for crack, fault in faults {
    var halves = List<Shard>()
    for shard in shards {
      shift = shard.shift(faults, throws)
      for side in Side.all {
        edges =
          cut(shard.edges, crack, home => distance_from(fault, home + shift) * F64(side.sign()))
        if edges.size >= 3 { halves.push(Shard { edges, sides: shard.sides + [side] }) }
      }
    }

    shards = halves
  }

  shards
}

// Keeps the part of an outline where `depth` is positive, and closes it with an edge on `crack`.
fn cut(outline: [Edge], crack: Int, depth: fn(Vector) -> F64) -> List<Edge> {
  var kept = List<Edge>()
  for edge in outline {
    (from, to) = (edge.line.from, edge.line.to)
    (start, end) = (without_rounding(depth(from)), without_rounding(depth(to)))
    if start > 0.0 and end > 0.0 {
      kept.push(edge)
    } else if start > 0.0 or end > 0.0 {
      crossing = from.toward(to, start / (start - end))
      line = if start > 0.0 {
        Segment { from, to: crossing }
      } else {
        Segment { from: crossing, to }
      }

      kept.push(Edge { line, crack: edge.crack })
    }
  }

  var closed = List<Edge>()
  for i, edge in kept {
    closed.push(edge)
    gap = Segment { from: edge.line.to, to: kept[(i + 1) % kept.size].line.from }
    if gap.length() > 1e-6 { closed.push(Edge { line: gap, crack }) }
  }

  closed
}

// A corner that's on the line may seem a hair to one side of it, and that hair mustn't become a
// shard.
fn without_rounding(depth: F64) -> F64 {
  if depth.abs() < 1e-6 { 0.0 } else { depth }
}

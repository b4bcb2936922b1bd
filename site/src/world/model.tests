// A slow model of where the rock is, which moves one grain at a time. It knows nothing of shards,
// dots or plates, so that the tests can judge those by it.
import ../rules/cliff { Cliff }
import ../rules/fault { Fault, Side }
import ./land { Land }
import ./site { Site }
import ./vector { Vector }

// Cracks are followed by a grain at every second unit of their length.
pub const grain_spacing = 2.0

pub fn is_in_view(point: Vector) -> Bool { 0.0 <= point.x <= 1000.0 and 0.0 <= point.y <= 680.0 }

// How far a point is to the right of a fault's line.
pub fn right_of(fault: Fault, point: Vector) -> F64 {
  (run, drop) = (F64(fault.lean.run), F64(fault.lean.drop))
  (x, y) = (point.x - F64(fault.through.x), point.y - F64(fault.through.y))
  (x * drop - y * run) / run.hypot(drop)
}

// How far one step of a fault moves the block that has this point.
fn step_at(fault: Fault, point: Vector) -> Vector {
  step = Vector { x: F64(fault.lean.run), y: F64(fault.lean.drop) }
  if right_of(fault, point) > 0.0 { step } else { -step }
}

// The home of the grain that these earthquakes left at a point.
fn home_of(faults: [Fault], point: Vector) -> Vector {
  var grain = point
  for fault in reverse faults { grain -= step_at(fault, grain) * F64(fault.throw) }

  grain
}

// Where the grain from `home` is, when the faults have these slips.
pub fn place_of(faults: [Fault], slips: [Int], home: Vector) -> Vector {
  var quaked = home, now = home
  for i, fault in faults {
    step = step_at(fault, quaked)
    quaked += step * F64(fault.throw)
    now += step * F64(slips[i])
  }

  now
}

// Which way one step of each fault moves the grain from `home`, which tells the blocks that it's
// in.
pub fn steps_of(faults: [Fault], home: Vector) -> List<Vector> {
  var quaked = home, steps = List<Vector>()
  for fault in faults {
    step = step_at(fault, quaked)
    quaked += step * F64(fault.throw)
    steps.push(step)
  }

  steps
}

// Whether a point is in the rock, and not the sky.
pub fn has_rock_at(cliff: Cliff, land: Land, point: Vector) -> Bool {
  slipped =
    List.filled_by(cliff.faults.size, i => Fault { ..cliff.faults[i], throw: cliff.slips[i] })
  land.is_rock(home_of(slipped, point))
}

// The homes of the rock that lay a hair to one side of a crack, on the day that it formed.
pub fn face_of(site: Site, land: Land, crack: Int, side: Side = :right) -> List<Vector> {
  fault = site.faults[crack]
  step = Vector { x: F64(fault.lean.run), y: F64(fault.lean.drop) }
  start = Vector { x: F64(fault.through.x) + 0.001 * F64(side.sign()), y: F64(fault.through.y) }
  points =
    List.filled_by(1500, i => start + step * ((F64(i) - 749.7) * grain_spacing / step.length()))
  points.map(point => home_of(site.faults[..crack], point)).filter(home => land.is_rock(home))
}

// The homes of the rock on both sides of a crack, which is drawn wherever either side has any.
pub fn faces_of(site: Site, land: Land, crack: Int) -> List<Vector> {
  Side.all.flat_map(side => face_of(site, land, crack, side: side))
}

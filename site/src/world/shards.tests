import ../rules/cliff { Cliff }
import ../rules/fault { Point, Slip }

type Across = Int where 0 <= it <= 1000
type Down = Int where 0 <= it <= 680
type Quake { x: Across, y: Down, lean: Lean, throw: Slip }

fn faults_of(quakes: [Quake]) -> List<Fault> {
  quakes.map(it => Fault { through: Point { x: it.x, y: it.y }, lean: it.lean, throw: it.throw })
}

// The slow model knows nothing of shards. It cuts the plane along a line, and moves one grain.
fn sheared(grain: Vector, fault: Fault, steps: Int) -> Vector {
  (run, drop) = (F64(fault.lean.run), F64(fault.lean.drop))
  is_right = (grain.x - F64(fault.through.x)) * drop > (grain.y - F64(fault.through.y)) * run
  grain + Vector { x: run, y: drop } * F64(if is_right { steps } else { -steps })
}

test "each grain is in one shard, which is where the quakes and the slides took the grain" (
  quakes: [Quake; 6],
  slides: List<(u8, Slip)>,
  x: Across,
  y: Down,
) {
  // No line with any of the leans passes through both a whole-numbered point and this one.
  home = Vector { x: F64(x) + 1.0 / 64.0, y: F64(y) + 1.0 / 8.0 }
  faults = faults_of(quakes)
  var cliff = Cliff(faults), grain = home
  for fault in faults { grain = sheared(grain, fault, fault.throw) }
  for (choice, steps) in slides {
    // Half the slides are good ones, so that the older cracks get their turn.
    crack = if choice % 2 == 0 { cliff.latest_break() else 0 } else { Int(choice / 2) % 6 }
    by = if choice % 2 == 0 { -cliff.slips[crack] } else { steps }
    if cliff.slide(crack, by) { grain = sheared(grain, faults[crack], by) }
  }

  holders = shatter(faults).filter(shard => shard.has(home))
  expect holders.size == 1
  expect home + holders[0].shift(faults, cliff.slips.map(slip => F64(slip))) == grain
}

test "an unbroken crack's edges all lie on its line" (quakes: [Quake; 5]) {
  faults = faults_of(quakes)
  shards = shatter(faults)
  var cliff = Cliff(faults)
  while cliff.latest_break() is some(crack) {
    for shard in shards {
      shift = shard.shift(faults, cliff.slips.map(slip => F64(slip)))
      for edge in shard.edges.filter(edge => edge.crack == crack) {
        expect distance_from(faults[crack], edge.line.from + shift).abs() < 1e-6
        expect distance_from(faults[crack], edge.line.to + shift).abs() < 1e-6
      }
    }

    expect cliff.slide(crack, -cliff.slips[crack])
  }
}

test "two faults that cross make four shards, and two that are parallel make three" {
  first = Quake { x: 400, y: 300, lean: :right, throw: 2 }
  expect shatter(faults_of([first, Quake { ..first, lean: :left }])).size == 4
  expect shatter(faults_of([first, Quake { ..first, x: 600 }])).size == 3
}

test "a fault that goes through a corner, or along another fault, leaves no sliver" {
  lines: List<(Across, Lean)> = [
    (0, :shallow_left), (1, :right), (0, :shallow_right), (0, :shallow_right), (1, :right),
    (0, :shallow_left),
  ]

  shards = shatter(faults_of(lines.map(((x, lean)) => Quake { x, y: 0, lean, throw: 0 })))
  expect shards.size == 7
  expect shards.count(shard => shard.has(Vector { x: 1.0 / 64.0, y: 1.0 / 8.0 })) == 1

  star = Lean.all.map(lean => Quake { x: 333, y: 444, lean, throw: 0 })
  expect shatter(faults_of(star)).size == 14
}

expect slide_between(Vector { x: -24.0, y: 430.0 }, :shallow_left, 0.0, 1000.0)
  == Vector { y: 420.0 }

expect slide_between(Vector { x: 24.0 }, each(Lean.all), 0.0, 1000.0) == Vector { x: 24.0 }

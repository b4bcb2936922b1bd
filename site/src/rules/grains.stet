// Where each grain of rock is, said as plainly as possible, for the laws to be about.
//
// A grain is known by its home, which is where it lay before the first earthquake. Each earthquake
// left it on one side of a crack, and it moves with that side for good.
import ./cliff { Cliff }
import ./fault { Fault, Side }

// A point of a plane that has no edges.
pub spec data Spot { x: Int, y: Int }

// How far a spot is to the right of the fault's line, in thirteenths or so.
pub spec fn clearance(fault: Fault, spot: Spot) -> Int {
  (spot.x - fault.through.x) * fault.lean.drop - (spot.y - fault.through.y) * fault.lean.run
}

pub spec fn side_of(fault: Fault, spot: Spot) -> Side {
  if clearance(fault, spot) >= 0 { :right } else { :left }
}

// Where a spot goes when the block on `side` slips by `steps`.
pub spec fn carry(fault: Fault, spot: Spot, side: Side, steps: Int) -> Spot {
  // Rock only moves along the crack, so it never opens a gap or pushes into the other block.
  claim clearance(fault, result) == clearance(fault, spot)

  distance = side.sign() * steps
  Spot { x: spot.x + distance * fault.lean.run, y: spot.y + distance * fault.lean.drop }
}

// Where a spot goes when the whole cliff is cut along the fault's line, and slipped by `steps`.
pub spec fn shear(fault: Fault, spot: Spot, steps: Int) -> Spot {
  carry(fault, spot, side_of(fault, spot), steps)
}

// Where the first `count` earthquakes left the grain from `home`.
pub spec fn after_quakes(faults: [Fault], count: Int, home: Spot) -> Spot {
  require 0 <= count <= faults.size

  if count == 0 { return home }
  last = faults[count - 1]
  shear(last, after_quakes(faults, count - 1, home), last.throw)
}

// Which of a crack's two blocks the grain from `home` belongs to.
pub spec fn block_of(faults: [Fault], crack: Int, home: Spot) -> Side {
  require 0 <= crack < faults.size

  side_of(faults[crack], after_quakes(faults, crack, home))
}

// Where the grain from `home` is now.
pub spec fn place(cliff: Cliff, home: Spot) -> Spot { place_after(cliff, cliff.faults.size, home) }

// Where it would be if the cliff had only its first `count` faults.
pub spec fn place_after(cliff: Cliff, count: Int, home: Spot) -> Spot {
  require 0 <= count <= cliff.faults.size

  if count == 0 { return home }
  last = count - 1
  side = block_of(cliff.faults, last, home)
  carry(cliff.faults[last], place_after(cliff, last, home), side, cliff.slips[last])
}

// The converse of the law that an unbroken crack is straight: one that's refused really has a jog.
// None of this file is built into the page.
//
// It follows the grains that a crack ran through on the day that it formed. Each fault that cuts
// the crack has the far ends of that row in different blocks, so it parts two neighbors somewhere,
// and its slip has carried one of them further from the crack's line than the other.
import ./cliff { Cliff }
import ./fault { Fault, Lean, Side }
import ./grains { Spot, after_quakes, block_of, clearance, place, place_after, shear }
import ./laws { clearance_is_kept }

// The home of the grain that the first `count` earthquakes left at `spot`.
spec fn before_quakes(faults: [Fault], count: Int, spot: Spot) -> Spot {
  require 0 <= count <= faults.size
  claim after_quakes(faults, count, result) == spot

  if count == 0 { return spot }
  last = faults[count - 1]
  before_quakes(faults, count - 1, shear(last, spot, -last.throw))
}

// The grain that lay on a crack, this many steps along it, on the day that it formed.
pub spec fn grain_along(faults: [Fault], crack: Int, steps: Int) -> Spot {
  require 0 <= crack < faults.size
  claim clearance(faults[crack], after_quakes(faults, crack, result)) == 0

  before_quakes(faults, crack, spot_along(faults[crack], steps))
}

spec fn spot_along(fault: Fault, steps: Int) -> Spot {
  Spot { x: fault.through.x + steps * fault.lean.run, y: fault.through.y + steps * fault.lean.drop }
}

// Whether the fault `other` passes between the crack's grains at `steps` and `steps + 1`.
pub spec fn crosses_at(faults: [Fault], crack: Int, other: Int, steps: Int) -> Bool {
  require 0 <= crack < faults.size and 0 <= other < faults.size

  side_along(faults, crack, other, steps) != side_along(faults, crack, other, steps + 1)
}

spec fn side_along(faults: [Fault], crack: Int, other: Int, steps: Int) -> Side {
  require 0 <= crack < faults.size and 0 <= other < faults.size

  block_of(faults, other, grain_along(faults, crack, steps))
}

// Whether those two grains are now at different distances from the crack's line.
pub spec fn has_jog_at(cliff: Cliff, crack: Int, steps: Int) -> Bool {
  require 0 <= crack < cliff.faults.size

  clearance(cliff.faults[crack], place(cliff, grain_along(cliff.faults, crack, steps)))
    != clearance(cliff.faults[crack], place(cliff, grain_along(cliff.faults, crack, steps + 1)))
}

// A crack has a jog at the place where each fault that cuts it crosses. The one exception is where
// a second such fault crosses within the same step, since their two slips could cancel out.
pub proof fn a_refused_crack_has_a_jog(cliff: Cliff, crack: Int, other: Int) {
  require 0 <= crack < cliff.faults.size and 0 <= other < cliff.faults.size
  require cliff.is_cut_by(crack, other)

  spec steps = crossing(cliff.faults, crack, other)
  claim crosses_at(cliff.faults, crack, other, steps)
  claim has_jog_at(cliff, crack, steps) or any second in 0..cliff.faults.size {
    second != other
      and cliff.is_cut_by(crack, second)
      and crosses_at(cliff.faults, crack, second, steps)
  }

  far_ends_are_parted(cliff.faults, crack, other)
  a = grain_along(cliff.faults, crack, steps)
  b = grain_along(cliff.faults, crack, steps + 1)
  if every i in 0..cliff.faults.size {
    i == other
      or not cliff.is_cut_by(crack, i)
      or block_of(cliff.faults, i, a) == block_of(cliff.faults, i, b)
  } {
    one_fault_makes_a_jog(cliff, crack, other, cliff.faults.size, a, b)
  }
}

// A crack that isn't refused has no jog anywhere.
pub proof fn an_unbroken_crack_has_no_jog(cliff: Cliff, crack: Int, steps: Int) {
  require 0 <= crack < cliff.faults.size and cliff.is_unbroken(crack)
  claim not has_jog_at(cliff, crack, steps)

  // Both grains are still on the line.
  clearance_is_kept(cliff, crack, cliff.faults.size, grain_along(cliff.faults, crack, steps))
  clearance_is_kept(cliff, crack, cliff.faults.size, grain_along(cliff.faults, crack, steps + 1))
}

// The rest finds that place, and has the inductions.

spec fn crossing(faults: [Fault], crack: Int, other: Int) -> Int {
  require 0 <= crack < faults.size and 0 <= other < faults.size

  far = far_end(faults, crack, other)
  last_crossing(faults, crack, other, -far, 2 * far)
}

spec fn last_crossing(faults: [Fault], crack: Int, other: Int, from: Int, length: Int) -> Int {
  require 0 <= crack < faults.size and 0 <= other < faults.size and length >= 0
  claim if side_along(faults, crack, other, from)
      != side_along(faults, crack, other, from + length) {
    crosses_at(faults, crack, other, result)
  }

  if length == 0 { return from }
  if crosses_at(faults, crack, other, from + length - 1) { return from + length - 1 }
  last_crossing(faults, crack, other, from, length - 1)
}

// No earthquake changes a grain's clearance from any line by more than six steps of 169.
const widest_jolt = 1014

// This far along the crack, all the earthquakes together can't have carried a grain across `other`.
spec fn far_end(faults: [Fault], crack: Int, other: Int) -> Int {
  require 0 <= crack < faults.size and 0 <= other < faults.size

  gap = clearance(faults[other], spot_along(faults[crack], 0))
  max(gap, -gap) + 2 * faults.size * widest_jolt + 1
}

// How much one step along `moving` changes a spot's clearance from a line that leans as `line`
// does.
spec fn slant(line: Lean, moving: Lean) -> Int {
  claim (result == 0) == (line == moving)
  claim -169 <= result <= 169

  moving.run * line.drop - moving.drop * line.run
}

proof fn far_ends_are_parted(faults: [Fault], crack: Int, other: Int) {
  require 0 <= crack < faults.size and 0 <= other < faults.size
  require faults[crack].lean != faults[other].lean

  spec far = far_end(faults, crack, other)
  claim side_along(faults, crack, other, -far) != side_along(faults, crack, other, far)

  // Each end was near its home on the day of the crack, and on the day of the other fault too.
  quakes_move_little(faults, crack, faults[other], grain_along(faults, crack, far))
  quakes_move_little(faults, other, faults[other], grain_along(faults, crack, far))
  quakes_move_little(faults, crack, faults[other], grain_along(faults, crack, -far))
  quakes_move_little(faults, other, faults[other], grain_along(faults, crack, -far))
  ends_are_far_apart(faults[crack], faults[other], far)
}

proof fn ends_are_far_apart(crack: Fault, other: Fault, far: Int) {
  require crack.lean != other.lean and far >= 0

  spec middle = clearance(other, spot_along(crack, 0))
  spec ahead = clearance(other, spot_along(crack, far)) - middle
  claim clearance(other, spot_along(crack, -far)) - middle == -ahead
  claim ahead >= far or ahead <= -far
}

proof fn quakes_move_little(faults: [Fault], count: Int, line: Fault, grain: Spot) {
  require 0 <= count <= faults.size

  spec moved = clearance(line, after_quakes(faults, count, grain)) - clearance(line, grain)
  claim -count * widest_jolt <= moved <= count * widest_jolt

  if count > 0 { quakes_move_little(faults, count - 1, line, grain) }
}

// How far a grain has gone across the crack's line since the day that it formed, if the cliff had
// only its first `count` faults.
spec fn strayed(cliff: Cliff, crack: Int, count: Int, grain: Spot) -> Int {
  opaque

  require 0 <= crack < cliff.faults.size and 0 <= count <= cliff.faults.size

  clearance(cliff.faults[crack], place_after(cliff, count, grain))
    - clearance(cliff.faults[crack], after_quakes(cliff.faults, min(count, crack), grain))
}

proof fn one_fault_makes_a_jog(cliff: Cliff, crack: Int, other: Int, count: Int, a: Spot, b: Spot) {
  require 0 <= crack < cliff.faults.size and 0 <= count <= cliff.faults.size
  require 0 <= other < cliff.faults.size and cliff.is_cut_by(crack, other)
  require block_of(cliff.faults, other, a) != block_of(cliff.faults, other, b)
  require every i in 0..cliff.faults.size {
    i == other
      or not cliff.is_cut_by(crack, i)
      or block_of(cliff.faults, i, a) == block_of(cliff.faults, i, b)
  }

  claim (strayed(cliff, crack, count, a) != strayed(cliff, crack, count, b)) == (other < count)

  if count > 0 {
    one_fault_makes_a_jog(cliff, crack, other, count - 1, a, b)
    each_fault_adds_its_offset(cliff, crack, count - 1, a)
    each_fault_adds_its_offset(cliff, crack, count - 1, b)
  }
}

// How far the fault `other` has carried the block on its right across the crack's line.
spec fn offset(cliff: Cliff, crack: Int, other: Int) -> Int {
  opaque

  require 0 <= crack < cliff.faults.size and 0 <= other < cliff.faults.size
  claim (result != 0) == cliff.is_cut_by(crack, other)

  steps = cliff.slips[other] - if other < crack { cliff.faults[other].throw } else { 0 }
  steps * slant(cliff.faults[crack].lean, cliff.faults[other].lean)
}

proof fn each_fault_adds_its_offset(cliff: Cliff, crack: Int, other: Int, grain: Spot) {
  require 0 <= crack < cliff.faults.size and 0 <= other < cliff.faults.size

  spec added = strayed(cliff, crack, other + 1, grain) - strayed(cliff, crack, other, grain)
  claim added == block_of(cliff.faults, other, grain).sign() * offset(cliff, crack, other)
}

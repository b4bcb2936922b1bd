// What the rules mean for the rock itself. Each law is proved for every cliff and every grain in
// it, and none of this file is built into the page.
import ./cliff { Cliff, is_slide_along }
import ./fault { Fault }
import ./grains {
  Spot, after_quakes, block_of, carry, clearance, place, place_after, shear, side_of,
}

// The cliff that's left by an attempt to slide, and whether it slid.
spec fn try_slide(before: Cliff, crack: Int, steps: Int) -> (Cliff, Bool) {
  require 0 <= crack < before.faults.size

  var after = before
  has_slid = after.slide(crack, steps)
  (after, has_slid)
}

// Attempt and Play claim that the rock only ever moves by `is_slide_along`. That's just what a
// slide does, so the laws below hold for every move in the game, including Undo.
pub proof fn every_move_is_a_slide(before: Cliff, after: Cliff, crack: Int) {
  require is_slide_along(crack, before, after)
  claim try_slide(before, crack, after.slips[crack] - before.slips[crack]) == (after, true)
}

// A new cliff has every grain where the earthquakes left it.
pub proof fn a_new_cliff_is_as_the_quakes_left_it(faults: [Fault], grain: Spot) {
  claim place(Cliff(faults), grain) == after_quakes(faults, faults.size, grain)

  nothing_is_undone(Cliff(faults), faults.size, grain)
}

// A crack that the rules call unbroken is one straight line, with all of one block on its left and
// all of the other on its right.
pub proof fn an_unbroken_crack_is_straight(cliff: Cliff, crack: Int, grain: Spot) {
  require 0 <= crack < cliff.faults.size and cliff.is_unbroken(crack)
  claim side_of(cliff.faults[crack], place(cliff, grain)) == block_of(cliff.faults, crack, grain)

  clearance_is_kept(cliff, crack, cliff.faults.size, grain)
}

// A slide cuts the cliff along that line and moves each block rigidly, by whole steps.
pub proof fn a_slide_moves_two_rigid_blocks(before: Cliff, crack: Int, steps: Int, grain: Spot) {
  require 0 <= crack < before.faults.size

  after = try_slide(before, crack, steps).0
  has_slid = try_slide(before, crack, steps).1
  claim if has_slid {
    place(after, grain) == shear(before.faults[crack], place(before, grain), steps)
  }

  if has_slid {
    an_unbroken_crack_is_straight(before, crack, grain)
    one_slip_moves_one_way(before, after, crack, before.faults.size, grain)
  }
}

// A slide never pushes two grains into the same place.
pub proof fn a_slide_crushes_nothing(before: Cliff, crack: Int, steps: Int, a: Spot, b: Spot) {
  require 0 <= crack < before.faults.size and place(before, a) != place(before, b)

  after = try_slide(before, crack, steps).0
  claim place(after, a) != place(after, b)

  a_slide_moves_two_rigid_blocks(before, crack, steps, a)
  a_slide_moves_two_rigid_blocks(before, crack, steps, b)
}

// Every slide can be slid back, and that restores the cliff exactly.
pub proof fn sliding_back_restores_the_rock(before: Cliff, crack: Int, steps: Int) {
  require 0 <= crack < before.faults.size
  require try_slide(before, crack, steps).1
  claim try_slide(try_slide(before, crack, steps).0, crack, -steps) == (before, true)
}

// In a whole cliff every grain is back at home, so no layer and no footprint is out of line.
pub proof fn a_whole_cliff_has_every_grain_home(cliff: Cliff, grain: Spot) {
  require cliff.is_whole()
  claim place(cliff, grain) == grain

  nothing_has_moved(cliff, cliff.faults.size, grain)
}

// The rest are the inductions that those laws rest on. Each goes through the faults, oldest first.

pub proof fn clearance_is_kept(cliff: Cliff, crack: Int, count: Int, grain: Spot) {
  require 0 <= crack < cliff.faults.size and 0 <= count <= cliff.faults.size
  require cliff.is_unbroken(crack)
  claim clearance(cliff.faults[crack], place_after(cliff, count, grain))
    == clearance(cliff.faults[crack], after_quakes(cliff.faults, min(count, crack), grain))

  if count > 0 { clearance_is_kept(cliff, crack, count - 1, grain) }
}

proof fn one_slip_moves_one_way(before: Cliff, after: Cliff, crack: Int, count: Int, grain: Spot) {
  require 0 <= crack < before.faults.size and 0 <= count <= before.faults.size
  require after.faults == before.faults
  require every i in 0..before.faults.size { i == crack or after.slips[i] == before.slips[i] }

  spec steps = if crack < count { after.slips[crack] - before.slips[crack] } else { 0 }
  spec side = block_of(before.faults, crack, grain)
  claim place_after(after, count, grain)
    == carry(before.faults[crack], place_after(before, count, grain), side, steps)

  if count > 0 {
    one_slip_moves_one_way(before, after, crack, count - 1, grain)
  }
}

proof fn nothing_has_moved(cliff: Cliff, count: Int, grain: Spot) {
  require cliff.is_whole() and 0 <= count <= cliff.faults.size
  claim place_after(cliff, count, grain) == grain

  if count > 0 { nothing_has_moved(cliff, count - 1, grain) }
}

proof fn nothing_is_undone(cliff: Cliff, count: Int, grain: Spot) {
  require 0 <= count <= cliff.faults.size
  require every i in 0..cliff.faults.size { cliff.slips[i] == cliff.faults[i].throw }
  claim place_after(cliff, count, grain) == after_quakes(cliff.faults, count, grain)

  if count > 0 { nothing_is_undone(cliff, count - 1, grain) }
}

// The rules of the puzzle: which cracks can slide, what a slide does, and when the cliff is whole.
//
// They only keep count of each fault's slip. grains.stet says what that means for the rock, and
// laws.stet proves that the two agree.
import ./fault { Fault, Slip }

// The faults are in the order that they broke, oldest first, and each has its slip.
pub type Cliff { pub readonly faults: List<Fault>, pub readonly slips: List<Slip> }
  claim @slips.size == @faults.size
  // The latest break goes first. An older fault can only have moved once every younger one that
  // crosses it has been undone.
  claim every young in 0..@faults.size {
    every older in 0..young {
      @faults[older].lean == @faults[young].lean
        or @slips[young] == 0
        or @slips[older] == @faults[older].throw
    }
  }

// The cliff as the earthquakes left it.
pub fn Cliff.new(faults: [Fault]) -> Cliff {
  claim result.faults == faults
  claim every i in 0..faults.size { result.slips[i] == faults[i].throw }

  Cliff { faults: faults, slips: faults.map(fault => fault.throw) }
}

// Whether the fault `other` has put a jog in `crack`. A crack was straight on the day that it
// formed, when the older faults had slipped and the younger ones hadn't.
pub fn Cliff.is_cut_by(self, crack: Int, other: Int) -> Bool {
  require 0 <= crack < @faults.size and 0 <= other < @faults.size

  slip_that_day = if other < crack { @faults[other].throw } else { 0 }
  @faults[other].lean != @faults[crack].lean and @slips[other] != slip_that_day
}

pub fn Cliff.is_unbroken(self, crack: Int) -> Bool {
  require 0 <= crack < @faults.size
  claim result == every other in 0..@faults.size { not @is_cut_by(crack, other) }

  for other in 0..@faults.size {
    if @is_cut_by(crack, other) { return false }
  }

  true
}

// Slides the blocks on each side of a crack past each other. Returns false, and moves nothing, if
// the crack is broken or the blocks would go too far.
pub fn Cliff.slide(edit self, crack: Int, steps: Int) -> Bool {
  require 0 <= crack < @faults.size
  claim result == (old @is_unbroken(crack) and -6 <= old @slips[crack] + steps <= 6)
  claim if not result { identical(self, old self) }
  claim @faults == old @faults
  claim if result { @slips[crack] == old @slips[crack] + steps }
  claim every other in 0..@faults.size { other == crack or @slips[other] == old @slips[other] }

  if not @is_unbroken(crack) { return false }
  @slips[crack] = Slip.of(i128(@slips[crack]) + steps) else return false
  true
}

// Whether `after` is what a slide along `crack` makes of `before`. The rest of the game claims this
// of each thing that moves the rock, and laws.stet proves that it means a call of `slide`.
pub spec fn is_slide_along(crack: Int, before: Cliff, after: Cliff) -> Bool {
  after.faults == before.faults
    and 0 <= crack < before.faults.size
    and before.is_unbroken(crack)
    and every other in 0..before.faults.size {
      other == crack or after.slips[other] == before.slips[other]
    }
}

pub spec fn is_one_slide(before: Cliff, after: Cliff) -> Bool {
  any crack in 0..before.faults.size { is_slide_along(crack, before, after) }
}

pub fn Cliff.is_whole(self) -> Bool { @slips.all(slip => slip == 0) }

// The youngest fault that's still to be undone. It can always slide, so nobody is ever stuck.
pub fn Cliff.latest_break(self) -> Int? {
  claim (result is none) == @is_whole()
  claim if result is some(crack) {
    0 <= crack < @faults.size and @slips[crack] != 0 and @is_unbroken(crack)
  }

  claim if result is some(crack) {
    every younger in crack + 1..@faults.size { @slips[younger] == 0 }
  }

  @slips.find_last_where(slip => slip != 0)
}

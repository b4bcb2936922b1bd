// One try at a cliff, and the stars that it earns.
import json { Json }
import ./cliff { Cliff, is_one_slide, is_slide_along }
import ./fault { Fault, Slip }

pub type Stars = Int where 0 <= it <= 3

// `history` has the cliff as it was before each slide that hasn't been undone, oldest first.
pub type Attempt {
  pub readonly cliff: Cliff,
  pub readonly slides: Int = 0,
  pub readonly has_stumbled: Bool = false,
  pub readonly history: List<Cliff> = [],
}
  // Each cliff in the history is one slide back from the next, and none of them was whole.
  claim every i in 1..@history.size { is_one_slide(@history[i], @history[i - 1]) }
  claim if @history.last() is some(latest) { is_one_slide(@cliff, latest) }
  claim every earlier in @history { not earlier.is_whole() }
  // It began as the earthquakes left it, and each of those slides moved the rock and was counted.
  claim every earlier in @history { earlier.faults == @cliff.faults }
  claim is_untouched(@history.first() else @cliff)
  claim every i in 1..@history.size { @history[i].slips != @history[i - 1].slips }
  claim if @history.last() is some(latest) { @cliff.slips != latest.slips }
  claim @slides >= @history.size
  claim every method { may_follow(old self, self) }

spec fn is_untouched(cliff: Cliff) -> Bool {
  every i in 0..cliff.faults.size { cliff.slips[i] == cliff.faults[i].throw }
}

// What holds across any one move, whichever it is. The rock moves by one slide at most, and not at
// all once it's whole. No slide is taken off the count, and no stumble is forgiven.
pub spec fn may_follow(before: Attempt, after: Attempt) -> Bool {
  (after.cliff == before.cliff
      or (is_one_slide(before.cliff, after.cliff) and not before.cliff.is_whole()))
    and before.slides <= after.slides <= before.slides + 1
    and (after.has_stumbled or not before.has_stumbled)
}

pub fn Attempt.new(faults: [Fault]) -> Attempt {
  claim result.cliff == Cliff(faults) and result.history.is_empty()
  claim result.slides == 0 and not result.has_stumbled

  Attempt { cliff: Cliff(faults) }
}

// A cliff can always be mended with one slide for each fault.
pub fn Attempt.par(self) -> Size { @cliff.faults.size }

// Returns false if nothing moved. A cliff that's been mended stays mended.
pub fn Attempt.slide(edit self, crack: Int, steps: Int) -> Bool {
  require 0 <= crack < @cliff.faults.size
  spec may_slide = old @cliff.is_unbroken(crack) and -6 <= old @cliff.slips[crack] + steps <= 6
  claim result == (may_slide and steps != 0 and not old @cliff.is_whole())
  claim if result { @cliff.slips[crack] == old @cliff.slips[crack] + steps }
  claim if result { is_slide_along(crack, old @cliff, @cliff) }
  claim if result {
    @slides == old @slides + 1 and @history == old @history + [old @cliff]
  } else {
    self == old self
  }

  claim @has_stumbled == old @has_stumbled

  before = copy @cliff
  if steps == 0 or @cliff.is_whole() or not @cliff.slide(crack, steps) { return false }
  @history.push(before)
  @slides += 1
  true
}

pub fn Attempt.can_undo(self) -> Bool { not @history.is_empty() and not @cliff.is_whole() }

// The rock goes back, but the slide still counts.
pub fn Attempt.undo(edit self) -> Bool {
  claim result == (old @history.size > 0 and not old @cliff.is_whole())
  claim if result { @history + [@cliff] == old @history } else { self == old self }
  claim @slides == old @slides and @has_stumbled == old @has_stumbled
  claim @cliff.is_whole() == old @cliff.is_whole()

  if not @can_undo() { return false }
  @cliff = @history.pop() else panic("there's a slide to undo")
  true
}

// The player has picked a crack that was broken, or has asked for a hint.
pub fn Attempt.stumble(edit self) {
  claim self == Attempt { ..old self, has_stumbled: true }

  @has_stumbled = true
}

pub fn Attempt.is_within_par(self) -> Bool { @slides <= @par() }

// One star is for mending the cliff, one for wasting no slide, and one for never stumbling.
pub fn Attempt.stars(self) -> Stars {
  claim (result > 0) == @cliff.is_whole()
  claim (result == 1) == (@cliff.is_whole() and @slides > @cliff.faults.size and @has_stumbled)
  claim (result == 3) == (@cliff.is_whole() and @slides <= @cliff.faults.size and not @has_stumbled)

  if not @cliff.is_whole() { return 0 }
  1 + (if @is_within_par() { 1 } else { 0 }) + (if @has_stumbled { 0 } else { 1 })
}

// Whether the player would lose anything, or win anything back, by starting again.
pub fn Attempt.is_under_way(self) -> Bool {
  not @cliff.is_whole() and (@slides > 0 or @has_stumbled)
}

// An attempt as it's kept between visits. `positions` has the slips of each cliff in its history,
// and then the present ones. Anyone can edit what's kept, so a snapshot promises nothing.
pub data Snapshot { positions: List<List<Slip>>, slides: Int, has_stumbled: Bool }
pub Snapshot is Json

pub fn Attempt.snapshot(self) -> Snapshot {
  positions = @history.map(cliff => cliff.slips) + [@cliff.slips]
  Snapshot { positions, slides: @slides, has_stumbled: @has_stumbled }
}

// Nobody could have made this many slides, and a count far beyond it would overflow in play.
const impossible_slides = 1 << 62

spec fn is_snapshot_of(left: Attempt, faults: [Fault], snapshot: Snapshot) -> Bool {
  left.cliff.faults == faults
    and left.snapshot() == snapshot
    and left.is_under_way()
    and left.slides < impossible_slides
}

// Makes a snapshot's slides again, and gives none unless they lead to an attempt that's under way.
pub fn Attempt.resume(faults: [Fault], snapshot: Snapshot) -> Attempt? {
  claim if result is some(attempt) {
    attempt.cliff.faults == faults and attempt.is_under_way() and attempt.snapshot() == snapshot
  }

  claim every left: Attempt {
    if is_snapshot_of(left, faults, snapshot) { result == left }
  }

  var attempt = Attempt(faults)
  if snapshot.positions.first() != attempt.cliff.slips { return none }
  for i in 1..snapshot.positions.size {
    invariant every left: Attempt {
      if is_snapshot_of(left, faults, snapshot) {
        attempt.history == left.history[..i - 1]
          and attempt.cliff == (left.history.get(i - 1) else left.cliff)
      }
    }

    if not attempt.slide_to(snapshot.positions[i]) { return none }
  }

  // Slides that were undone have left the history, but they still count.
  if not (attempt.slides <= snapshot.slides < impossible_slides) { return none }
  resumed = Attempt { ..attempt, slides: snapshot.slides, has_stumbled: snapshot.has_stumbled }
  if resumed.is_under_way() { resumed } else { none }
}

// Returns whether one slide has brought the rock to these slips.
fn Attempt.slide_to(edit self, slips: [Slip]) -> Bool {
  claim every next: Cliff {
    if next.slips == slips
        and slips != old @cliff.slips
        and is_one_slide(next, old @cliff)
        and not old @cliff.is_whole() {
      result and @cliff == next
    }
  }

  if slips.size != @cliff.slips.size { return false }
  for crack, slip in slips {
    if slip != @cliff.slips[crack] {
      return @slide(crack, slip - @cliff.slips[crack]) and @cliff.slips == slips
    }
  }

  false
}

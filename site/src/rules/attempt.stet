// One try at a cliff, and the stars that it earns.
import extra/undo
import ./cliff { Cliff }
import ./fault { Fault }

pub type Stars = Int where 0 <= it <= 3

pub type Attempt {
  pub readonly cliff: Cliff,
  pub readonly slides: Int = 0,
  pub readonly has_stumbled: Bool = false,
  history: undo.History<Cliff> = undo.History<Cliff>.new(),
}

pub fn Attempt.new(faults: [Fault]) -> Attempt { Attempt { cliff: Cliff(faults) } }

// A cliff can always be mended with one slide for each fault.
pub fn Attempt.par(self) -> Size { @cliff.faults.size }

// Returns false if nothing moved. A cliff that's been mended stays mended.
pub fn Attempt.slide(edit self, crack: Int, steps: Int) -> Bool {
  require 0 <= crack < @cliff.faults.size
  spec may_slide = old @cliff.is_unbroken(crack) and -6 <= old @cliff.slips[crack] + steps <= 6
  claim result == (may_slide and steps != 0 and not old @cliff.is_whole())
  claim if result { @cliff.slips[crack] == old @cliff.slips[crack] + steps }
  claim if result {
    @slides == old @slides + 1
  } else {
    @cliff == old @cliff and @slides == old @slides
  }

  before = copy @cliff
  if steps == 0 or @cliff.is_whole() or not @cliff.slide(crack, steps) { return false }
  @history.record(before)
  @slides += 1
  true
}

pub fn Attempt.can_undo(self) -> Bool { @history.can_undo() and not @cliff.is_whole() }

// The rock goes back, but the slide still counts.
pub fn Attempt.undo(edit self) -> Bool { @can_undo() and @history.undo(edit @cliff) }

// The player has picked a crack that was broken, or has asked for a hint.
pub fn Attempt.stumble(edit self) { @has_stumbled = true }

pub fn Attempt.is_within_par(self) -> Bool { @slides <= @par() }

// One star is for mending the cliff, one for wasting no slide, and one for never stumbling.
pub fn Attempt.stars(self) -> Stars {
  claim (result > 0) == @cliff.is_whole()
  claim (result == 3) == (@cliff.is_whole() and @slides <= @cliff.faults.size and not @has_stumbled)

  if not @cliff.is_whole() { return 0 }
  1 + (if @is_within_par() { 1 } else { 0 }) + (if @has_stumbled { 0 } else { 1 })
}

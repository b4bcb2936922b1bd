// What each thing that the player does comes to: picking a crack, pulling a block and letting go.
import ../rules/attempt { Attempt }
import ../rules/fault { Fault, Side }
import ../world/shards { distance_from }
import ../world/vector { Vector }
import ./grip { Grip, Hand }

// The last thing that happened, for the page to remark on. Each number is a crack.
pub type News =
  | arrived
  | picked(Int)
  | hinted(Int)
  | refused(Int)
  | mended(Int)
  | misaligned(Int)
  | undone
  | missed

pub type Play {
  pub readonly attempt: Attempt,
  pub readonly picked: Int? = none,
  pub readonly grip: Grip? = none,
  pub readonly news: News = :arrived,
}

pub fn Play.new(faults: [Fault]) -> Play { Play { attempt: Attempt(faults) } }

pub fn Play.is_solved(self) -> Bool { @attempt.cliff.is_whole() }
pub fn Play.is_mended(self, crack: Int) -> Bool { @attempt.cliff.slips[crack] == 0 }
pub fn Play.hand(self) -> Hand? { (try @grip).hand }

// The picked crack, if its blocks can slide.
pub fn Play.loose_crack(self) -> Int? {
  crack = try @picked
  if @attempt.cliff.is_unbroken(crack) { crack } else { none }
}

// The slips to draw, which include a block that's being held.
pub fn Play.shown_slips(self) -> List<F64> {
  var slips = @attempt.cliff.slips.map(slip => F64(slip))
  if @grip is some(grip) { slips[grip.crack] = grip.shown_slip() }

  slips
}

// A block that's held is let go first, since the player is choosing by what they see.
pub fn Play.pick(edit self, crack: Int) {
  if @grip?.crack == crack { return }
  @let_go()
  if @is_solved() { return }
  @picked = crack
  if @attempt.cliff.is_unbroken(crack) {
    @news = :picked(crack)
  } else {
    @news = :refused(crack)
    if not @is_mended(crack) { @attempt.stumble() }
  }
}

pub fn Play.hint(edit self) {
  @let_go()
  crack = @attempt.cliff.latest_break() else return
  @attempt.stumble()
  @picked = crack
  @news = :hinted(crack)
}

// A pointer goes down at a point, which may be on the crack `under`.
pub fn Play.press(edit self, pointer: Int, point: Vector, under: Int?) {
  if @hand() is not none { return }
  @let_go()
  if @is_solved() { return }
  if under is some(crack) and @would_switch_to(crack) { @pick(crack) }

  // With only one crack there's nothing to choose, so a newcomer can drag the rock from anywhere.
  if @attempt.cliff.faults.size == 1 { @pick(0) }
  if @loose_crack() is some(crack) {
    side: Side = if distance_from(@attempt.cliff.faults[crack], point) >= 0.0 {
      :right
    } else {
      :left
    }

    @take_hold(crack, Hand { pointer, start: point, side })
  } else if under is none {
    @picked = none
    @news = :missed
  }
}

// A loose block can be dragged from anywhere on it, even from one of the older cracks that it
// carries.
fn Play.would_switch_to(self, crack: Int) -> Bool {
  @loose_crack() is none or (@attempt.cliff.is_unbroken(crack) and not @is_mended(crack))
}

fn Play.take_hold(edit self, crack: Int, hand: Hand?) {
  from = @attempt.cliff.slips[crack]
  @grip = Grip { crack, lean: @attempt.cliff.faults[crack].lean, from, slip: F64(from), hand }
}

pub fn Play.drag(edit self, pointer: Int, point: Vector) {
  if @hand()?.pointer != pointer { return }
  if edit @grip is some(grip) { grip.pull_to(point) }
}

// A pointer comes up. If it was only a tap, it picks the crack that it was on.
pub fn Play.release(edit self, pointer: Int, under: Int?) {
  hand = @hand() else return
  if hand.pointer != pointer { return }
  @let_go()
  if not hand.has_moved and under is some(crack) { @pick(crack) }
}

// Moves the block on the right of the picked crack down by some steps, and keeps hold of it.
pub fn Play.nudge(edit self, steps: Int) {
  if @picked is none { @news = :missed }
  crack = @loose_crack() else return
  if @hand() is not none { return }
  if @grip is none { @take_hold(crack, none) }
  if edit @grip is some(grip) { grip.nudge(steps) }
}

pub fn Play.let_go(edit self) {
  grip = @grip.take() else return
  if not @attempt.slide(grip.crack, grip.steps()) { return }
  if @is_mended(grip.crack) {
    @picked = none
    @news = :mended(grip.crack)
  } else {
    @news = :misaligned(grip.crack)
  }
}

// The block that's held goes back to where it was, and no slide is counted.
pub fn Play.put_back(edit self) { @grip = none }

// Whether a block is being held away from where it was.
pub fn Play.is_pulled(self) -> Bool { (@grip?.steps() else 0) != 0 }

pub fn Play.can_undo(self) -> Bool { @is_pulled() or @attempt.can_undo() }

pub fn Play.undo(edit self) {
  was_pulled = @is_pulled()
  @put_back()
  if not was_pulled and @attempt.undo() {
    @picked = none
    @news = :undone
  }
}

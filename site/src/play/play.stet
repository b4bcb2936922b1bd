// What each thing that the player does comes to: picking a crack, pulling a block and letting go.
import ../rules/attempt { Attempt, Snapshot, may_follow }
import ../rules/cliff { Cliff, is_slide_along }
import ../rules/fault { Fault, Side }
import ../world/shards { distance_from }
import ./grip { Contact, Grip, Hand }

// The last thing that happened, for the page to remark on. Each number is a crack.
pub type News =
  | arrived
  | resumed
  | picked(Int)
  | hinted(Int)
  | refused(Int)
  | mended(Int)
  | misaligned(Int)
  | undone
  | missed

pub type Play {
  pub readonly attempt: Attempt,
  pub readonly picked: Int? = none,
  pub readonly grip: Grip? = none,
  pub readonly news: News = :arrived,
}
  claim if @picked is some(crack) {
    0 <= crack < @attempt.cliff.faults.size and not @attempt.cliff.is_whole()
  }
  // A block is only ever held at the picked crack, while that's unbroken, and from where it lies.
  claim if @grip is some(grip) {
    @picked == grip.crack
      and @attempt.cliff.is_unbroken(grip.crack)
      and grip.from == @attempt.cliff.slips[grip.crack]
      and grip.lean == @attempt.cliff.faults[grip.crack].lean
  }
  claim every method { may_follow(old @attempt, @attempt) }
  // A slide is only counted when the player lets go of a block, or goes on to another.
  claim every method except [let_go, pick, press, release] {
    @attempt.slides == old @attempt.slides
  }
  // Only a hint, or one of the three ways to pick a crack, can be a stumble.
  claim every method except [hint, pick, press, release] {
    @attempt.has_stumbled == old @attempt.has_stumbled
  }

// The pick that costs the third star is of a crack that's broken, and still unmended.
spec fn is_wrong_pick(cliff: Cliff, choice: Int?) -> Bool {
  crack = choice else return false
  0 <= crack < cliff.faults.size and not cliff.is_unbroken(crack) and cliff.slips[crack] != 0
}

spec fn after_letting_go(before: Play) -> Play {
  var after = before
  after.let_go()
  after
}

// Whether a move let go of any block that was held, and made no other slide.
spec fn only_lets_go(before: Play, after: Play) -> Bool {
  (settled, now) = (after_letting_go(before).attempt, after.attempt)
  now.cliff == settled.cliff and now.slides == settled.slides and now.history == settled.history
}

pub fn Play.new(faults: [Fault]) -> Play {
  claim result.attempt == Attempt(faults) and result.picked is none

  Play { attempt: Attempt(faults) }
}

// Only the attempt comes back, with no crack picked and so no block held.
pub fn Play.resume(faults: [Fault], snapshot: Snapshot) -> Play? {
  claim result?.attempt == Attempt.resume(faults, snapshot)
  claim if result is some(play) { play.picked is none and play.grip is none }

  Play { attempt: try Attempt.resume(faults, snapshot), news: :resumed }
}

pub fn Play.is_solved(self) -> Bool {
  claim result == every slip in @attempt.cliff.slips { slip == 0 }

  @attempt.cliff.is_whole()
}

pub fn Play.is_mended(self, crack: Int) -> Bool { @attempt.cliff.slips[crack] == 0 }
pub fn Play.hand(self) -> Hand? { (try @grip).hand }

// The picked crack, if its blocks can slide.
pub fn Play.loose_crack(self) -> Int? {
  crack = try @picked
  if @attempt.cliff.is_unbroken(crack) { crack } else { none }
}

// The slips to draw, which include a block that's being held.
pub fn Play.shown_slips(self) -> List<F64> {
  var slips = @attempt.cliff.slips.map(slip => F64(slip))
  if @grip is some(grip) { slips[grip.crack] = grip.shown_slip() }

  slips
}

// A block that's held is let go first, since the player is choosing by what they see.
pub fn Play.pick(edit self, crack: Int) {
  require 0 <= crack < @attempt.cliff.faults.size
  claim if old @grip?.crack == crack {
    identical(self, old self)
  } else {
    only_lets_go(old self, self)
  }

  claim @is_solved() or @picked == crack
  claim @attempt.has_stumbled == (old @attempt.has_stumbled or is_wrong_pick(@attempt.cliff, crack))

  if @grip?.crack == crack { return }
  @let_go()
  if @is_solved() { return }
  @picked = crack
  if @attempt.cliff.is_unbroken(crack) {
    @news = :picked(crack)
  } else {
    @news = :refused(crack)
    if not @is_mended(crack) { @attempt.stumble() }
  }
}

pub fn Play.hint(edit self) {
  // Any block that's held goes back, even from home, so the third star is all that a hint can cost.
  claim @grip is none and @attempt.slides == old @attempt.slides
  claim @attempt.cliff == old @attempt.cliff and @attempt.history == old @attempt.history
  claim @attempt.has_stumbled == (old @attempt.has_stumbled or not @is_solved())
  claim @picked == @attempt.cliff.latest_break()

  @put_back()
  crack = @attempt.cliff.latest_break() else return
  @attempt.stumble()
  @picked = crack
  @news = :hinted(crack)
}

// A pointer goes down at a point, which may be on the crack `under`.
pub fn Play.press(edit self, pointer: Int, contact: Contact, under: Int?) {
  spec is_free = old @hand() is none
  claim if is_free { only_lets_go(old self, self) } else { identical(self, old self) }

  // While a crack is loose, a press may be the start of a drag, so it's never a stumble.
  spec is_choosing = is_free and after_letting_go(old self).loose_crack() is none
  claim @attempt.has_stumbled
    == (old @attempt.has_stumbled or (is_choosing and is_wrong_pick(@attempt.cliff, under)))
  claim if is_free and @loose_crack() is not none {
    @hand() is some(hand) and hand.pointer == pointer and hand.under == under
  }

  if @hand() is not none { return }
  @let_go()
  if @is_solved() { return }
  if under is some(crack) and @would_switch_to(crack) { @pick(crack) }

  // With only one crack there's nothing to choose, so a newcomer can drag the rock from anywhere.
  if @attempt.cliff.faults.size == 1 { @pick(0) }
  if @loose_crack() is some(crack) {
    side: Side = if distance_from(@attempt.cliff.faults[crack], contact.at) >= 0.0 {
      :right
    } else {
      :left
    }

    @take_hold(crack, Hand { pointer, start: contact, side, under })
  } else if under is none {
    @picked = none
    @news = :missed
  }
}

// A loose block can be dragged from anywhere on it, even from one of the older cracks that it
// carries.
fn Play.would_switch_to(self, crack: Int) -> Bool {
  @loose_crack() is none or (@attempt.cliff.is_unbroken(crack) and not @is_mended(crack))
}

fn Play.take_hold(edit self, crack: Int, hand: Hand?) {
  proved require @loose_crack() == crack
  claim not @is_pulled()

  from = @attempt.cliff.slips[crack]
  @grip = Grip { crack, lean: @attempt.cliff.faults[crack].lean, from, slip: F64(from), hand }
}

pub fn Play.drag(edit self, pointer: Int, contact: Contact) {
  claim @attempt == old @attempt and @hand()?.under == old @hand()?.under
  claim if old @hand()?.pointer != pointer { identical(self, old self) }
  claim if old @hand() is some(hand)
      and not hand.is_pulling
      and contact.pixel.distance_to(hand.start.pixel) <= 8.0 {
    identical(self, old self)
  }

  if @hand()?.pointer != pointer { return }
  if edit @grip is some(grip) { grip.pull_to(contact) }
}

// A pointer comes up. If it was only a tap, it picks the crack that it went down on.
pub fn Play.release(edit self, pointer: Int) {
  spec is_holding = old @hand()?.pointer == pointer
  claim if is_holding { only_lets_go(old self, self) } else { identical(self, old self) }
  spec is_tap = is_holding and old @hand()?.has_moved == false and not old @is_pulled()
  claim @attempt.has_stumbled
    == (old @attempt.has_stumbled or (is_tap and is_wrong_pick(@attempt.cliff, old @hand()?.under)))

  hand = @hand() else return
  if hand.pointer != pointer { return }
  was_dragged = hand.has_moved or @is_pulled()
  @let_go()
  if not was_dragged and hand.under is some(crack) { @pick(crack) }
}

// The play once a pointer has gone down at `start`, and once it has come up again at `end`. Only
// the claim below calls it, and it's optional so that the claim can match on a call that returns.
fn stroke(before: Play, start: Contact, under: Int?, end: Contact) -> (Play, Play)? {
  var play = before
  play.press(1, start, under)
  pressed = copy play
  play.drag(1, end)
  play.release(1)
  (pressed, play)
}

// Wherever a pointer comes up, it only costs the third star if it went down on a wrong crack, and
// didn't go on to slide a block.
pub proof fn only_the_crack_pressed_costs_a_star(
  before: Play,
  start: Contact,
  under: Int?,
  end: Contact,
) {
  require before.hand() is none and not before.attempt.has_stumbled
  claim if stroke(before, start, under, end) is some((pressed, after))
      and after.attempt.has_stumbled {
    is_wrong_pick(pressed.attempt.cliff, under) and after.attempt.cliff == pressed.attempt.cliff
  }
}

// A press that never gets more than 8 pixels from where it went down adds no slide of its own,
// whatever that is in the section's units. This function is only here for its claim.
pub fn a_tap_slides_nothing(before: Play, start: Contact, under: Int?, path: [Contact]) -> Play {
  require before.hand() is none
  require every contact in path { contact.pixel.distance_to(start.pixel) <= 8.0 }
  claim only_lets_go(before, result) and result.grip is none

  var play = before
  play.press(1, start, under)
  spec pressed = play
  for contact in path {
    invariant identical(play, pressed)

    play.drag(1, contact)
  }

  play.release(1)
  play
}

// Moves the block on the right of the picked crack down by some steps, and keeps hold of it.
pub fn Play.nudge(edit self, steps: Int) {
  claim @attempt == old @attempt
  claim (@grip is not none) == (old @loose_crack() is not none)

  if @picked is none { @news = :missed }
  crack = @loose_crack() else return
  if @hand() is not none { return }
  if @grip is none { @take_hold(crack, none) }
  if edit @grip is some(grip) { grip.nudge(steps) }
}

pub fn Play.let_go(edit self) {
  claim @grip is none

  // The block is never refused, and lands where it was held.
  claim if old @grip is some(grip) and grip.steps() != 0 {
    is_slide_along(grip.crack, old @attempt.cliff, @attempt.cliff)
      and @attempt.cliff.slips[grip.crack] == grip.from + grip.steps()
      and @attempt.slides == old @attempt.slides + 1
      and @attempt.history == old @attempt.history + [old @attempt.cliff]
  } else {
    @attempt == old @attempt
  }

  grip = @grip.take() else return
  if not @attempt.slide(grip.crack, grip.steps()) { return }
  if @attempt.cliff.slips[grip.crack] == 0 {
    @picked = none
    @news = :mended(grip.crack)
  } else {
    @news = :misaligned(grip.crack)
  }
}

// The block that's held goes back to where it was, and no slide is counted.
pub fn Play.put_back(edit self) {
  claim @grip is none and @attempt == old @attempt

  @grip = none
}

// Whether a block is being held away from where it was.
pub fn Play.is_pulled(self) -> Bool { (@grip?.steps() else 0) != 0 }

pub fn Play.can_undo(self) -> Bool { @is_pulled() or @attempt.can_undo() }

pub fn Play.undo(edit self) {
  claim @grip is none and @attempt.slides == old @attempt.slides
  claim if old @is_pulled() or not old @attempt.can_undo() {
    @attempt == old @attempt
  } else {
    @attempt.history + [@attempt.cliff] == old @attempt.history
  }

  was_pulled = @is_pulled()
  @put_back()
  if not was_pulled and @attempt.undo() {
    @picked = none
    @news = :undone
  }
}

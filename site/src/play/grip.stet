// A hold on one of a crack's two blocks. Nothing has slid, as far as the rules go, until it's let
// go.
import ../rules/fault { Lean, Side, Slip, max_slip }
import ../world/shards { stride }
import ../world/vector { Vector }

// A finger slips as far on a small cliff as on a large one, so a pointer pulls nothing until it has
// gone more than 8 pixels. The hundredth is for the browser's rounding of where it is.
const tap_pixels = 8.01

// Where the cliff is large, a pointer that pulls no whole step can go this many units and still
// tap.
const tap_radius = 13.0

// Where a pointer is, both in the section's units and in the window's CSS pixels.
pub data Contact { at: Vector, pixel: Vector }

pub fn Contact.has_left(self, start: Contact) -> Bool {
  @pixel.distance_to(start.pixel) > tap_pixels
}

// The pointer that's pulling, where it went down, and the block and any crack that it landed on.
// It `is_pulling` once it has been past `tap_pixels`, and `has_moved` once past `tap_radius` too.
pub data Hand {
  pointer: Int,
  start: Contact,
  side: Side,
  under: Int?,
  is_pulling: Bool = false,
  has_moved: Bool = false,
}

// `slip` is where the block has been pulled to, and `reach` is how far from home it can go. A grip
// that's worked by keys or buttons has no hand.
pub data Grip { crack: Int, lean: Lean, from: Slip, slip: F64, hand: Hand?, reach: Slip = max_slip }

// The whole steps that letting go would slide.
pub fn Grip.steps(self) -> Int { @slip.round().to_int_clamped(-max_slip, max_slip) - @from }

// Only the part of the pointer's movement that's along the crack counts.
pub fn Grip.pull_to(edit self, contact: Contact) {
  if edit @hand is some(hand) {
    hand.is_pulling = hand.is_pulling or contact.has_left(hand.start)
    if not hand.is_pulling { return }
    hand.has_moved = hand.has_moved or contact.at.distance_to(hand.start.at) > tap_radius
    half_step = stride(@lean) * F64(hand.side.sign())
    steps = (contact.at - hand.start.at).dot(half_step) / half_step.dot(half_step) / 2.0
    @slip = @within_reach(F64(@from) + steps)
  }
}

pub fn Grip.nudge(edit self, steps: Int) { @slip = @within_reach(@slip + F64(steps)) }

fn Grip.within_reach(self, slip: F64) -> F64 { slip.clamp(F64(-@reach), F64(@reach)) }

// Where to draw the block. It clings to each whole step, and then jumps to the next.
pub fn Grip.shown_slip(self) -> F64 {
  whole = @slip.round()
  whole + ((@slip - whole) * 2.0).powi(5) / 2.0
}

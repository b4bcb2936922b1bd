// A hold on one of a crack's two blocks. Nothing has slid, as far as the rules go, until it's let
// go.
import ../rules/fault { Lean, Side, Slip, max_slip }
import ../world/shards { stride }
import ../world/vector { Vector }

// A pointer that has gone less far than this was tapped, and not dragged.
const tap_radius = 13.0

// The pointer that's pulling, where it went down, and the block and any crack that it landed on.
pub data Hand { pointer: Int, start: Vector, side: Side, under: Int?, has_moved: Bool = false }

// `slip` is where the block has been pulled to. A grip that's worked by keys or buttons has no
// hand.
pub data Grip { crack: Int, lean: Lean, from: Slip, slip: F64, hand: Hand? }

// The whole steps that letting go would slide.
pub fn Grip.steps(self) -> Int { @slip.round().to_int_clamped(-max_slip, max_slip) - @from }

// Only the part of the pointer's movement that's along the crack counts.
pub fn Grip.pull_to(edit self, point: Vector) {
  if edit @hand is some(hand) {
    hand.has_moved = hand.has_moved or point.distance_to(hand.start) > tap_radius
    half_step = stride(@lean) * F64(hand.side.sign())
    steps = (point - hand.start).dot(half_step) / half_step.dot(half_step) / 2.0
    @slip = within_reach(F64(@from) + steps)
  }
}

pub fn Grip.nudge(edit self, steps: Int) { @slip = within_reach(@slip + F64(steps)) }

fn within_reach(slip: F64) -> F64 { slip.clamp(F64(-max_slip), F64(max_slip)) }

// Where to draw the block. It clings to each whole step, and then jumps to the next.
pub fn Grip.shown_slip(self) -> F64 {
  whole = @slip.round()
  whole + ((@slip - whole) * 2.0).powi(5) / 2.0
}

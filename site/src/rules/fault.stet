// A fault is a straight crack, and the distance that the rock once slipped along it.
//
// The rules measure in whole numbers, so nothing is ever rounded. As on a canvas, y points down.

pub data Point { x: Int, y: Int }

// The directions in which a crack can run, named for the way that it goes down the cliff. In one
// step, the two blocks each move by `run` and `drop`, in opposite directions.
pub table Lean  | run: Int | drop: Int {
  shallow_right | 12       | 5
  right         | 9        | 9
  steep_right   | 5        | 12
  upright       | 0        | 13
  steep_left    | -5       | 12
  left          | -9       | 9
  shallow_left  | -12      | 5
}

pub const max_slip = 6

// How many steps the block on the right of a crack has gone down, past the one on its left.
pub type Slip = Int where -max_slip <= it <= max_slip

pub type Side = left | right

pub table Side.sign(self) -> Int {
  :left  => -1
  :right => 1
}

// `throw` is how far the earthquake slipped it.
pub data Fault { through: Point, lean: Lean, throw: Slip }

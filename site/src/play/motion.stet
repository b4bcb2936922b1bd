// How the rock is drawn on its way from one position to the next.
import ../world/shards { stride }
import ../world/vector { Vector }
import ./grip { Grip }

// The rules move a crack's two blocks equally. To hold one still while a pointer drags the other,
// the whole picture is moved by `drift`, which eases away afterward.
pub data Motion { slips: List<F64>, drift: Vector = Vector {} }

pub fn Motion.advance(edit self, targets: [F64], held: Grip?, seconds: F64) {
  for crack, target in targets {
    if held is some(grip) and grip.crack == crack and grip.hand is some(hand) {
      @drift += stride(grip.lean) * (F64(hand.side.sign()) * (target - @slips[crack]))
      @slips[crack] = target
    } else {
      @slips[crack] = ease(@slips[crack], target, seconds * 16.0)
    }
  }

  if held?.hand is none {
    @drift = Vector { x: ease(@drift.x, 0.0, seconds * 5.0), y: ease(@drift.y, 0.0, seconds * 5.0) }
  }
}

// It ends exactly on the target, so that a cliff at rest needn't be painted again.
fn ease(value: F64, target: F64, rate: F64) -> F64 {
  if (target - value).abs() < 0.02 { target } else { target + (value - target) * (-rate).exp() }
}

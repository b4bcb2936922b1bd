// The dust that a crack gives off as it grinds, and the sparks when it's mended.
import browser
import ../world/land { section }
import ../world/mountain { Mountain }
import ../world/noise { noise, noise_between }
import ../world/vector { Vector }
import ./cracks { gold }
import ./drawing { Pen, add_oval, fill }

// `age` runs from 0 to 1.
pub data Puff { crack: Int, seed: Int, age: F64 = 0.0, is_gold: Bool = false }

pub fn Puff.paint(self, pen: Pen, mountain: Mountain, slips: [F64]) {
  spread = 1.0 - (1.0 - @age).powi(3)
  pen.begin_path()
  dots = mountain.face(:right, slips, section.grown_by(300.0))
  for i, dot in dots.filter(dot => dot.crack == @crack) {
    if not @is_gold and noise(@seed, i) < 0.6 { continue }
    flight = Vector {
      x: noise_between(@seed + 1, i, -34.0, 34.0),
      y: noise_between(@seed + 2, i, -30.0, 16.0),
    }

    fall = Vector { y: @age * @age * if @is_gold { -26.0 } else { 34.0 } }
    size = noise_between(@seed + 3, i, 1.5, 4.5) * if @is_gold { 1.0 - @age } else { 0.5 + spread }
    add_oval(pen, dot.at + flight * spread + fall, size, size)
  }

  fill(pen, if @is_gold { gold } else { "rgb(255 240 215 / {0.55 * (1.0 - @age)})" })
}

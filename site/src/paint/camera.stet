// How the cliff is fitted to a canvas.
import ../world/land { section }
import ../world/vector { Area, Vector }

// The canvas's size is in CSS pixels, and `density` is how many of the screen's make one of those.
pub data Camera { width: F64, height: F64, density: F64 = 1.0 }

// The whole section always fits.
pub fn Camera.scale(self) -> F64 { min(@width / section.width(), @height / section.height()) }

// What the canvas shows. Most of any spare height goes to the sky.
pub fn Camera.area(self) -> Area {
  (width, height) = (@width / @scale(), @height / @scale())
  left = section.left - (width - section.width()) / 2.0
  top = section.top - (height - section.height()) * 0.7
  Area { left, top, right: left + width, bottom: top + height }
}

pub fn Camera.to_world(self, pixel: Vector) -> Vector {
  Vector { x: @area().left, y: @area().top } + pixel / @scale()
}

const wide = Camera { width: 1000.0, height: 340.0 }
expect wide.area() == Area { left: -500.0, top: 0.0, right: 1500.0, bottom: 680.0 }
expect wide.to_world(Vector { x: 500.0, y: 170.0 }) == Vector { x: 500.0, y: 340.0 }

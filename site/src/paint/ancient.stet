// Draws the land before there was a mountain: seabed, mudflat, and then a plateau that's worn away.
import browser
import ../world/land { Land, highest_bed, marks_across, mud_top, pace }
import ../world/mountain { Mountain }
import ../world/noise { noise, noise_between }
import ../world/vector { Area, Vector }
import ./fossils { paint_footprint, print_color }
import ./palette { palette_of }
import ./drawing { Pen, add_oval, fill, stroke, trace_below, trace_curve }
import ./plates { Plates }

// The beds have been laid up to `level`, and the prints made up to `trail_end`. The rest each run
// from 0 to 1: how much of the mountain is carved, how green it is, and how high the sea and the
// ferns are.
pub data Ground {
  level: F64,
  trail_end: F64 = -9999.0,
  carving: F64 = 0.0,
  greenery: F64 = 0.0,
  sea: F64 = 0.0,
  ferns: F64 = 0.0,
}

fn Ground.surface(self, land: Land, x: F64) -> F64 {
  plateau = highest_bed + 20.0 + land.fold(x)
  max(@level + land.fold(x), plateau + (land.skyline(x) - plateau) * @carving)
}

pub fn Ground.paint(self, pen: Pen, mountain: Mountain, plates: Plates) {
  (land, area) = (mountain.land, plates.beds.area)
  pen.save()
  trace_below(pen, area, x => @surface(land, x))
  pen.clip()
  plates.beds.stamp(pen)
  for number in marks_across(area, pace) {
    print = land.footprint(number)
    if print.x <= @trail_end {
      paint_footprint(pen, mountain.site.species, print, print_color)
    }
  }

  pen.global_alpha = @greenery
  plates.mountain.stamp(pen)
  pen.restore()
}

// The trees only stand while the ground is still under them.
pub fn Ground.tree_growth(self) -> F64 {
  @greenery * (1.0 - (@level - 60.0) / 60.0).clamp(0.0, 1.0)
}

// This is painted behind the ground.
pub fn Ground.paint_backdrop(self, pen: Pen, mountain: Mountain, area: Area) {
  if @sea > 0.0 { @paint_sea(pen, area) }
  if @ferns > 0.0 {
    for mark in marks_across(area, 105.0) {
      x = (F64(mark) + noise(mountain.land.seed + 30, mark)) * 105.0
      root = Vector { x, y: mud_top + mountain.land.fold(x) + 4.0 }
      height = 14.0 + 130.0 * noise(mountain.land.seed + 31, mark).powi(2)
      paint_fern(pen, root, height * @ferns, palette_of(mountain.site.scenery).tree)
    }
  }
}

fn Ground.paint_sea(self, pen: Pen, area: Area) {
  top = @level + 25.0 - 165.0 * @sea
  trace_curve(pen, area, x => top + 3.5 * (x / 28.0 + top / 14.0).sin())
  stroke(pen, "rgb(235 250 255 / 0.8)", 3.0)
  water = pen.create_linear_gradient(0, top, 0, top + 170.0)
  water.add_color_stop(0, "rgb(90 190 215 / 0.85)")
  water.add_color_stop(1, "rgb(20 80 130 / 0.96)")
  trace_below(pen, area, x => top + 3.5 * (x / 28.0 + top / 14.0).sin())
  pen.fill_style = water
  pen.fill()
}

fn paint_fern(pen: Pen, root: Vector, height: F64, color: Str) {
  crown = root + Vector { x: height * 0.12 * root.x.sin(), y: -height }
  pen.begin_path()
  pen.move_to(root.x, root.y)
  pen.quadratic_curve_to(root.x, crown.y + height / 2.0, crown.x, crown.y)
  stroke(pen, color, 1.0 + height * 0.045)
  reach = height.sqrt() * 4.6
  pen.begin_path()
  for lean in [-1.0, -0.8, -0.5, -0.16, 0.16, 0.5, 0.8, 1.0] {
    tip = crown + Vector { x: lean * 1.1, y: lean * lean * 1.15 - 0.75 } * reach
    arch = crown.toward(tip, 0.5) - Vector { y: reach * 0.42 }
    pen.move_to(crown.x, crown.y)
    pen.quadratic_curve_to(arch.x, arch.y, tip.x, tip.y)
    pen.quadratic_curve_to(arch.x + lean * reach * 0.1, arch.y + reach * 0.34, crown.x, crown.y)
  }

  fill(pen, color)
}

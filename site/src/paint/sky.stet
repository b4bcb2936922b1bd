// What's behind the mountain: the sky, the sun or the moon, and far ranges.
import browser
import ../world/land { marks_across }
import ../world/noise { noise, noise_between, zigzag }
import ../world/vector { Area, Vector }
import ./palette { Palette }
import ./drawing { Pen, add_oval, fill, fill_disc, trace_below }

pub fn paint_sky(pen: Pen, seed: Int, palette: Palette, area: Area) {
  air = pen.create_linear_gradient(0, area.top - 20.0, 0, 230)
  for i, color in palette.sky { air.add_color_stop([0.0, 0.58, 1.0][i], color) }
  pen.fill_style = air
  pen.fill_rect(area.left, area.top, area.width(), area.height())
  if palette.has_stars { paint_stars(pen, area) }
  paint_sun(pen, Vector { x: noise_between(seed, 9, 790.0, 900.0), y: 118.0 }, palette.sun)
  paint_clouds(pen, seed, area)
  for i, color in palette.ranges {
    trace_below(pen, area, x => {
      crags = 34.0 * zigzag(seed + i * 5, x, 130.0) + 9.0 * zigzag(seed + i * 9, x, 30.0)
      192.0 + F64(i) * 48.0 + crags
    })

    fill(pen, color)
  }
}

fn paint_sun(pen: Pen, center: Vector, color: Str) {
  for (radius, opacity) in [(120.0, 0.05), (78.0, 0.08), (50.0, 0.14), (30.0, 1.0)] {
    pen.global_alpha = opacity
    fill_disc(pen, center, radius, color)
  }
}

fn paint_stars(pen: Pen, area: Area) {
  for mark in marks_across(area, 7.0) {
    star = Vector { x: F64(mark) * 7.0, y: noise_between(5, mark, area.top, 220.0) }
    fill_disc(pen, star, noise_between(6, mark, 0.4, 1.3), "rgb(255 255 255 / {noise(7, mark)})")
  }
}

fn paint_clouds(pen: Pen, seed: Int, area: Area) {
  for mark in marks_across(area, 260.0) {
    center = Vector {
      x: (F64(mark) + noise(seed, mark)) * 260.0,
      y: noise_between(seed + 1, mark, area.top + 60.0, 150.0),
    }

    length = noise_between(seed + 2, mark, 60.0, 130.0)
    pen.begin_path()
    add_oval(pen, center, length, 6.0)
    add_oval(pen, center + Vector { x: length * 0.25, y: -7.0 }, length * 0.5, 7.0)
    add_oval(pen, center + Vector { x: -length * 0.5, y: 7.0 }, length * 0.7, 3.5)
    fill(pen, "rgb(255 255 255 / 0.12)")
  }
}

// Paints the layers of rock, each with the grain of its kind.
import browser
import ../world/land { Bed, Land, marks_across }
import ../world/noise { noise, noise_between, zigzag }
import ../world/vector { Area, Vector }
import ./palette { Palette }
import ./drawing { Pen, add_oval, fill, stroke, trace_below, trace_curve }

const shade = "rgb(25 10 20 / 0.2)"
const glint = "rgb(255 248 230 / 0.2)"

// One bed, as far as it's being painted.
data Band { land: read Land, area: Area, seed: Int, top: F64, bottom: F64 }

// The point at `x` that's `depth` of the way down through the bed.
fn Band.at(self, x: F64, depth: F64) -> Vector {
  Vector { x, y: @top + (@bottom - @top) * depth + @land.fold(x) }
}

// Points strewn through the bed, about `spacing` apart, each with a number from 0 to 1 to vary it.
fn Band.strewn(self, spacing: F64) -> List<(Vector, F64)> {
  gap = spacing * spacing / (@bottom - @top)
  marks_across(@area, gap).map(mark => {
    point = @at((F64(mark) + noise(@seed, mark)) * gap, noise_between(@seed + 1, mark, 0.12, 0.92))
    (point, noise(@seed + 2, mark))
  })
}

pub fn paint_beds(pen: Pen, land: Land, palette: Palette, area: Area) {
  for i, bed in land.beds {
    bottom = land.beds.get(i + 1)?.top else max(area.bottom, bed.top + 1.0)
    band = Band { land, area, seed: land.seed + i * 7, top: bed.top, bottom }
    trace_below(pen, area, x => top_edge(band, x))
    fill(pen, palette.color_of(bed))
    paint_ledge(pen, band)
    paint_grain(pen, band, bed)
  }
}

fn top_edge(band: Band, x: F64) -> F64 { band.at(x, 0.0).y + 1.4 * zigzag(band.seed, x, 30.0) }

// Each bed lies in the shadow of the one above it, which gives the cliff some relief.
fn paint_ledge(pen: Pen, band: Band) {
  trace_curve(pen, band.area, x => top_edge(band, x) + 2.5)
  stroke(pen, "rgb(25 10 20 / 0.1)", 6.0)
  trace_curve(pen, band.area, x => top_edge(band, x))
  stroke(pen, shade, 1.4)
  trace_curve(pen, band.area, x => top_edge(band, x) - 1.4)
  stroke(pen, glint, 1.2)
}

fn paint_grain(pen: Pen, band: Band, bed: Bed) {
  match bed.rock {
    :sandstone => paint_specks(pen, band, 7.5, 1.1)
    :mud => paint_specks(pen, band, 17.0, 0.9)
    :gravel => paint_specks(pen, band, 13.0, 4.2)
    :shale => paint_dashes(pen, band, 13.0, Vector { x: 16.0 }, glint)
    :granite => paint_dashes(pen, band, 17.0, Vector { x: 4.0, y: -4.0 }, "rgb(255 235 235 / 0.13)")
    :dunes => paint_dunes(pen, band)
    :limestone => paint_bricks(pen, band)
  }
}

fn paint_specks(pen: Pen, band: Band, spacing: F64, size: F64) {
  specks = band.strewn(spacing)
  for turn, color in [shade, glint] {
    pen.begin_path()
    for i, (point, luck) in specks {
      radius = size * (0.5 + luck * 0.7)
      if i % 2 == turn {
        add_oval(pen, point, radius, radius * 0.7, angle: luck * 20.0)
      }
    }

    fill(pen, color)
  }
}

fn paint_dashes(pen: Pen, band: Band, spacing: F64, dash: Vector, color: Str) {
  pen.begin_path()
  for (point, luck) in band.strewn(spacing) {
    end = point + dash * (0.4 + luck)
    pen.move_to(point.x, point.y)
    pen.line_to(end.x, end.y + band.land.fold(end.x) - band.land.fold(point.x))
  }

  stroke(pen, color, 1.0)
}

fn paint_dunes(pen: Pen, band: Band) {
  pen.begin_path()
  for mark in marks_across(band.area, 13.0) {
    x = (F64(mark) + noise(band.seed, mark) * 0.6) * 13.0
    (crest, bend, toe) = (band.at(x, 0.15), band.at(x + 12.0, 0.8), band.at(x + 40.0, 0.92))
    pen.move_to(crest.x, crest.y)
    pen.quadratic_curve_to(bend.x, bend.y, toe.x, toe.y)
  }

  stroke(pen, shade, 0.9)
}

fn paint_bricks(pen: Pen, band: Band) {
  trace_curve(pen, band.area, x => band.at(x, 0.52).y)
  for mark in marks_across(band.area, 21.0) {
    x = (F64(mark) + noise(band.seed, mark) * 0.6) * 21.0
    (from, to) = (band.at(x, 0.52), band.at(x, if mark % 2 == 0 { 0.05 } else { 0.97 }))
    pen.move_to(from.x, from.y)
    pen.line_to(to.x, to.y)
  }

  stroke(pen, shade, 0.9)
}

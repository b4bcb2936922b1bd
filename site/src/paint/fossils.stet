// The footprints, and the smaller fossils that lie about in the other beds.
import browser
import math { tau }
import ../world/land { Land, marks_across }
import ../world/noise { noise, noise_between }
import ../world/site { Species }
import ../world/vector { Area, Vector }
import ./drawing { Pen, add_oval, draw_at, fill, stroke, trace_line }

pub const print_color = "#4a2a1c"

// A print is a hollow, so its lower rim catches the light.
pub fn paint_footprint(pen: Pen, species: Species, at: Vector, color: Str) {
  for (drop, tone) in [(1.6, "rgb(255 255 255 / 0.75)"), (0.0, color)] {
    draw_at(pen, at + Vector { y: drop }, () => {
      trace_foot(pen, species)
      fill(pen, tone)
    })
  }
}

// Traces a foot at the origin, pointing right.
fn trace_foot(pen: Pen, species: Species) {
  pen.begin_path()
  match species {
    :theropod => {
      add_oval(pen, Vector { x: -9.0 }, 11.0, 8.0)
      add_toes(pen, Vector { x: -11.0 }, [-0.5, 0.0, 0.5], 17.0, 16.0, 4.3)
    }
    :sauropod => {
      add_oval(pen, Vector { x: -3.0 }, 19.0, 12.5)
      add_toes(pen, Vector { x: -4.0 }, [-0.5, 0.0, 0.5], 17.5, 6.5, 4.8)
    }
    :stegosaur => {
      add_oval(pen, Vector { x: -6.0 }, 14.0, 10.0)
      add_toes(pen, Vector { x: -7.0 }, [-0.5, 0.0, 0.5], 15.5, 11.0, 5.0)
    }
    :ceratopsian => {
      add_oval(pen, Vector { x: -6.0 }, 14.0, 11.0)
      add_toes(pen, Vector { x: -8.0 }, [-0.6, -0.2, 0.2, 0.6], 16.5, 9.0, 3.8)
    }
  }
}

fn add_toes(pen: Pen, heel: Vector, angles: [F64], reach: F64, length: F64, width: F64) {
  for angle in angles {
    add_oval(
      pen,
      heel + Vector { x: angle.cos(), y: angle.sin() } * reach,
      length,
      width,
      angle: angle,
    )
  }
}

pub fn paint_small_fossils(pen: Pen, land: Land, area: Area) {
  for i in 1..land.beds.size {
    (bed, bottom) = (land.beds[i - 1], land.beds[i].top)
    if bed.rock == :mud or bottom - bed.top < 30.0 { continue }
    for mark in marks_across(area, 420.0) {
      x = (F64(mark) + noise(land.seed + i * 13, mark)) * 420.0
      draw_at(pen, Vector { x, y: (bed.top + bottom) / 2.0 + land.fold(x) }, () => {
        luck = noise(land.seed + i * 17, mark)
        pen.rotate(noise_between(land.seed + i, mark, -0.3, 0.3))
        if luck < 0.3 {
          trace_ammonite(pen)
        } else if luck < 0.5 {
          trace_fish(pen)
        } else {
          pen.begin_path()
        }

        stroke(pen, "rgb(40 20 20 / 0.22)", 3.4)
        stroke(pen, "rgb(255 248 232 / 0.8)", 1.4)
      })
    }
  }
}

fn trace_ammonite(pen: Pen) {
  trace_line(pen, List.filled_by(42, i => whorl(i)))
  for rib in 20..42 by 2 {
    pen.move_to(whorl(rib).x, whorl(rib).y)
    pen.line_to(whorl(rib - 16).x, whorl(rib - 16).y)
  }
}

// A point on a spiral that has sixteen of them to each turn.
fn whorl(index: Int) -> Vector {
  angle = F64(index) * tau / 16.0
  Vector { x: angle.cos(), y: angle.sin() } * (1.4 * (angle * 0.13).exp())
}

fn trace_fish(pen: Pen) {
  trace_line(pen, [Vector { x: -20.0, y: -5.0 }, Vector { x: -14.0 }, Vector { x: -20.0, y: 5.0 }])
  pen.move_to(-14, 0)
  pen.line_to(9, 0)
  for rib in 0..4 {
    (x, height) = (-7.0 + F64(rib) * 4.4, 3.0 + F64(rib))
    pen.move_to(x - 2.5, -height)
    pen.line_to(x, 0)
    pen.line_to(x - 2.5, height)
  }

  pen.move_to(9, -5.5)
  pen.quadratic_curve_to(28, 0, 9, 5.5)
  pen.close_path()
}

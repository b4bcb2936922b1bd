// Draws the cracks, their lettered tags, and the arrows on a pair of loose blocks.
import browser
import ../rules/fault { Fault, Side }
import ../world/mountain { Mountain }
import ../world/shards { slide_between, stride }
import ../world/vector { Vector }
import ./drawing { Pen, draw_at, fill, fill_disc, stroke, trace_line }

pub const gold = "#ffd166"
pub const ink = "#1c1016"

// A crack is a `core` of one color, inside a wider `halo` of another.
pub table Look | core: Str     | core_width: F64 | halo: Str                 | halo_width: F64 {
  unseen       | "transparent" | 1.0             | "transparent"             | 1.0
  plain        | "#1c1016"     | 2.6             | "rgb(255 240 220 / 0.4)"  | 5.4
  loose        | "#ffffff"     | 3.4             | "rgb(90 225 255 / 0.6)"   | 13.0
  stuck        | "#ffe3dd"     | 2.6             | "rgb(255 40 50 / 0.75)"   | 11.0
  fair         | "#ffffff"     | 3.4             | "rgb(70 235 130 / 0.7)"   | 13.0
  unfair       | "#1c1016"     | 3.4             | "rgb(255 160 40 / 0.8)"   | 13.0
  mended       | "#ffd166"     | 1.3             | "rgb(255 209 102 / 0.16)" | 4.0
}

// `zoom` keeps lines and letters large enough on a small screen.
pub fn paint_crack(pen: Pen, mountain: Mountain, slips: [F64], crack: Int, look: Look, zoom: F64) {
  pen.begin_path()
  for shard in mountain.shards {
    if shard.sides[crack] == :left { continue }
    shift = shard.shift(mountain.site.faults, slips)
    for edge in shard.edges.filter(edge => edge.crack == crack) {
      pen.move_to(edge.line.from.x + shift.x, edge.line.from.y + shift.y)
      pen.line_to(edge.line.to.x + shift.x, edge.line.to.y + shift.y)
    }
  }

  stroke(pen, look.halo, look.halo_width * zoom)
  stroke(pen, look.core, look.core_width * zoom)
}

pub data Tag { at: Vector, letter: Text, is_lit: Bool }

pub fn paint_tag(pen: Pen, tag: Tag, zoom: F64) {
  draw_at(pen, tag.at, () => {
    pen.scale(zoom, zoom)
    fill_disc(pen, Vector {}, 13.0, if tag.is_lit { "white" } else { ink })
    stroke(pen, if tag.is_lit { ink } else { "rgb(255 240 220 / 0.85)" }, 1.5)
    pen.font = "bold 15px system-ui, sans-serif"
    pen.text_align = :center
    pen.fill_style = if tag.is_lit { ink } else { "white" }
    pen.fill_text(tag.letter, 0, 5.3)
  })
}

// A two-headed arrow on each block says which way it can go, and not which way it should. They're
// `gap` from the crack.
pub fn paint_arrows(pen: Pen, fault: Fault, zoom: F64, gap: F64 = 30.0) {
  along = stride(fault.lean) / stride(fault.lean).length()
  through = Vector { x: F64(fault.through.x), y: F64(fault.through.y) }
  middle = slide_between(through - along * 70.0, fault.lean, 60.0, 940.0)
  for side in Side.all {
    draw_at(pen, middle + along.quarter_turn() * (F64(side.sign()) * gap * zoom), () => {
      pen.rotate(along.y.atan2(along.x))
      pen.scale(zoom, zoom)
      half = [
        Vector { x: -22.0, y: -3.0 },
        Vector { x: 22.0, y: -3.0 },
        Vector { x: 22.0, y: -10.0 },
        Vector { x: 38.0 },
        Vector { x: 22.0, y: 10.0 },
      ]
      trace_line(pen, half + half.map(point => point * -1.0))
      pen.close_path()
      stroke(pen, ink, 3.5)
      fill(pen, "white")
    })
  }
}

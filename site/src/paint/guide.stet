// Draws the workshop's line, with the handles that move and turn it.
import browser
import math { pi }
import ../play/line { Line, heading }
import ../world/vector { Vector }
import ./cracks { Look, ink, paint_arrows }
import ./drawing { Pen, draw_at, fill_disc, stroke, trace_line }

// What would come of letting go. `look` is for the new crack, and `color` for the middle handle.
pub table Verdict | look: Look | color: Str {
  untried         | :loose     | "white"
  fair            | :fair      | "#46eb82"
  unfair          | :unfair    | "#ffa028"
}

// While a pointer drags a block, the verdict shows without the other handles.
pub data Guide { line: Line, verdict: Verdict, has_handles: Bool }

pub fn Guide.paint(self, pen: Pen, zoom: F64) {
  (pivot, along) = (@line.pivot(), heading(@line.lean))

  // The crack is only drawn on the rock, and these dots carry it on through the sky.
  pen.set_line_dash([0.0, 11.0 * zoom])
  trace_line(pen, [pivot - along * 2500.0, pivot + along * 2500.0])
  stroke(pen, @verdict.color, 3.0 * zoom)
  pen.set_line_dash([])

  if @has_handles {
    // A press on the line would move it, so the arrows are well clear.
    paint_arrows(pen, @line.fault(), zoom, gap: 60.0)
    for knob in @line.knobs() {
      paint_handle(pen, knob, "white", zoom, () => trace_turn(pen))
    }
  }

  paint_handle(pen, pivot, @verdict.color, zoom, () => trace_verdict(pen, @verdict))
}

fn paint_handle(pen: Pen, at: Vector, color: Str, zoom: F64, trace_sign: fn()) {
  draw_at(pen, at, () => {
    pen.scale(zoom, zoom)
    fill_disc(pen, Vector {}, 14.0, color)
    stroke(pen, ink, 2.0)
    pen.begin_path()
    trace_sign()
    stroke(pen, ink, 2.2)
  })
}

// An arrow that goes most of the way round.
fn trace_turn(pen: Pen) {
  pen.arc(0, 0, 7, 0.2 * pi, 1.85 * pi)
  add_strokes(pen, [(7.0, -7.5), (7.0, -2.5), (2.0, -2.5)])
}

// A tick or a cross, so that it can be told without color, or else an arrow to each side.
fn trace_verdict(pen: Pen, verdict: Verdict) {
  if verdict == :fair {
    return add_strokes(pen, [(-6.0, 0.5), (-2.0, 5.0), (6.0, -4.5)])
  }

  for side in [-1.0, 1.0] {
    if verdict == :unfair {
      add_strokes(pen, [(-5.0, 5.0 * side), (5.0, -5.0 * side)])
    } else {
      add_strokes(pen, [(3.5 * side, -4.5), (8.0 * side, 0.0), (3.5 * side, 4.5)])
    }
  }
}

fn add_strokes(pen: Pen, points: [(F64, F64)]) {
  pen.move_to(points[0].0, points[0].1)
  for (x, y) in points[1..] { pen.line_to(x, y) }
}

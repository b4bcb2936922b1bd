// The rule of fairness that only new cliffs and earthquakes are held to: no refused, unmended crack
// runs from the sky to an edge of the section, through a fault that cuts it, with no plain jog. A
// line that leaves the section before it reaches the sky counts, since a wide window shows that.
import ../rules/cliff { Cliff }
import ./fairness { plain_jog, reachable }
import ./land { section }
import ./mountain { Mountain, Piece, slips_of }
import ./shards { stride }
import ./vector { Segment, Vector }

// Pieces pass for one line across a gap of this much. A jog that's just too small to be plain
// leaves nearly that, where two faults are nearest in lean.
const widest_gap = 20.0

// Some jogs are exactly as wide as a plain one, and mustn't come out a hair narrower.
const rounding = 1e-6

// A line is searched for the sky at points this far apart.
const probe_spacing = 1.0

// The first crack that breaks the rule, in any position.
pub fn crack_that_runs_through(mountain: Mountain) -> Int? {
  for cliff in reachable(Cliff(mountain.site.faults)) {
    for crack, slip in cliff.slips {
      if slip != 0 and not cliff.is_unbroken(crack) and runs_through(mountain, cliff, crack) {
        return crack
      }
    }
  }

  none
}

// Looks for two pieces that meet across a fault that cuts the crack, and follows the line each way.
fn runs_through(mountain: Mountain, cliff: Cliff, crack: Int) -> Bool {
  (slips, step) = (slips_of(cliff), stride(cliff.faults[crack].lean))
  down = Course { pieces: mountain.pieces(crack, slips), slips, way: step / step.length() }
  for upper in down.pieces {
    for lower in down.pieces {
      if not down.goes_on(upper, lower) or not is_cut_between(cliff, crack, upper, lower) {
        continue
      }

      (above, below) = (down.reversed().ends_from(upper, mountain), down.ends_from(lower, mountain))
      if above.any(top => below.any(foot => top == :edge or foot == :edge)) { return true }
    }
  }

  false
}

fn is_cut_between(cliff: Cliff, crack: Int, a: Piece, b: Piece) -> Bool {
  for other in 0..cliff.faults.size {
    if cliff.is_cut_by(crack, other) and a.sides[other] != b.sides[other] { return true }
  }

  false
}

// A crack's pieces in one position, and one unit along it in the way that it's being followed.
data Course { pieces: List<Piece>, slips: List<F64>, way: Vector }

fn Course.reversed(self) -> Course { Course { ..self, way: -@way } }

fn Course.line_of(self, piece: Piece) -> Segment {
  Segment { from, to } = piece.line
  if (to - from).dot(@way) > 0.0 { piece.line } else { Segment { from: to, to: from } }
}

// Whether `next` takes the line further than `piece` does, with no plain jog.
fn Course.goes_on(self, piece: Piece, next: Piece) -> Bool {
  (end, line) = (@line_of(piece).to, @line_of(next))
  (line.from - end).dot(@way.quarter_turn()).abs() < plain_jog - rounding
    and (line.from - end).dot(@way) <= widest_gap
    and (line.to - end).dot(@way) > 0.0
}

type End = sky | edge

// Where the line comes out of the rock that's in view, once it has gone some way along this piece.
fn Course.ends_from(self, piece: Piece, mountain: Mountain) -> List<End> {
  if @end_at(@probes(piece)[0], mountain) is none { @ends_after(piece, mountain) } else { [] }
}

fn Course.ends_after(self, piece: Piece, mountain: Mountain) -> List<End> {
  for point in @probes(piece) {
    if @end_at(point, mountain) is some(end) { return [end] }
  }

  @pieces.filter(next => @goes_on(piece, next)).flat_map(next => @ends_after(next, mountain))
}

// The last is just past the piece, since it may end on another crack's bare face.
fn Course.probes(self, piece: Piece) -> List<Vector> {
  line = @line_of(piece)
  count = (line.length() / probe_spacing).ceil().to_int() else panic("a piece is finite")
  List.filled_by(count + 1, i => line.from.toward(line.to, (F64(i) + 0.5) / F64(count)))
}

// A crack shows wherever either of its faces has rock.
fn Course.end_at(self, point: Vector, mountain: Mountain) -> End? {
  if not section.has(point) { return :edge }
  hair = @way.quarter_turn() * 0.01
  if [hair, -hair].any(it => mountain.has_rock_at(point + it, @slips)) { none } else { :sky }
}

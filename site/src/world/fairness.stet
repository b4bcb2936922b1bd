// The rules know about all of the rock, and the player only sees the section. A cliff is fair if
// the two always agree, whatever the player does.
import ../rules/cliff { Cliff }
import ../rules/fault { Fault, Slip }
import ./land { section }
import ./mountain { Dot, Mountain, slips_of }
import ./shards { distance_from }
import ./vector { Segment, Vector }

// A jog shows if it's this wide, and there are this many dots on each side of it.
pub const plain_jog = 8.0
const plain_stretch = 3

// A crack needs this many dots in view for there to be something to take hold of.
const fewest_dots = 20

const parallel_gap = 24.0

// A break in the trail shows if a footprint is this far out of step.
const plain_break = 8.0

// Dots in a line pass for one stretch of a crack if they're this close. A stretch that's this long
// passes for a whole crack, unless one of its ends is this near to another.
const unseen_gap = 24.0
const long_stretch = 190.0
const joining_distance = 12.0

// Something that would mislead a player, in some position. Each number is a crack.
pub type Flaw =
  | hardly_shows(Int)
  | looks_straight(Int)
  | runs_through(Int)
  | too_close(Int, Int)
  | trail_looks_whole
  | trail_breaks_unseen

// The cracks that are to blame.
pub fn Flaw.cracks(self) -> List<Int> {
  match self {
    :hardly_shows(crack) | :looks_straight(crack) | :runs_through(crack) => [crack]
    :too_close(older, younger) => [older, younger]
    :trail_looks_whole | :trail_breaks_unseen => []
  }
}

// Why a mountain fails the checks that every made cliff passes. This decides which made cliffs'
// links open, so it can never come to refuse more. runs.stet has the check that's only for new
// ones.
pub fn find_flaw(mountain: Mountain) -> Flaw? {
  claim (result is none)
    == (is_fair(mountain) and has_plain_breaks(mountain) and has_plain_jogs(mountain))

  if misleading_look(mountain) is some(flaw) { return flaw }
  if not has_plain_breaks(mountain) { return :trail_looks_whole }
  :looks_straight(try crack_with_faint_jog(mountain))
}

// This decides which cliff each wild link opens, so its answers can never change.
pub fn is_fair(mountain: Mountain) -> Bool { misleading_look(mountain) is none }

fn misleading_look(mountain: Mountain) -> Flaw? {
  for cliff in reachable(Cliff(mountain.site.faults)) {
    if flaw_at(mountain, cliff) is some(flaw) { return flaw }
  }

  none
}

// Several faults that pass between the same two footprints can very nearly cancel out. `is_fair`
// takes that for a break, though it's too faint to see.
pub fn has_plain_breaks(mountain: Mountain) -> Bool {
  reachable(Cliff(mountain.site.faults))
    .all(cliff => cliff.is_whole() or mountain.widest_break(slips_of(cliff)) >= plain_break)
}

// Two later faults can shift a piece out of a crack, and leave the rest of it in one line from edge
// to edge. `is_fair` takes that piece for a jog, though the line shows none.
pub fn has_plain_jogs(mountain: Mountain) -> Bool { crack_with_faint_jog(mountain) is none }

fn crack_with_faint_jog(mountain: Mountain) -> Int? {
  for cliff in reachable(Cliff(mountain.site.faults)) {
    dots = mountain.dots(slips_of(cliff), section)
    for crack, fault in cliff.faults {
      if cliff.slips[crack] == 0 or cliff.is_unbroken(crack) { continue }
      for stretch in stretches_of(fault, dots.filter(dot => dot.crack == crack)) {
        if stretch.length() < long_stretch { continue }
        if not dots.any(dot => dot.crack != crack and is_at_an_end(dot.at, stretch)) {
          return crack
        }
      }
    }
  }

  none
}

// Joins a crack's dots into stretches that have no plain jog. Each dot goes on from one that's
// above it.
fn stretches_of(fault: Fault, take dots: List<Dot>) -> List<Segment> {
  var stretches = List<Segment>(), downward = dots
  downward.sort_with((a, b) => a.at.y < b.at.y)
  for dot in downward {
    found = stretches.find_where(stretch => {
      (distance_from(fault, stretch.to) - distance_from(fault, dot.at)).abs() < plain_jog
        and stretch.to.distance_to(dot.at) <= unseen_gap
    })

    if found is some(i) {
      stretches[i].to = dot.at
    } else {
      stretches.push(Segment { from: dot.at, to: dot.at })
    }
  }

  stretches
}

fn is_at_an_end(point: Vector, stretch: Segment) -> Bool {
  min(point.distance_to(stretch.from), point.distance_to(stretch.to)) < joining_distance
}

// Every position that some run of slides leads to.
pub fn reachable(start: Cliff) -> List<Cliff> {
  var found: List<Cliff> = [start], seen = Set<List<Slip>>(), next = 0
  seen.add(start.slips)
  while next < found.size {
    for crack in 0..start.faults.size {
      for step in [-1, 1] {
        var cliff = found[next]
        if cliff.slide(crack, step) and not seen.has(cliff.slips) {
          seen.add(cliff.slips)
          found.push(cliff)
        }
      }
    }

    next += 1
  }

  found
}

fn flaw_at(mountain: Mountain, cliff: Cliff) -> Flaw? {
  slips = slips_of(cliff)
  dots = mountain.face(:right, slips, section.grown_by(-10.0))
  for crack, fault in cliff.faults {
    offsets = offsets_of(dots, crack, cliff, from: crack)
    if offsets.size < fewest_dots { return why_hidden(cliff.faults, crack) }
    has_jog = offsets[offsets.size - plain_stretch] - offsets[plain_stretch - 1] >= plain_jog
    if has_jog == cliff.is_unbroken(crack) { return :looks_straight(crack) }

    // Pieces of two parallel cracks mustn't line up, and pass for one that's unbroken.
    for other in 0..crack {
      if cliff.faults[other].lean != fault.lean { continue }
      if not are_apart(offsets, offsets_of(dots, other, cliff, from: crack)) {
        return :too_close(other, crack)
      }
    }
  }

  breaks = mountain.trail_breaks(slips)
  if breaks.is_empty() != cliff.is_whole() { return :trail_looks_whole }
  if breaks.all(at => section.has(at)) { none } else { :trail_breaks_unseen }
}

// A crack has no dots of its own where a younger one runs right along it.
fn why_hidden(faults: [Fault], crack: Int) -> Flaw {
  for younger in crack + 1..faults.size {
    if faults[younger].lean == faults[crack].lean
        and faults[younger].through == faults[crack].through {
      return :too_close(crack, younger)
    }
  }

  :hardly_shows(crack)
}

// How far each of a crack's dots is from the line of the fault `from`, in rising order.
fn offsets_of(dots: [Dot], crack: Int, cliff: Cliff, from: Int) -> List<F64> {
  var offsets =
    dots.filter(dot => dot.crack == crack).map(dot => distance_from(cliff.faults[from], dot.at))
  offsets.sort_with((a, b) => a < b)
  offsets
}

fn are_apart(a: [F64], b: [F64]) -> Bool {
  a[a.size - 1] + parallel_gap < b[0] or b[b.size - 1] + parallel_gap < a[0]
}

// The rules know about all of the rock, and the player only sees the section. A cliff is fair if
// the two always agree, whatever the player does.
import ../rules/cliff { Cliff }
import ../rules/fault { Slip }
import ./land { section }
import ./mountain { Dot, Mountain, slips_of }
import ./shards { distance_from }

// A jog shows if it's this wide, and there are this many dots on each side of it.
const plain_jog = 8.0
const plain_stretch = 3

// A crack needs this many dots in view for there to be something to take hold of.
const fewest_dots = 20

const parallel_gap = 24.0

// A break in the trail shows if a footprint is this far out of step.
const plain_break = 8.0

// This decides which cliff each wild link opens, so its answers can never change.
pub fn is_fair(mountain: Mountain) -> Bool {
  reachable(Cliff(mountain.site.faults)).all(cliff => looks_as_it_is(mountain, cliff))
}

// Several faults that pass between the same two footprints can very nearly cancel out. `is_fair`
// takes that for a break, though it's too faint to see.
pub fn has_plain_breaks(mountain: Mountain) -> Bool {
  reachable(Cliff(mountain.site.faults))
    .all(cliff => cliff.is_whole() or mountain.widest_break(slips_of(cliff)) >= plain_break)
}

// Every position that some run of slides leads to.
pub fn reachable(start: Cliff) -> List<Cliff> {
  var found: List<Cliff> = [start], seen = Set<List<Slip>>(), next = 0
  seen.add(start.slips)
  while next < found.size {
    for crack in 0..start.faults.size {
      for step in [-1, 1] {
        var cliff = found[next]
        if cliff.slide(crack, step) and not seen.has(cliff.slips) {
          seen.add(cliff.slips)
          found.push(cliff)
        }
      }
    }

    next += 1
  }

  found
}

fn looks_as_it_is(mountain: Mountain, cliff: Cliff) -> Bool {
  slips = slips_of(cliff)
  dots = mountain.face(:right, slips, section.grown_by(-10.0))
  for crack, fault in cliff.faults {
    offsets = offsets_of(dots, crack, cliff, from: crack)
    if offsets.size < fewest_dots { return false }
    has_jog = offsets[offsets.size - plain_stretch] - offsets[plain_stretch - 1] >= plain_jog
    if has_jog == cliff.is_unbroken(crack) { return false }

    // Pieces of two parallel cracks mustn't line up, and pass for one that's unbroken.
    for other in 0..crack {
      if cliff.faults[other].lean != fault.lean { continue }
      if not are_apart(offsets, offsets_of(dots, other, cliff, from: crack)) { return false }
    }
  }

  breaks = mountain.trail_breaks(slips)
  breaks.is_empty() == cliff.is_whole() and breaks.all(at => section.has(at))
}

// How far each of a crack's dots is from the line of the fault `from`, in rising order.
fn offsets_of(dots: [Dot], crack: Int, cliff: Cliff, from: Int) -> List<F64> {
  var offsets =
    dots.filter(dot => dot.crack == crack).map(dot => distance_from(cliff.faults[from], dot.at))
  offsets.sort_with((a, b) => a < b)
  offsets
}

fn are_apart(a: [F64], b: [F64]) -> Bool {
  a[a.size - 1] + parallel_gap < b[0] or b[b.size - 1] + parallel_gap < a[0]
}

// Finds cracks on the face of the cliff: the one under a pointer, and a place for each one's
// letter.
import ../rules/cliff { Cliff }
import ../world/land { section }
import ../world/mountain { Dot, Mountain, slips_of }
import ../world/vector { Vector }

// A tag only needs this much room round it, and after that it keeps to the foot of the cliff.
const elbow_room = 55.0

pub fn tag_spots(mountain: Mountain, cliff: Cliff) -> List<Vector?> {
  List.filled_by(cliff.faults.size, crack => tag_spot(mountain, slips_of(cliff), crack))
}

// Where a crack's tag goes, well clear of the other cracks.
pub fn tag_spot(mountain: Mountain, slips: [F64], crack: Int) -> Vector? {
  in_view = mountain.face(:right, slips, section).filter(dot => dot.crack == crack)
  inside = in_view.filter(dot => section.grown_by(-36.0).has(dot.at))
  dots = mountain.dots(slips, section.grown_by(elbow_room))
  var best: Vector? = none, best_score = -1.0

  // A made crack can run so near the edge that its tag has to go there too.
  for dot in if inside.is_empty() { in_view } else { inside } {
    score = room_round(dot, dots) + dot.at.y / 100.0
    if score > best_score { (best, best_score) = (dot.at, score) }
  }

  best
}

fn room_round(dot: Dot, dots: [Dot]) -> F64 {
  var room = elbow_room
  for other in dots {
    if other.crack != dot.crack { room = min(room, other.at.distance_to(dot.at)) }
  }

  room
}

// The cracks in the order of their letters. That's left to right, so it says nothing of their ages.
pub fn lettering(mountain: Mountain) -> List<Int> {
  spots = tag_spots(mountain, Cliff(mountain.site.faults))
  var cracks = List.filled_by(spots.size, crack => crack)
  cracks.sort_with((a, b) => (spots[a]?.x else 0.0) < (spots[b]?.x else 0.0))
  cracks
}

// The crack within `reach` of a point. Where cracks meet, the player gets the benefit of the doubt.
pub fn crack_near(mountain: Mountain, cliff: Cliff, point: Vector, reach: F64) -> Int? {
  var nearest: Int? = none, least = F64.infinity()
  for dot in mountain.dots(slips_of(cliff), section.grown_by(600.0)) {
    distance = dot.at.distance_to(point)
    if distance > reach { continue }
    handicap = if cliff.slips[dot.crack] == 0 {
      1.0
    } else if cliff.is_unbroken(dot.crack) {
      0.0
    } else {
      0.5
    }

    if distance + handicap * reach < least {
      (nearest, least) = (dot.crack, distance + handicap * reach)
    }
  }

  nearest
}

import ./charted { charted }
import ./plan { Steps }

pub fn quake(x: Int, lean: Lean, steps: Steps) -> Quake { Quake { x, lean, steps } }

pub fn terrain_at(chapter: Int) -> Terrain { Terrain.of(charted[chapter - 1]) }

pub fn plan_at(chapter: Int, quakes: [Quake], name: Str = "") -> Plan {
  Plan { terrain: terrain_at(chapter), quakes, name }
}

pub fn made_at(chapter: Int, quakes: [Quake], name: Str = "") -> Made {
  Made.of(plan_at(chapter, quakes, name: name)) else panic("the workshop refused it")
}

// These are fair at Crossbones Cove, and the first two are that cliff's own.
pub const three_quakes: List<Quake> = [
  quake(400, :steep_right, 3), quake(500, :left, -3), quake(600, :upright, 2),
]

// These are fair at Thunder Gap.
pub const seven_quakes: List<Quake> = [
  quake(600, :steep_left, 2),
  quake(750, :shallow_right, 4),
  quake(500, :right, -1),
  quake(400, :left, -2),
  quake(200, :shallow_left, -3),
  quake(350, :upright, 3),
  quake(300, :steep_right, 3),
]

// These are fair at Crossbones Cove and Thunder Gap, but the second isn't at Giant's Stair.
pub const fussy_quakes: List<Quake> = [quake(380, :left, 3), quake(430, :left, -1)]

// This is the wild cliff 7-1001. The last earthquake lines up two pieces of the upright crack.
pub const echo_tor = Plan {
  terrain: Terrain { seed: 1001, scenery: :coast, species: :sauropod, bedding: :varied },
  quakes: [
    quake(750, :steep_right, -3),
    quake(515, :shallow_left, -2),
    quake(259, :steep_right, 2),
    quake(259, :shallow_right, 2),
    quake(347, :upright, 3),
    quake(374, :right, 3),
    quake(319, :left, -3),
  ],
}

test "two earthquakes make the second cliff again, and two undos make it whole" {
  var made = made_at(2, three_quakes[..2])
  expect Site { ..made.plan.site(), name: charted[1].name, note: charted[1].note } == charted[1]
  for _ in 0..2 { made.undo() }
  expect made == made_at(2, [])
}

test "an unfair earthquake is refused and changes nothing, and a fair one can follow it" {
  var made = made_at(2, three_quakes[..2])
  expect made.add(quake(700, :upright, 2)) is some(:unfair(_))
  expect made == made_at(2, three_quakes[..2])
  expect made.add(quake(600, :upright, 2)) is none and made.plan.quakes == three_quakes
}

test "an earthquake can't cut an older crack out of sight" {
  made = made_at(1, [quake(200, :upright, 2)])
  expect made.refusal(quake(800, :steep_right, 2)) == :unfair(:looks_straight(0))
  expect made.refusal(quake(300, :right, 2)) is none
}

test "two in a row can lean the same way if they're far enough apart, but not three" {
  var made = made_at(1, [quake(300, :upright, 2)])
  expect made.add(quake(each(300, 310), :upright, 2)) == :unfair(:too_close(0, 1))
  expect made.add(quake(500, :upright, 2)) is none
  expect made.add(quake(700, :upright, 2)) == :third_in_a_row
}

test "there can be seven earthquakes, and no eighth" {
  expect made_at(1, seven_quakes).refusal(quake(500, each(Lean.all), 2)) == :full
}

test "a cliff with no name, or one that's all spaces, is Nameless Crag" {
  (name, shown) = each(("", "Nameless Crag"), (" \u{3000}", "Nameless Crag"), (" a  b", " a  b"))
  expect made_at(1, [], name: name).plan.site().name == shown
}

test "any earthquakes at all are made or refused, and Undo goes back through them exactly" (
  terrain: Terrain,
  tries: [(u8, Lean, Steps); 8],
) {
  var made = Made(terrain), before = List<Made>()

  // There are so few places that lines often lie on each other, or meet at a point.
  for (place, lean, steps) in tries {
    last = copy made
    if made.add(quake(Int(place) % 12 * 100 - 50, lean, steps)) is none {
      before.push(last)
    } else {
      expect made == last
    }
  }

  for earlier in reverse before {
    made.undo()
    expect made == earlier
  }
}

test "a cliff takes its earthquakes and its name to another mountain" {
  chapter = each(1..=9)
  var made = made_at(1, seven_quakes, name: "Mine")
  expect made.change_mountain(terrain_at(chapter)) is none
  expect made.plan == plan_at(chapter, seven_quakes, name: "Mine")
}

test "a mountain on which an earthquake would be unfair is refused, until that one is undone" {
  var made = made_at(2, fussy_quakes, name: "Mine")
  expect made.change_mountain(terrain_at(4)) == 1
  expect made.plan == plan_at(2, fussy_quakes, name: "Mine")
  made.undo()
  expect made.change_mountain(terrain_at(4)) is none
}

test "a link may hold an earthquake that's refused when it's new, or on another mountain" {
  var made = Made.of(echo_tor) else panic("its link has to open")
  expect made.change_mountain(terrain_at(1)) == 6 and made.plan == echo_tor
  made.undo()
  expect made.add(echo_tor.quakes[6]) == :unfair(:runs_through(4))
  expect made.change_mountain(terrain_at(1)) is none
}

test "a cliff changes its mountain just when its link would open there, and no crack runs through" (
  from: Terrain,
  to: Terrain,
  tries: [(u8, Lean, Steps); 8],
) {
  var made = Made(from)
  for (place, lean, steps) in tries { _ = made.add(quake(Int(place) * 4, lean, steps)) }
  (before, moved) = (copy made, Plan { ..made.plan, terrain: to })
  linked = if running_crack(to, moved.quakes) is none { Made.of(moved) } else { none }
  expect (made.change_mountain(to) is none) == (linked is not none)
  expect made == (linked else before)
}

// Judges whether a cliff is fair to the eye, without fairness.stet or any of its limits.
import random
import ../rules/cliff { Cliff }
import ../rules/fault { Fault, Point }
import ./charted { charted }
import ./fairness { reachable }
import ./land { Land }
import ./made { Made }
import ./model {
  face_of, faces_of, grain_spacing, has_rock_at, is_in_view, place_of, right_of, steps_of,
}
import ./plan { Quake, Terrain, random_quake }
import ./mountain { Mountain }
import ./runs { crack_that_runs_through }
import ./site { Site }
import ./vector { Vector }
import ./wild { deal_site, wild_site }

// Every position that a player can reach, by slides of any size.
fn positions(site: Site) -> List<Cliff> {
  var found: List<Cliff> = [Cliff(site.faults)], next = 0
  while next < found.size {
    for crack in 0..site.faults.size {
      for steps in -12..=12 {
        var cliff = found[next]
        if cliff.slide(crack, steps) and not found.has(cliff) { found.push(cliff) }
      }
    }

    next += 1
  }

  found
}

// What would mislead a player, in any position.
fn flaws(site: Site) -> List<Text> {
  land = Land(site.seed, site.bedding)
  faces = List.filled_by(site.faults.size, crack => face_of(site, land, crack))
  both_faces = List.filled_by(site.faults.size, crack => faces_of(site, land, crack))
  var found = List<Text>()
  for cliff in positions(site) {
    slips = cliff.slips.map(slip => Int(slip))
    at = "{site.name} at {slips.map(slip => "{slip}").join(" ")}"
    for crack, face in faces {
      in_view = face.map(home => place_of(site.faults, slips, home)).filter(is_in_view)
      offsets = in_view.map(point => right_of(site.faults[crack], point))
      if F64(offsets.size) * grain_spacing < 190.0 {
        found.push("{at}: crack {crack} hardly shows")
      }

      if cliff.is_unbroken(crack) {
        if offsets.any(it => it.abs() > 0.01) { found.push("{at}: crack {crack} has a jog") }
      } else if not shows_jog(offsets) {
        found.push("{at}: crack {crack} looks straight")
      }
    }

    drawn = both_faces.map(
      homes => homes.map(home => place_of(site.faults, slips, home)).filter(is_in_view)
    )
    for crack, fault in site.faults {
      if slips[crack] != 0 and not cliff.is_unbroken(crack) and runs_across(fault, crack, drawn) {
        found.push("{at}: crack {crack} runs straight across")
      }
    }

    if (widest_break(site, land, slips) >= 8.0) == cliff.is_whole() {
      found.push("{at}: the trail misleads")
    }
  }

  found
}

// Whether 20 units of a crack lie at least 8 to the side of another 20.
fn shows_jog(offsets: [F64]) -> Bool {
  offsets.any(edge => {
    F64(offsets.count(it => it < edge + 0.01)) * grain_spacing >= 20.0
      and F64(offsets.count(it => it > edge + 7.99)) * grain_spacing >= 20.0
  })
}

// Whether a long, straight stretch of a crack goes from sky or border to sky or border, so that no
// other crack is seen to cut it off. A gap of under 8 is lost in the width of the lines, and so is
// a step of under 4 to the side. `drawn` has the grains of each crack that are in view.
fn runs_across(fault: Fault, crack: Int, drawn: [List<Vector>]) -> Bool {
  offsets =
    drawn[crack].map(point => (right_of(fault, point) * 10.0).round().to_int_clamped(-9999, 9999))
  for least in Set.of(offsets) {
    var points = List<Vector>(), start = 0
    for i, offset in offsets {
      if least <= offset < least + 40 { points.push(drawn[crack][i]) }
    }

    points.sort_with((a, b) => a.y < b.y)
    for i, point in points {
      if points.get(i + 1) is some(next) and next.distance_to(point) < 8.0 { continue }
      ends = [points[start], point]
      start = i + 1
      if ends[0].distance_to(ends[1]) < 220.0 { continue }
      if not ends.any(end => is_by_another(end, crack, drawn)) { return true }
    }
  }

  false
}

fn is_by_another(point: Vector, crack: Int, drawn: [List<Vector>]) -> Bool {
  for other, grains in drawn {
    if other != crack and grains.any(grain => grain.distance_to(point) < 20.0) { return true }
  }

  false
}

// How far a footprint is out of step with the one before it, at the worst place in view.
fn widest_break(site: Site, land: Land, slips: [Int]) -> F64 {
  var widest = 0.0
  for number in -10..30 {
    homes = [land.footprint(number), land.footprint(number + 1)]
    [last, next] = homes.map(home => place_of(site.faults, slips, home)) else panic("two prints")
    if is_in_view(last.toward(next, 0.5)) {
      widest = max(widest, (next - last).distance_to(homes[1] - homes[0]))
    }
  }

  widest
}

// The refused, unmended cracks that run from the sky to an edge of the section, through a fault
// that cuts them, with no jog of 8, in any position. Grains are in one line if they're within `gap`
// of each other along it, since a small jog on a slanting fault leaves a gap too.
fn straight_runs(site: Site, gap: F64 = 20.0) -> List<Text> {
  land = Land(site.seed, site.bedding)
  cliffs = positions(site)
  var found = List<Text>()
  for crack, fault in site.faults {
    homes = faces_of(site, land, crack)
    steps = homes.map(home => steps_of(site.faults, home))
    down = Vector { x: F64(fault.lean.run), y: F64(fault.lean.drop) }
    for cliff in cliffs {
      if cliff.slips[crack] == 0 or cliff.is_unbroken(crack) { continue }
      slips = cliff.slips.map(slip => Int(slip))
      grains = List
        .filled_by(homes.size, i => Grain {
          at: place_of(site.faults, slips, homes[i]),
          blocks: blocks_of(cliff, crack, steps[i]),
        })
        .filter(grain => is_in_view(grain.at))

      if [down, -down].any(way => leads_to_sky(grains, way / way.length(), gap, cliff, land)) {
        found.push(
          "{site.name} at {slips.map(slip => "{slip}").join(" ")}: crack {crack} runs through"
        )
      }
    }
  }

  found
}

// `blocks` has a bit for the grain's side of each fault that cuts its crack.
data Grain { at: Vector, blocks: Int, has_crossed: Bool = false }

fn blocks_of(cliff: Cliff, crack: Int, steps: [Vector]) -> Int {
  var blocks = 0
  for other, step in steps {
    if cliff.is_cut_by(crack, other) and step.y > 0.0 { blocks += 1 << other }
  }

  blocks
}

// Follows each line in from the section's edge, a grain at a time, to see if it crosses a fault
// and then comes to the sky. A line that goes out of view is taken to.
fn leads_to_sky(grains: [Grain], way: Vector, gap: F64, cliff: Cliff, land: Land) -> Bool {
  (stride, side) = (way * grain_spacing, way.quarter_turn())
  var sorted: List<Grain> = grains, reached = List<Grain>()
  sorted.sort_with((a, b) => a.at.dot(way) < b.at.dot(way))
  for grain in sorted {
    reached.retain(last => (grain.at - last.at).dot(way) <= gap)
    behind = reached.filter(last => (grain.at - last.at).dot(side).abs() < 7.99)
    if behind.is_empty() and is_in_view(grain.at - stride) { continue }
    has_crossed = behind.any(last => last.has_crossed or last.blocks != grain.blocks)
    next = grain.at + stride
    if is_in_view(next) and [side, -side].any(it => has_rock_at(cliff, land, next + it * 0.01)) {
      reached.push(Grain { ..grain, has_crossed })
    } else if has_crossed {
      return true
    } else {
      reached.retain(last => (grain.at - last.at).dot(side).abs() >= 7.99)
    }
  }

  false
}

// A new cliff is held to more than a charted one is.
fn new_flaws(site: Site) -> List<Text> { flaws(site) + straight_runs(site) }

test "no charted cliff misleads the eye" { expect flaws(charted[each(0..charted.size)]) == [] }

test "no wild cliff that's dealt misleads the eye" {
  set_time_limit(240s)
  count = each(2..=7)
  for i in 0..20 { expect new_flaws(deal_site(i * 4999, count)) == [] }
}

// A cliff as a maker might leave it, who likes the edges, parallel cracks and single steps.
fn made_cliff(seed: Int) -> Made {
  var rng = random.new(seed), made = Made(Terrain.of(charted[seed % charted.size]))
  for _ in 0..40 {
    quake = random_quake(edit rng)
    _ = made.add(Quake {
      x: if rng.chance(0.3) { rng.between(-100, 1100) } else { quake.x },
      lean: if rng.chance(0.3) {
        made.plan.quakes.last()?.lean else quake.lean
      } else {
        quake.lean
      },
      steps: if rng.chance(0.3) { 1 } else { quake.steps },
    })
  }

  made
}

test "no cliff that the workshop accepts misleads the eye" {
  set_time_limit(240s)
  batch = each(0..6)
  for i in 0..10 {
    expect new_flaws(made_cliff(batch * 10 + i).plan.site()) == []
  }
}

test "no cliff misleads the eye once it has changed its mountain" {
  set_time_limit(240s)
  var made = made_cliff(each(0..4))
  for site in charted {
    _ = made.change_mountain(Terrain.of(site))
    expect new_flaws(made.plan.site()) == []
  }
}

test "a seed whose trail can have too faint a break is passed over" {
  // Their faintest breaks are 6.3, 2.8 and 7.2 wide.
  (count, seed) = each((3, 180), (5, 954), (7, 1444))
  expect flaws(wild_site(seed, count)).any(flaw => flaw.ends_with("the trail misleads"))
  site = deal_site(seed, count)
  expect site == wild_site(seed + 1, count) and flaws(site) == []
}

test "a seed with a refused crack that runs straight across is passed over" {
  (count, seed) = each((3, 7), (3, 59), (4, 314))
  expect flaws(wild_site(seed, count)).any(flaw => flaw.ends_with("runs straight across"))
  expect flaws(deal_site(seed, count)) == []
}

test "the model sees a crack that runs straight through a fault, but not one that ends on it" {
  (count, seed, is_seen) = each(
    (7, 1001, true),
    (7, 1335, true),
    (7, 1372, true),
    (6, 87_978, true),
    (3, 864, true),
    (4, 87, false),
  )
  expect straight_runs(wild_site(seed, count)).is_empty() != is_seen
}

test "a crack is said to run through a fault just when the model sees that it does" {
  set_time_limit(240s)
  count = each(3..=6)
  for seed in 0..20 {
    // The model's grains can be up to 4 further apart than the pieces that they're on.
    site = wild_site(seed, count)
    if crack_that_runs_through(Mountain(site)) is some(crack) {
      expect straight_runs(site, gap: 24.0).any(run => run.ends_with("crack {crack} runs through"))
    } else {
      expect straight_runs(site) == []
    }
  }
}

test "a jog of exactly 8 is enough where a crack passes through a fault" {
  (count, seed) = each((4, 1795), (5, 453), (5, 149))
  site = wild_site(seed, count)
  expect straight_runs(site) == [] and crack_that_runs_through(Mountain(site)) is none
}

test "of the charted cliffs, only the last two have a crack that runs through a fault" {
  chapter = each(1..=9)
  expect straight_runs(charted[chapter - 1]).is_empty() == (chapter < 8)
}

test "the eye isn't satisfied by just any cliff" {
  site = charted[1]
  hidden =
    site.faults.map(fault => Fault { ..fault, through: Point { x: fault.through.x + 900, y: 430 } })
  expect flaws(Site { ..site, faults: hidden }).any(flaw => flaw.ends_with("looks straight"))
}

test "the fairness check visits every position that a player can reach" {
  site = charted[each(0..charted.size)]
  (visited, all) = (reachable(Cliff(site.faults)), positions(site))
  expect visited.size == all.size and all.all(cliff => visited.has(cliff))
}

// Makes up cliffs that nobody has charted. Faults are proposed at random, and kept if the cliff is
// still fair.
import random
import ../rules/fault { Fault, Lean, Point, Slip }
import ./fairness { has_plain_breaks, has_plain_jogs, is_fair }
import ./mountain { Mountain }
import ./runs { crack_that_runs_through }
import ./site { Scenery, Site, Species }

pub type FaultCount = Int where 2 <= it <= 7
pub type WildSeed = Int where 0 <= it <= 99_999

const first_names = [
  "Ash", "Crow", "Echo", "Ember", "Flint", "Gale", "Heron", "Juniper", "Lantern", "Raven",
  "Thistle", "Wolf",
]

const last_names = ["Bluff", "Butte", "Crag", "Fell", "Head", "Ridge", "Scar", "Tor"]

const tries_for_each_fault = 25

// A cliff for someone who has asked for a new one. Some seeds give a break in the trail or a jog
// in a crack that can't be seen. Their links still have to open those cliffs, but here the next
// seed is taken.
pub fn deal_site(first: WildSeed, count: FaultCount) -> Site {
  claim has_plain_breaks(Mountain(result)) and has_plain_jogs(Mountain(result))
  claim crack_that_runs_through(Mountain(result)) is none

  // It's the cliff that its link will open.
  claim 0 <= result.seed <= 99_999 and result == wild_site(result.seed, count)

  var seed = first
  loop {
    site = wild_site(seed, count)
    mountain = Mountain(copy site)
    if has_plain_breaks(mountain)
        and has_plain_jogs(mountain)
        and crack_that_runs_through(mountain) is none {
      return site
    }

    seed = WildSeed.of(seed + 1) else 0
  }
}

// The same seed and count always give the same cliff.
pub fn wild_site(seed: WildSeed, count: FaultCount) -> Site {
  claim result.seed == seed and result.faults.size == count
  claim is_fair(Mountain(result))

  var rng = random.stream(seed, count)
  var site = Site {
    name: "{first_names[rng.below(first_names.size)]} {last_names[rng.below(last_names.size)]}",
    note: "Nobody has charted this cliff. Find the crack that runs straight from edge to edge.",
    seed,
    scenery: Scenery.all[rng.below(Scenery.all.size)],
    species: Species.all[rng.below(Species.all.size)],
    bedding: if rng.chance(0.25) { :repeating } else { :varied },
    faults: [],
  }

  while site.faults.size < count {
    // A dead end can be due to any of the faults, so it's quickest to start again.
    if not add_fault(edit site, edit rng) { site.faults.clear() }
  }

  site
}

fn add_fault(edit site: Site, edit rng: random.Rng) -> Bool {
  for _ in 0..tries_for_each_fault {
    fault = random_fault(edit rng)

    // Order is the point of the puzzle, so a fault has to cross the one before it.
    if site.faults.last()?.lean == fault.lean { continue }
    site.faults.push(fault)
    if is_fair(Mountain(copy site)) { return true }
    _ = site.faults.pop()
  }

  false
}

const throws: List<Slip> = [-4, -3, -3, -2, -2, 2, 2, 3, 3, 4]

fn random_fault(edit rng: random.Rng) -> Fault {
  Fault {
    through: Point { x: rng.between(170, 830), y: rng.between(380, 480) },
    lean: Lean.all[rng.below(Lean.all.size)],
    throw: throws[rng.below(throws.size)],
  }
}

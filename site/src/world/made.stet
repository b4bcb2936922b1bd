// A cliff that's made in the workshop. There's no way to get one but an earthquake at a time, so it
// keeps the workshop's rules whether it's a draft or has come by a link.
import ../rules/fault { Lean }
import ./fairness { Flaw, find_flaw, has_plain_breaks, has_plain_jogs, is_fair }
import ./mountain { Mountain }
import ./plan { Name, Plan, Quake, Terrain }

pub const max_quakes = 7

pub type Refusal = full | third_in_a_row | unfair(Flaw)

pub type Made { pub readonly plan: Plan }
  claim keeps_the_rules(@plan.terrain, @plan.quakes)

// It has to be fair after each of its earthquakes, since Undo can go back to any of them.
pub spec fn keeps_the_rules(terrain: Terrain, quakes: [Quake]) -> Bool {
  quakes.size <= 7
    and (every i in 2..quakes.size {
      quakes[i].lean != quakes[i - 1].lean or quakes[i].lean != quakes[i - 2].lean
    })
    and every count in 1..=quakes.size { passes_wild_checks(mountain_of(terrain, quakes[..count])) }
}

pub spec fn passes_wild_checks(mountain: Mountain) -> Bool {
  is_fair(mountain) and has_plain_breaks(mountain) and has_plain_jogs(mountain)
}

fn mountain_of(terrain: Terrain, quakes: [Quake]) -> Mountain {
  Mountain(terrain.broken_by(quakes.map(quake => quake.fault())))
}

pub fn Made.new(terrain: Terrain) -> Made { Made { plan: Plan { terrain } } }

// Makes a plan's earthquakes in turn, and gives none if the workshop would refuse one.
pub fn Made.of(plan: Plan) -> Made? {
  var made = Made(plan.terrain)
  for quake in plan.quakes {
    if made.add(quake) is not none { return none }
  }

  made.rename(plan.name)
  made
}

pub fn Made.is_whole(self) -> Bool { @plan.quakes.is_empty() }
pub fn Made.is_full(self) -> Bool { @plan.quakes.size >= max_quakes }

// Why this earthquake can't be the next, if it can't.
pub fn Made.refusal(self, quake: Quake) -> Refusal? {
  if @is_full() { return :full }
  if @ends_with_two(quake.lean) { return :third_in_a_row }
  :unfair(try find_flaw(mountain_of(@plan.terrain, @plan.quakes + [quake])))
}

fn Made.ends_with_two(self, lean: Lean) -> Bool {
  count = @plan.quakes.size
  count >= 2 and @plan.quakes[count - 1].lean == lean and @plan.quakes[count - 2].lean == lean
}

pub fn Made.add(edit self, quake: Quake) -> Refusal? {
  refusal = @refusal(quake)
  if refusal is none { @plan.quakes.push(quake) }
  refusal
}

pub fn Made.undo(edit self) { _ = @plan.quakes.pop() }
pub fn Made.rename(edit self, take name: Name) { @plan.name = name }

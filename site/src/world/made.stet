// A cliff that's made in the workshop. Its earthquakes are always checked one at a time, so it
// keeps the workshop's rules whether it's a draft, has changed its mountain or has come by a link.
// A new earthquake or mountain is held to one more, which a link or a kept draft may break.
import ../rules/attempt { Attempt }
import ../rules/fault { Lean }
import ./fairness { Flaw, find_flaw, has_plain_breaks, has_plain_jogs, is_fair }
import ./mountain { Mountain }
import ./plan { Name, Plan, Quake, Terrain }
import ./runs { crack_that_runs_through }
import ./site { Site }

pub const max_quakes = 7

pub type Refusal = full | third_in_a_row | unfair(Flaw)

pub type Made { pub readonly plan: Plan }
  claim keeps_the_rules(@plan.terrain, @plan.quakes)

// It has to be fair after each of its earthquakes, since Undo can go back to any of them.
pub spec fn keeps_the_rules(terrain: Terrain, quakes: [Quake]) -> Bool {
  quakes.size <= 7
    and (every i in 2..quakes.size {
      quakes[i].lean != quakes[i - 1].lean or quakes[i].lean != quakes[i - 2].lean
    })
    and every count in 1..=quakes.size { passes_wild_checks(site_after(terrain, quakes[..count])) }
}

// Whether the workshop would accept each of these earthquakes in turn.
pub spec fn could_be_made(terrain: Terrain, quakes: [Quake]) -> Bool {
  keeps_the_rules(terrain, quakes)
    and every count in 1..=quakes.size { running_crack(terrain, quakes[..count]) is none }
}

fn running_crack(terrain: Terrain, quakes: [Quake]) -> Int? {
  crack_that_runs_through(Mountain(site_after(terrain, quakes)))
}

fn site_after(terrain: Terrain, quakes: [Quake]) -> Site {
  terrain.broken_by(quakes.map(quake => quake.fault()))
}

// With `running_crack`, these are what `wild_site` and `deal_site` claim of a new wild cliff.
fn passes_wild_checks(site: Site) -> Bool {
  mountain = Mountain(site)
  is_fair(mountain) and has_plain_breaks(mountain) and has_plain_jogs(mountain)
}

pub fn Made.new(terrain: Terrain) -> Made {
  claim result.plan == Plan { terrain }

  Made { plan: Plan { terrain } }
}

// Makes the earthquakes of a link or a kept draft in turn, and gives none if one breaks the rules.
pub fn Made.of(plan: Plan) -> Made? {
  claim (result is not none) == keeps_the_rules(plan.terrain, plan.quakes)
  claim if result is some(made) { made.plan == plan }

  var made = Made(plan.terrain)
  for i, quake in plan.quakes {
    invariant made.plan.terrain == plan.terrain and made.plan.quakes == plan.quakes[..i]

    if made.broken_rule(quake) is not none { return none }
    made.plan.quakes.push(quake)
  }

  made.rename(plan.name)
  made
}

pub fn Made.is_whole(self) -> Bool { @plan.quakes.is_empty() }
pub fn Made.is_full(self) -> Bool { @plan.quakes.size >= max_quakes }

// Why this earthquake can't be the next, if it can't.
pub fn Made.refusal(self, quake: Quake) -> Refusal? {
  spec quakes = @plan.quakes + [quake]
  claim (result is none)
    == (keeps_the_rules(@plan.terrain, quakes) and running_crack(@plan.terrain, quakes) is none)

  if @broken_rule(quake) is some(refusal) { return refusal }
  :unfair(:runs_through(try running_crack(@plan.terrain, @plan.quakes + [quake])))
}

// This decides which links open, so it can never come to refuse more.
fn Made.broken_rule(self, quake: Quake) -> Refusal? {
  claim (result is none) == keeps_the_rules(@plan.terrain, @plan.quakes + [quake])

  if @is_full() { return :full }
  if @ends_with_two(quake.lean) { return :third_in_a_row }
  :unfair(try find_flaw(Mountain(site_after(@plan.terrain, @plan.quakes + [quake]))))
}

fn Made.ends_with_two(self, lean: Lean) -> Bool {
  count = @plan.quakes.size
  count >= 2 and @plan.quakes[count - 1].lean == lean and @plan.quakes[count - 2].lean == lean
}

pub fn Made.add(edit self, quake: Quake) -> Refusal? {
  claim result == old @refusal(quake)
  claim if result is none {
    @plan == Plan { ..old @plan, quakes: old @plan.quakes + [quake] }
  } else {
    identical(self, old self)
  }

  refusal = @refusal(quake)
  if refusal is none { @plan.quakes.push(quake) }
  refusal
}

pub fn Made.undo(edit self) {
  claim @plan == Plan { ..old @plan, quakes: old @plan.quakes[..max(old @plan.quakes.size - 1, 0)] }

  _ = @plan.quakes.pop()
}

pub fn Made.rename(edit self, take name: Name) {
  claim @plan == Plan { ..old @plan, name }

  @plan.name = name
}

// What's fair depends on the outline and the trail. If an earthquake would have been refused on
// the other mountain, the cliff stays where it is, and this returns the first such one's crack.
pub fn Made.change_mountain(edit self, terrain: Terrain) -> Int? {
  spec quakes = old @plan.quakes
  claim (result is none) == could_be_made(terrain, quakes)
  claim if result is some(crack) {
    identical(self, old self)
      and 0 <= crack < quakes.size
      and could_be_made(terrain, quakes[..crack])
      and not could_be_made(terrain, quakes[..crack + 1])
  } else {
    @plan == Plan { ..old @plan, terrain }
  }

  var moved = Made(terrain)
  for crack, quake in @plan.quakes {
    invariant moved.plan.terrain == terrain and moved.plan.quakes == quakes[..crack]
    invariant could_be_made(terrain, quakes[..crack])

    if moved.add(quake) is not none { return crack }
  }

  @plan.terrain = terrain
  none
}

// The site that's played is the one that was checked, but for what's written about it.
pub proof fn a_made_cliff_is_fair(made: Made) {
  require not made.is_whole()
  claim passes_wild_checks(Site { ..made.plan.site(), name: "", note: "" })

  prove made.plan.quakes[..made.plan.quakes.size] == made.plan.quakes
}

// Sliding each fault back, latest first, earns all three stars. This is only here for its claim.
pub fn mend_in_par(made: Made) -> Attempt {
  claim result.cliff.faults == made.plan.site().faults
  claim result.slides == made.plan.quakes.size and result.stars() == 3

  faults = made.plan.site().faults
  var attempt = Attempt(faults)
  for crack in reverse 0..faults.size {
    invariant attempt.cliff.faults == faults and not attempt.has_stumbled
    invariant attempt.slides == faults.size - crack
    invariant every i in 0..faults.size {
      attempt.cliff.slips[i] == if i < crack { faults[i].throw } else { 0 }
    }

    _ = attempt.slide(crack, -faults[crack].throw)
  }

  attempt
}

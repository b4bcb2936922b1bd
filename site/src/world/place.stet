// Which cliff is being played, and how that's written in the page's address.
import ./charted { charted }
import ./link { a_cut_code_is_not_read, a_plan_reads_back, read_plan, write_plan }
import ./made { Made, keeps_the_rules }
import ./plan { Plan }
import ./site { Site }
import ./wild { FaultCount, WildSeed, wild_site }

// The charted cliffs are numbered from 1.
pub type Chapter = Int where 1 <= it <= charted.size

// A made cliff can only be played once it has an earthquake.
pub type Broken = Made where not it.is_whole()

pub type Place = charted(Chapter) | wild(FaultCount, WildSeed) | made(Broken)

pub fn Place.site(self) -> Site {
  match self {
    :charted(number) => charted[number - 1]
    :wild(count, seed) => wild_site(seed, count)
    :made(cliff) => cliff.plan.site()
  }
}

// Such as "3" for a charted cliff, or "5-4242" for a wild one with five faults. A made cliff's
// code holds all of it.
pub fn Place.code(self) -> Text {
  match self {
    :charted(number) => "{number}"
    :wild(count, seed) => "{count}-{seed}"
    :made(cliff) => write_plan(cliff.plan)
  }
}

pub fn Place.parse(code: Str) -> Place? {
  if code.starts_with("m") { return playable(try read_plan(code)) }

  (first, second) = code.cut('-')
  number = try first.to_int()
  seed = second else return :charted(try Chapter.of(number))
  :wild(try FaultCount.of(number), try WildSeed.of(try seed.to_int()))
}

fn playable(plan: Plan) -> Place? {
  claim result is none or (result is some(:made(cliff)) and cliff.plan == plan)
  claim (result is not none)
    == (plan.quakes.size > 0 and keeps_the_rules(plan.terrain, plan.quakes))

  :made(try Broken.of(try Made.of(plan)))
}

// The address that the page shows for a place leads back to that place.
pub proof fn a_code_reads_back(place: Place) {
  claim if place.code() returns code {
    if place is not :made(_) { Place.parse(code) == place }
  }

  // Reading a made cliff checks its fairness again, and nothing proves that those checks return.
  claim if place.code() returns code {
    if Place.parse(code) returns found { found == place }
  }

  if place is :made(cliff) { a_plan_reads_back(cliff.plan) }
}

// A made cliff's link that's been cut short opens no cliff at all, of any kind.
pub proof fn a_cut_link_opens_nothing(cliff: Made, cut: Str) {
  require write_plan(cliff.plan).starts_with(cut) and cut != write_plan(cliff.plan)
  claim Place.parse(cut) is none

  a_cut_code_is_not_read(cliff.plan, cut)
}

test "a place's code reads back as that place" (place: Place) {
  expect Place.parse(place.code()) == place
}

expect Place.parse(each("", "0", "10", "-3", "x", "1-5", "8-5", "5-", "5--1", "5-100000")) is none

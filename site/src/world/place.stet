// Which cliff is being played, and how that's written in the page's address.
import ./charted { charted }
import ./link { read_plan, write_plan }
import ./made { Made }
import ./site { Site }
import ./wild { FaultCount, WildSeed, wild_site }

// The charted cliffs are numbered from 1.
pub type Chapter = Int where 1 <= it <= charted.size

// A made cliff can only be played once it has an earthquake.
pub type Broken = Made where not it.is_whole()

pub type Place = charted(Chapter) | wild(FaultCount, WildSeed) | made(Broken)

pub fn Place.site(self) -> Site {
  match self {
    :charted(number) => charted[number - 1]
    :wild(count, seed) => wild_site(seed, count)
    :made(cliff) => cliff.plan.site()
  }
}

// Such as "3" for a charted cliff, or "5-4242" for a wild one with five faults. A made cliff's
// code holds all of it.
pub fn Place.code(self) -> Text {
  match self {
    :charted(number) => "{number}"
    :wild(count, seed) => "{count}-{seed}"
    :made(cliff) => write_plan(cliff.plan)
  }
}

pub fn Place.parse(code: Str) -> Place? {
  if code.starts_with("m") {
    return :made(try Broken.of(try Made.of(try read_plan(code))))
  }

  (first, second) = code.cut('-')
  number = try first.to_int()
  seed = second else return :charted(try Chapter.of(number))
  :wild(try FaultCount.of(number), try WildSeed.of(try seed.to_int()))
}

// The address that the page shows for a place leads back to that place.
pub proof fn a_code_reads_back(place: Place) { claim Place.parse(place.code()) == place }

test "a place's code reads back as that place" (place: Place) {
  expect Place.parse(place.code()) == place
}

expect Place.parse(each("", "0", "10", "-3", "x", "1-5", "8-5", "5-", "5--1", "5-100000")) is none

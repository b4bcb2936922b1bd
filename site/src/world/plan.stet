// What a maker chooses: a mountain, its earthquakes and a name. A plan can come from a link that
// anyone has written, so it promises nothing. made.stet has the rules that it must keep.
import random
import unicode
import ../rules/fault { Fault, Lean, Point }
import ./land { Bedding }
import ./site { Scenery, Site, Species }
import ./wild { WildSeed }

// A site's mountain as it was before it broke.
pub data Terrain { seed: WildSeed, scenery: Scenery, species: Species, bedding: Bedding }

pub fn Terrain.of(site: Site) -> Terrain {
  Terrain { seed: site.seed, scenery: site.scenery, species: site.species, bedding: site.bedding }
}

// The site that these faults make of it, with nothing written about it.
pub fn Terrain.broken_by(self, take faults: List<Fault>) -> Site {
  Site {
    name: "",
    note: "",
    seed: @seed,
    scenery: @scenery,
    species: @species,
    bedding: @bedding,
    faults,
  }
}

// An earthquake's line is known by the `x` at which it crosses this height. That's within these
// limits for every line that passes through the section, however shallow.
pub const crossing_height = 430
pub type Crossing = Int where -1032 <= it <= 2032

// How far an earthquake takes the block on its right, counting downward.
pub const max_steps = 4
pub type Steps = Int where -max_steps <= it <= max_steps and it != 0

pub data Quake { x: Crossing, lean: Lean, steps: Steps }

pub fn Quake.fault(self) -> Fault {
  Fault { through: Point { x: @x, y: crossing_height }, lean: @lean, throw: @steps }
}

// Few earthquakes near the edges are fair, so these keep to the middle.
pub fn random_quake(edit rng: random.Rng) -> Quake {
  Quake {
    x: rng.between(100, 900),
    lean: Lean.all[rng.below(Lean.all.size)],
    steps: rng.between(1, max_steps) * if rng.chance(0.5) { -1 } else { 1 },
  }
}

// The part of a text that fits in a name: one line, of 30 characters as a reader counts them.
pub fn name_in(text: Str) -> Str { unicode.first_graphemes(text.cut('\n').0.cut('\r').0, 30) }

pub type Name = Text where name_in(it) == it

// The earthquakes are in the order that they were made.
pub data Plan { terrain: Terrain, quakes: List<Quake> = [], name: Name = "" }

pub const nameless = "Nameless Crag"

pub fn Plan.site(self) -> Site {
  Site {
    ..@terrain.broken_by(@quakes.map(quake => quake.fault())),
    name: if unicode.trim(@name).is_empty() { nameless } else { @name },
    note: "Someone broke this cliff by hand. Find the crack that runs straight from edge to edge.",
  }
}

test "a name keeps 30 characters of any language" {
  character = each("a", " ", "ë", "e\u{308}", "山", "𠮷", "कि", "🇳🇿", "👩‍👩‍👧")
  expect name_in(character.repeat(30)) == character.repeat(30)
  expect name_in(character.repeat(31)) == character.repeat(30)
}

expect Name.of(each("two\nlines", "two\rlines")) is none

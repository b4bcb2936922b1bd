// A site is one puzzle: a mountain, the faults that broke it, and what walked there.
import ../rules/fault { Fault }
import ./land { Bedding, Land }
import ./shards { Shard, shatter }
import ./vector { Vector }

pub type Scenery = canyon | coast | painted | polar

pub table Species | title: Str {
  sauropod        | "Brontosaurus"
  theropod        | "Tyrannosaurus"
  stegosaur       | "Stegosaurus"
  ceratopsian     | "Triceratops"
}

pub data Site {
  name: Text,
  note: Text,
  seed: Int,
  scenery: Scenery,
  species: Species,
  bedding: Bedding = :varied,
  faults: List<Fault>,
}

// A site, with the shapes that are worked out from it once.
pub data Mountain { site: Site, land: Land, shards: List<Shard> }

pub fn Mountain.new(take site: Site) -> Mountain {
  Mountain { land: Land(site.seed, site.bedding), shards: shatter(site.faults), site }
}

// Where the grain from `home` is at these slips.
pub fn Mountain.place(self, home: Vector, slips: [F64]) -> Vector {
  shard = @shards.first_where(shard => shard.has(home)) else return home
  home + shard.shift(@site.faults, slips)
}

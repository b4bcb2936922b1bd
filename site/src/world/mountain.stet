// A site's mountain, cut into shards, and what can be seen of its cracks and its trail.
import ../rules/cliff { Cliff }
import ../rules/fault { Side }
import ./land { Land, marks_across, pace, section }
import ./shards { Shard, shatter }
import ./site { Site }
import ./vector { Area, Segment, Vector }

// A crack is followed by dots this far apart.
pub const dot_spacing = 10.0

// A point where a crack shows in the rock, as opposed to running on through the sky.
pub data Dot { crack: Int, at: Vector }

// A straight piece of a crack, where it lies now, and the side of each fault that it's on.
pub data Piece { line: Segment, sides: List<Side> }

// The dots on a shard's edges, as it lay at home, for the cracks that it's on this side of.
data Rim { shard: Int, side: Side, dots: List<Dot> }

data Footprint { shard: Int, home: Vector }

pub type Mountain {
  pub readonly site: Site,
  pub readonly land: Land,
  pub readonly shards: List<Shard>,
  rims: List<Rim>,
  trail: List<Footprint>,
}

pub fn Mountain.new(take site: Site) -> Mountain {
  land = Land(site.seed, site.bedding)
  shards = shatter(site.faults)
  rims = Side.all.flat_map(side => {
    List.filled_by(shards.size, i => Rim {
      shard: i,
      side,
      dots: dots_round(shards[i], side, land),
    })
  })

  trail = marks_across(section.grown_by(700.0), pace).map(number => {
    home = land.footprint(number)
    Footprint { shard: holder_of(shards, home) else panic("the trail is in the bedrock"), home }
  })

  Mountain { site, land, shards, rims, trail }
}

fn holder_of(shards: [Shard], home: Vector) -> Int? { shards.find_where(shard => shard.has(home)) }

fn dots_round(shard: Shard, side: Side, land: Land) -> List<Dot> {
  var dots = List<Dot>()
  for edge in shard.edges {
    crack = edge.crack else continue
    if shard.sides[crack] != side { continue }
    count = (edge.line.length() / dot_spacing).round().to_int_clamped(0, 1000)
    for i in 0..count {
      at = edge.line.from.toward(edge.line.to, (F64(i) + 0.5) / F64(count))
      if section.grown_by(600.0).has(at) and land.is_rock(at) { dots.push(Dot { crack, at }) }
    }
  }

  dots
}

// A cliff's slips, in the form that the shapes take them.
pub fn slips_of(cliff: Cliff) -> List<F64> { cliff.slips.map(slip => F64(slip)) }

// Where the grain from `home` is at these slips.
pub fn Mountain.place(self, home: Vector, slips: [F64]) -> Vector {
  shard = holder_of(@shards, home) else return home
  home + @shards[shard].shift(@site.faults, slips)
}

// The cracks that show in an area. Near the ground, one face of a crack can stand bare above the
// other, so this follows both.
pub fn Mountain.dots(self, slips: [F64], area: Area) -> List<Dot> {
  Side.all.flat_map(side => @face(side, slips, area))
}

// Just the dots on one side of each crack, which are evenly spaced along it.
pub fn Mountain.face(self, side: Side, slips: [F64], area: Area) -> List<Dot> {
  var shown = List<Dot>()
  for rim in @rims {
    if rim.side != side { continue }
    shift = @shards[rim.shard].shift(@site.faults, slips)
    for dot in rim.dots {
      if area.has(dot.at + shift) { shown.push(Dot { crack: dot.crack, at: dot.at + shift }) }
    }
  }

  shown
}

// All the pieces of a crack's right face, in the rock or not.
pub fn Mountain.pieces(self, crack: Int, slips: [F64]) -> List<Piece> {
  @shards.filter(shard => shard.sides[crack] == :right).flat_map(shard => {
    shift = shard.shift(@site.faults, slips)
    shard.edges.filter(edge => edge.crack == crack).map(edge => Piece {
      line: Segment { from: edge.line.from + shift, to: edge.line.to + shift },
      sides: shard.sides,
    })
  })
}

// Whether there's rock at a point, and not sky.
pub fn Mountain.has_rock_at(self, point: Vector, slips: [F64]) -> Bool {
  @shards.any(shard => {
    home = point - shard.shift(@site.faults, slips)
    shard.has(home) and @land.is_rock(home)
  })
}

// Each place where a footprint doesn't follow on from the one before it.
pub fn Mountain.trail_breaks(self, slips: [F64]) -> List<Vector> {
  shifts = @shards.map(shard => shard.shift(@site.faults, slips))
  var breaks = List<Vector>()
  for i in 1..@trail.size {
    (last, next) = (@trail[i - 1], @trail[i])
    if shifts[last.shard] != shifts[next.shard] {
      breaks.push((last.home + shifts[last.shard]).toward(next.home + shifts[next.shard], 0.5))
    }
  }

  breaks
}

// How far a footprint is out of step with the one before it, at the worst of those breaks.
pub fn Mountain.widest_break(self, slips: [F64]) -> F64 {
  shifts = @shards.map(shard => shard.shift(@site.faults, slips))
  var widest = 0.0
  for i in 1..@trail.size {
    widest = max(widest, shifts[@trail[i - 1].shard].distance_to(shifts[@trail[i].shard]))
  }

  widest
}

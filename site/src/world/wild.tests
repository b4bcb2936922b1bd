import crc { crc32 }
import ../rules/cliff { Cliff }
import ./land { section }
import ./mountain { slips_of }
import ./place { Place }
import ./vector { Vector }

test "a wild cliff is fair, and has the faults that were asked for" {
  // With seven faults, 87978 begins with a few that hardly any others can follow.
  seed = each(0, 1, 4242, 87_978, 99_999)
  count = each(2..=7)
  site = wild_site(seed, count)
  expect site.faults.size == count and is_fair(Mountain(site))
  expect site == wild_site(seed, count)

  // Six of these are passed over when a cliff is dealt, for a jog that can be too faint.
  passed_over = match (seed, count) {
    (0, 5) | (1, 7) | (4242, 7) | (87_978, 6) | (87_978, 7) => 1
    (87_978, 4) => 2
    else => 0
  }

  expect deal_site(seed, count) == wild_site(WildSeed(seed + passed_over), count)
}

fn opened_by(code: Str) -> Site { (Place.parse(code) else panic("not a link")).site() }

// A line for the site, and then one for each fault, oldest first.
fn describe(site: Site) -> List<Text> {
  heading = "{site.name}: {site.seed} {site.scenery.name} {site.species.name} {site.bedding.name}"
  [heading] + site.faults.map(it => "{it.through.x} {it.through.y} {it.lean.name} {it.throw}")
}

// The shape of a site's land, to the nearest tenth.
fn survey(site: Site) -> List<Text> {
  land = Mountain(site).land
  beds = land.beds.map(bed => "{bed.top.to_fixed(1)} {bed.rock.name}")
  beds + List.filled_by(21, i => {
    (x, print) = (F64(i) * 50.0, land.footprint(i))
    [land.skyline(x), land.fold(x), print.x, print.y].map(it => it.to_fixed(1)).join(" ")
  })
}

fn checksum(lines: [Text]) -> u32 { crc32(0, lines.join("\n")) }

// Fifty seeds from all over the range.
fn sample(count: Int) -> List<Site> { List.filled_by(50, i => opened_by("{count}-{i * 2003}")) }

// These three pin what the links that people have already shared open. If one fails, a change to
// the generator, to fairness or to the land has altered those cliffs, so don't copy in the new
// answer. Give the new kind of cliff a new form of link.

test "a link opens the cliff that it has always opened" {
  expect describe(opened_by("2-0")) == [
    "Lantern Butte: 0 painted ceratopsian varied",
    "267 391 upright 3",
    "218 454 shallow_left 4",
  ]

  expect describe(opened_by("5-4242")) == [
    "Echo Scar: 4242 canyon theropod varied",
    "391 401 shallow_left -4",
    "411 418 steep_left 2",
    "704 432 right -4",
    "473 473 upright -3",
    "563 422 left -2",
  ]

  expect describe(opened_by("7-99999")) == [
    "Lantern Butte: 99999 canyon theropod repeating",
    "411 422 steep_right 2",
    "509 404 shallow_right -3",
    "188 425 left 3",
    "457 461 right 2",
    "348 448 upright -2",
    "273 414 steep_left -2",
    "445 385 shallow_left -4",
  ]
}

test "three hundred links keep their names and their faults" {
  set_time_limit(120s)
  (count, pinned) = each(
    (2, 2075402845),
    (3, 2973402684),
    (4, 2432785593),
    (5, 3018859025),
    (6, 4272703293),
    (7, 592501530),
  )

  expect checksum(sample(count).flat_map(describe)) == pinned
}

test "fifty links keep their beds, their skylines and their trails" {
  expect checksum(sample(2).flat_map(survey)) == 3673041265
}

test "a cliff isn't dealt if a crack that runs straight from top to bottom is refused" {
  // At 3-7 two later faults shift a short piece out of the oldest crack, which is upright. What's
  // above it and what's below it still meet, in one line at x = 351.
  site = wild_site(7, 3)
  cliff = Cliff(site.faults)
  dots = Mountain(copy site).dots(slips_of(cliff), section).filter(dot => dot.crack == 0)
  for y in 160..680 by 10 {
    expect dots.any(dot => dot.at.distance_to(Vector { x: 351.0, y: F64(y) }) < 10.0)
  }

  expect not cliff.is_unbroken(0)
  expect deal_site(7, 3) != site
}

test "a cliff isn't dealt if a refused crack runs from the sky to its foot, but its link opens it" {
  (seed, name) = each((1001, "Echo Tor"), (1335, "Flint Crag"), (1372, "Ember Ridge"))
  expect opened_by("7-{seed}").name == name
  expect deal_site(seed, 7).seed != seed
}

test "a cliff isn't dealt if such a crack only reaches the sky beyond the section's side" {
  expect deal_site(864, 3).seed != 864
}

test "a cliff is dealt though a refused crack ends on the fault that cuts it, under the sky" {
  expect deal_site(87, 4).seed == 87
}

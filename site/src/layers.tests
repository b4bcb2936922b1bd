// Reads the layers back from the canvas, and compares them with where the slow model has them.
import test_tabs { BrowserTab, TestColor, wait }
import ./helpers { color, mend, open_game, slide }
import ./paint/palette { palette_of }
import ./world/charted { charted }
import ./world/land { Land }
import ./world/model { face_of, is_in_view, place_of }
import ./world/site { Site }
import ./world/vector { Vector }

with test_tabs

// A line that follows the fold through one bed, below the shadow at its top.
data Stripe { depth: F64, color: TestColor }

fn from_hex(code: Str) -> TestColor {
  rgb = code[1..].parse_digits(16) else panic("not a color")
  TestColor { r: Int(rgb / 65536), g: Int(rgb / 256 % 256), b: Int(rgb % 256), a: 255 }
}

fn stripes_of(site: Site, land: Land) -> List<Stripe> {
  List.filled_by(land.beds.size - 1, i => Stripe {
    depth: (land.beds[i].top + 5.0 + land.beds[i + 1].top) / 2.0,
    color: from_hex(palette_of(site.scenery).color_of(land.beds[i])),
  })
}

// The homes of a few grains of a stripe, from just beside `x` to a little way off in `direction`.
// One of them should be clear of specks, fossils and seams.
fn patch(land: Land, stripe: Stripe, x: F64, direction: F64) -> List<Vector> {
  List.filled_by(12, i => {
    across = x + direction * (8.0 + F64(i) * 3.0)
    Vector { x: across, y: stripe.depth + land.fold(across) }
  })
}

// The ground casts a shade on the rock that's just under it.
fn is_deep(land: Land, home: Vector) -> Bool { land.is_rock(home - Vector { y: 35.0 }) }

// Shale is so thick with pale dashes that none of it may be quite the bed's own color.
fn shows(tab: BrowserTab, stripe: Stripe, points: [Vector]) -> Bool {
  points.any(point => {
    (found, own) = (color(tab, point.x, point.y), stripe.color)
    [found.r - own.r, found.g - own.g, found.b - own.b].all(paler => 0 <= paler <= 8)
  })
}

// For each stripe that a crack runs through, whether it's drawn on both sides, where it was laid
// down.
fn meetings(tab: BrowserTab, site: Site, crack: Int) -> List<Bool> {
  land = Land(site.seed, site.bedding)
  face = face_of(site, land, crack)
  stripes_of(site, land).filter_map(stripe => {
    crossing = try face.first_where(home => (home.y - land.fold(home.x) - stripe.depth).abs() < 1.5)
    sides = [-1.0, 1.0].map(direction => patch(land, stripe, crossing.x, direction))
    is_readable = sides.all(side => side.all(home => is_in_view(home) and is_deep(land, home)))
    if is_readable { sides.all(side => shows(tab, stripe, side)) } else { none }
  })
}

test "in a mended cliff, the layers meet across every crack" {
  set_time_limit(120s)

  // Between them, these have each scenery, each bedding and each lean.
  chapter = each(2, 4, 5, 7, 9)
  site = charted[chapter - 1]
  tab = open_game("/?cliff={chapter}")
  mend(tab, site)
  wait(1s)
  tab.type("History", "0")
  wait(2s)
  for crack in 0..site.faults.size {
    met = meetings(tab, site, crack)
    expect met.size >= 6 and not met.has(false)
  }
}

test "one step from home, the layers don't meet" {
  tab = open_game()
  slide(tab, "a", -2)
  wait(2s)
  expect meetings(tab, charted[0], 0).count(has_met => not has_met) >= 3
}

test "in a cliff that's still broken, each layer is drawn where the slips have taken it" {
  set_time_limit(120s)
  site = charted[1]
  land = Land(site.seed, site.bedding)
  (slides, slips) = each<(List<(Str, Int)>, List<Int>)>(
    ([], [3, -3]),
    ([("a", 1)], [3, -2]),
    ([("a", 3), ("b", 2)], [5, 0]),
  )

  tab = open_game("/?cliff=2")
  for (letter, steps) in slides { slide(tab, letter, steps) }
  wait(2s)
  var read = 0
  for stripe in stripes_of(site, land) {
    for x in [120.0, 320.0, 470.0, 620.0, 820.0] {
      homes = patch(land, stripe, x, 1.0)
      points = homes.map(home => place_of(site.faults, slips, home))
      if homes.all(home => is_deep(land, home)) and points.all(is_in_view) {
        expect shows(tab, stripe, points)
        read += 1
      }
    }
  }

  expect read >= 40
}

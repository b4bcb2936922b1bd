import ../world/charted { charted }
import ../world/fairness { reachable }
import ../world/made { made_at, quake }
import ../world/model { faces_of, is_in_view, place_of }
import ../world/site { Site }
import ../world/wild { wild_site }

test "each crack has a tag in every position, and pressing the tag finds that crack" {
  mountain = Mountain(charted[each(0..charted.size)])
  for cliff in reachable(Cliff(mountain.site.faults)) {
    for crack, spot in tag_spots(mountain, cliff) {
      expect crack_near(mountain, cliff, spot else panic("no tag"), 20.0) == crack
    }
  }
}

test "a press on any part of a crack finds one, and never a broken one in place of the latest" {
  set_time_limit(120s)
  site = charted[each(0..charted.size)]
  mountain = Mountain(copy site)
  var cliff = Cliff(site.faults)
  while cliff.latest_break() is some(latest) {
    slips = cliff.slips.map(slip => Int(slip))
    for crack in 0..site.faults.size {
      points = faces_of(site, mountain.land, crack).map(home => place_of(site.faults, slips, home))
      for i in 3..points.size - 3 by 10 {
        // A speck of rock that's under 12 long doesn't show as part of a crack.
        point = points[i]
        if not is_in_view(point) or points[i - 3].distance_to(points[i + 3]) > 12.1 { continue }
        found = crack_near(mountain, cliff, point, 17.0)
        expect found is some(it) and (crack != latest or cliff.is_unbroken(it))
      }
    }

    expect cliff.slide(latest, -cliff.slips[latest])
  }
}

test "a crack can't be picked in the sky, or from far away" {
  // The first cliff's crack goes through (530, 430), and 5 across for each 12 down.
  mountain = Mountain(charted[0])
  cliff = Cliff(mountain.site.faults)
  expect crack_near(mountain, cliff, Vector { x: 545.0, y: 430.0 }, 20.0) == 0
  expect crack_near(mountain, cliff, Vector { x: 560.0, y: 430.0 }, 20.0) is none
  expect crack_near(mountain, cliff, Vector { x: 360.0, y: 22.0 }, 20.0) is none
}

test "where cracks meet, the press goes to the one that can slide, and last to a mended one" {
  // The older crack's upper piece ends on the younger at (402, 528). This point is on that piece,
  // and 7 from the younger crack.
  mountain = Mountain(charted[1])
  var cliff = Cliff(mountain.site.faults)
  expect crack_near(mountain, cliff, Vector { x: 399.5, y: 520.5 }, 20.0) == 1

  // Once the younger is mended, they cross at (429, 501). This point is on the younger.
  expect cliff.slide(1, 3)
  expect crack_near(mountain, cliff, Vector { x: 439.0, y: 491.0 }, 20.0) == 0
}

test "the letters run from left to right, whatever the cracks' ages" {
  mountain = Mountain(charted[each(0..charted.size)])
  spots = tag_spots(mountain, Cliff(mountain.site.faults)).filter_map(spot => spot)
  letters = lettering(mountain)
  expect letters.sorted() == List.filled_by(spots.size, crack => crack)
  for i in 1..letters.size { expect spots[letters[i - 1]].x <= spots[letters[i]].x }
}

test "a tag isn't put where another crack joins its own, at the foot of the cliff" {
  // Here the latest crack is joined by an older one at (432, 643).
  site = wild_site(43, 7)
  spot = tag_spots(Mountain(copy site), Cliff(site.faults))[6] else panic("no tag")
  expect spot.distance_to(Vector { x: 432.0, y: 643.0 }) > 26.0
}

test "each unmended crack's tag is on that crack, and touches no other" {
  set_time_limit(120s)
  count = each(2..=7)
  for seed in 0..12 { expect_clear_tags(wild_site(seed, count)) }
}

test "the charted cliffs' tags touch no other crack either" {
  expect_clear_tags(charted[each(0..charted.size)])
}

// A tag's radius is 13 on a large screen, and 26 on the smallest.
fn expect_clear_tags(site: Site) {
  mountain = Mountain(copy site)
  faces = List.filled_by(site.faults.size, crack => faces_of(site, mountain.land, crack))
  var cliff = Cliff(site.faults)
  while cliff.latest_break() is some(latest) {
    slips = cliff.slips.map(slip => Int(slip))
    spots = tag_spots(mountain, cliff)
    for crack, face in faces {
      points = face.map(home => place_of(site.faults, slips, home))
      for owner in 0..=latest {
        spot = spots[owner] else panic("no tag")
        expect points.any(point => point.distance_to(spot) < 26.0) == (owner == crack)
      }
    }

    expect cliff.slide(latest, -cliff.slips[latest])
  }
}

test "a made crack at the very edge of the section has a tag, and its letter is in order" {
  (x, letters) = each((15, [1, 0]), (985, [0, 1]))
  mountain = Mountain(made_at(1, [quake(500, :upright, 2), quake(x, :upright, 2)]).plan.site())
  expect tag_spots(mountain, Cliff(mountain.site.faults)).map(spot => spot?.x) == [500.0, F64(x)]
  expect lettering(mountain) == letters
}

import ../world/charted { charted }
import ../world/fairness { reachable }

test "each crack has a tag in every position, and pressing the tag finds that crack" {
  mountain = Mountain(charted[each(0..charted.size)])
  for cliff in reachable(Cliff(mountain.site.faults)) {
    for crack, spot in tag_spots(mountain, cliff) {
      expect crack_near(mountain, cliff, spot else panic("no tag"), 20.0) == crack
    }
  }
}

test "a crack can't be picked in the sky, or from far away" {
  // The first cliff's crack goes through (530, 430), and 5 across for each 12 down.
  mountain = Mountain(charted[0])
  cliff = Cliff(mountain.site.faults)
  expect crack_near(mountain, cliff, Vector { x: 545.0, y: 430.0 }, 20.0) == 0
  expect crack_near(mountain, cliff, Vector { x: 560.0, y: 430.0 }, 20.0) is none
  expect crack_near(mountain, cliff, Vector { x: 360.0, y: 22.0 }, 20.0) is none
}

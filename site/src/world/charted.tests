import ./fairness { is_fair }
import ./mountain { Mountain }

test "every charted cliff is fair in every position that a player can reach" {
  expect charted.filter(site => not is_fair(Mountain(site))).map(site => site.name) == []
}

test "the expedition never gets easier" {
  expect charted.map(site => site.faults.size) == [1, 2, 3, 3, 3, 4, 5, 6, 7]
}

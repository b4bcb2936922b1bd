test "the faults break oldest first, and are repaired latest first" {
  expect acts(2)[6..] == [:quake(0), :quake(1), :repair(1), :repair(0), :today]
}

test "in the replay too, a crack only moves while it's unbroken" {
  for tenth in 0..500 {
    cue = cue_at(4, F64(tenth) / 10.0)
    shares = List.filled_by(4, crack => cue.share_slipped(crack))
    if shares.find_where(share => 0.0 < share < 1.0) is some(moving) {
      expect shares[..moving].all(it => it == 1.0) and shares[moving + 1..].all(it => it == 0.0)
    }
  }
}

expect running_time(3).is_near(37.2, 1e-9)
expect cue_at(3, -1.0) == Cue { act: :reveal, progress: 0.0 }
expect cue_at(3, 999.0) == Cue { act: :today, progress: 1.0 }

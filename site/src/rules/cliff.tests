import ./fault { Lean, Point }

fn fault_of(lean: Lean, throw: Slip) -> Fault {
  Fault { through: Point { x: 500, y: 400 }, lean, throw }
}

fn crossed_pair() -> Cliff { Cliff([fault_of(:right, 2), fault_of(:left, -3)]) }

test "the older of two cracks can't slide until the younger is undone" {
  var cliff = crossed_pair()
  expect not cliff.slide(0, -2)
  expect cliff.slide(1, 2)
  expect not cliff.is_unbroken(0)
  expect cliff.slide(1, 1)
  expect not cliff.is_whole()
  expect cliff.slide(0, -2)
  expect cliff.is_whole()
}

test "sliding the older crack puts a jog in the younger one" {
  var cliff = crossed_pair()
  expect cliff.slide(1, 3) and cliff.slide(0, 1)
  expect not cliff.slide(1, 1)
  expect cliff.slide(0, -1) and cliff.slide(1, -3)
  expect cliff == crossed_pair()
}

test "parallel cracks never cut each other" {
  var cliff = Cliff([fault_of(:right, 2), fault_of(:right, -3)])
  expect cliff.slide(0, -2) and cliff.slide(1, 3) and cliff.is_whole()
}

test "a block stops six steps from home, however hard it's pushed" {
  var cliff = crossed_pair()
  expect not cliff.slide(1, -4) and not cliff.slide(1, 10)
  expect not cliff.slide(1, Int.min_value()) and not cliff.slide(1, Int.max_value())
  expect cliff.slide(1, -3) and cliff.slips == [2, -6]
}

test "after any slides, undoing the latest breaks mends the cliff" (
  faults: List<Fault>,
  slides: List<(u8, Slip)>,
) {
  if faults.is_empty() { return }
  var cliff = Cliff(faults)
  for (crack, steps) in slides { _ = cliff.slide(Int(crack) % faults.size, steps) }
  for _ in faults {
    if cliff.latest_break() is some(crack) { expect cliff.slide(crack, -cliff.slips[crack]) }
  }

  expect cliff.is_whole()
}

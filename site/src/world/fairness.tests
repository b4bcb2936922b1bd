import ../rules/fault { Fault, Lean, Point }
import ./site { Site }
import ./wild { wild_site }

fn fault_at(x: Int, lean: Lean, throw: Slip) -> Fault {
  Fault { through: Point { x, y: 440 }, lean, throw }
}

fn mountain_of(faults: [Fault]) -> Mountain {
  Mountain(Site { name: "", note: "", seed: 1, scenery: :coast, species: :theropod, faults })
}

test "two cracks that cross in the middle are fair" {
  expect is_fair(mountain_of([fault_at(480, :right, 2), fault_at(520, :left, -3)]))
}

test "a crack whose only jog is out of sight isn't fair" {
  expect not is_fair(mountain_of([fault_at(200, :steep_right, 2), fault_at(800, :steep_left, 2)]))
}

test "two slips on one line that cancel out aren't fair" {
  // This is the exception in `a_refused_crack_has_a_jog`.
  faults = [fault_at(480, :right, 2), fault_at(520, :left, 3), fault_at(520, :left, -3)]
  expect not Cliff(faults).is_unbroken(0) and not is_fair(mountain_of(faults))
}

// The next tests try one condition at a time, on a cliff that fails it and one that passes.

test "a jog has to be 8 wide" {
  // In some position, the widest jog that shows is 7.85 in the first, and 8.31 in the second.
  narrow = [
    fault_at(510, :shallow_right, -4), fault_at(750, :left, -2), fault_at(610, :steep_right, -2),
  ]
  wide = [
    fault_at(510, :left, 2), fault_at(700, :shallow_left, 3), fault_at(230, :shallow_right, 1),
  ]
  expect not is_fair(mountain_of(narrow)) and is_fair(mountain_of(wide))
}

test "a jog needs three dots beyond it, and two are too few" {
  expect not is_fair(mountain_of([fault_at(270, :steep_right, -2), fault_at(390, :steep_left, 3)]))
  expect is_fair(mountain_of([fault_at(270, :steep_right, -2), fault_at(380, :steep_left, 3)]))
}

test "a crack needs twenty dots in view, and nineteen are too few" {
  expect not is_fair(mountain_of([fault_at(980, :steep_right, -3)]))
  expect is_fair(mountain_of([fault_at(20, :steep_left, -2)]))
}

test "parallel cracks need room between them" {
  expect is_fair(mountain_of([fault_at(400, :upright, 2), fault_at(600, :upright, 2)]))
  expect not is_fair(mountain_of([fault_at(400, :upright, 2), fault_at(420, :upright, 2)]))
  expect is_fair(mountain_of([fault_at(400, :upright, 2), fault_at(425, :upright, 2)]))
  expect not is_fair(mountain_of([fault_at(400, :upright, 2), fault_at(424, :upright, 2)]))
}

test "a cliff isn't fair if its trail can look whole before it's mended" {
  // Both cracks pass between the prints at 406 and 464, so opposite slips hide each other.
  mountain = mountain_of([fault_at(415, :upright, 2), fault_at(455, :upright, 3)])
  expect mountain.trail_breaks([3.0, -3.0]).is_empty() and not is_fair(mountain)
  expect is_fair(mountain_of([fault_at(415, :upright, 2), fault_at(470, :upright, 3)]))
}

test "a cliff isn't fair if its trail can break out of sight" {
  expect not is_fair(mountain_of([fault_at(40, :shallow_right, 1)]))
  expect is_fair(mountain_of([fault_at(140, :shallow_right, 1)]))
}

test "a crack that's outside the section isn't fair" {
  expect not is_fair(mountain_of([fault_at(1100, :upright, 2)]))
}

test "each crack has 13 positions, which multiply only if the cracks are parallel" {
  expect reachable(Cliff([fault_at(400, :right, 2), fault_at(600, :left, 2)])).size == 13 + 12
  expect reachable(Cliff([fault_at(400, :right, 2), fault_at(600, :right, 2)])).size == 13 * 13
}

test "the trail breaks where a crack has slipped" {
  // The prints on each side of the cracks are at 290 and 348, and at 696 and 754.
  mountain = mountain_of([fault_at(300, :upright, 2), fault_at(700, :upright, -3)])
  expect mountain.trail_breaks([2.0, -3.0]).map(at => at.x) == [319.0, 725.0]
  expect mountain.trail_breaks([0.0, 1.0]).map(at => at.x) == [725.0]
  expect mountain.trail_breaks([0.0, 0.0]).is_empty()
}

test "a flaw says what would mislead the player, and which cracks are to blame" {
  (faults, flaw) = each<(List<Fault>, Flaw?)>(
    ([fault_at(480, :right, 2), fault_at(520, :left, -3)], none),
    ([fault_at(980, :steep_right, -3)], :hardly_shows(0)),
    ([fault_at(200, :upright, 2), fault_at(800, :steep_right, 2)], :looks_straight(0)),
    ([fault_at(400, :upright, 2), fault_at(420, :upright, 2)], :too_close(0, 1)),
    ([fault_at(415, :upright, 2), fault_at(455, :upright, 3)], :trail_looks_whole),
    ([fault_at(40, :shallow_right, 1)], :trail_breaks_unseen),
  )

  expect find_flaw(mountain_of(faults)) == flaw
}

test "a cliff that only an old link would open has a flaw" {
  (count, seed, flaw) = each((5, 954, Flaw.trail_looks_whole), (3, 7, Flaw.looks_straight(0)))
  mountain = Mountain(wild_site(seed, count))
  expect is_fair(mountain) and find_flaw(mountain) == flaw
}

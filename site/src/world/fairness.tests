import ../rules/fault { Fault, Lean, Point }
import ./site { Site }

fn fault_at(x: Int, lean: Lean, throw: Slip) -> Fault {
  Fault { through: Point { x, y: 440 }, lean, throw }
}

fn mountain_of(faults: [Fault]) -> Mountain {
  Mountain(Site { name: "", note: "", seed: 1, scenery: :coast, species: :theropod, faults })
}

test "two cracks that cross in the middle are fair" {
  expect is_fair(mountain_of([fault_at(480, :right, 2), fault_at(520, :left, -3)]))
}

test "a crack whose only jog is out of sight isn't fair" {
  expect not is_fair(mountain_of([fault_at(200, :steep_right, 2), fault_at(800, :steep_left, 2)]))
}

test "parallel cracks need room between them" {
  expect is_fair(mountain_of([fault_at(400, :upright, 2), fault_at(600, :upright, 2)]))
  expect not is_fair(mountain_of([fault_at(400, :upright, 2), fault_at(420, :upright, 2)]))
}

test "a crack that's outside the section isn't fair" {
  expect not is_fair(mountain_of([fault_at(1100, :upright, 2)]))
}

test "each crack has 13 positions, which multiply only if the cracks are parallel" {
  expect reachable(Cliff([fault_at(400, :right, 2), fault_at(600, :left, 2)])).size == 13 + 12
  expect reachable(Cliff([fault_at(400, :right, 2), fault_at(600, :right, 2)])).size == 13 * 13
}

test "the trail breaks where a crack has slipped" {
  // The prints on each side of the cracks are at 290 and 348, and at 696 and 754.
  mountain = mountain_of([fault_at(300, :upright, 2), fault_at(700, :upright, -3)])
  expect mountain.trail_breaks([2.0, -3.0]).map(at => at.x) == [319.0, 725.0]
  expect mountain.trail_breaks([0.0, 1.0]).map(at => at.x) == [725.0]
  expect mountain.trail_breaks([0.0, 0.0]).is_empty()
}

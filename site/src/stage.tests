import math { pi }
import test_tabs { BrowserTab, css, wait }
import ./helpers {
  color, column, drag, mend, mismatches, open_game, open_game_in, pixel, point, remark, score,
  slide, stars, touch,
}
import ./play/tags { tag_spots }
import ./rules/cliff { Cliff }
import ./world/charted { charted }
import ./world/mountain { Mountain }

with test_tabs

// The first cliff's crack goes through (530, 430). Each step of a drag is 10 across and 24 down,
// and the block on the right starts three steps too low.

test "the first screen shows sky above, and a dark crack in the rock" {
  tab = open_game()
  sky = color(tab, 640.0, 5.0)
  expect sky.b > sky.r
  expect color(tab, 530.0, 430.0).r < 70
}

test "the block that's held follows the pointer, and the other stays still" {
  tab = open_game()
  (left, right) = (column(tab, 200.0, 340.0), column(tab, 800.0, 420.0))
  point(tab, 540.0, 430.0)
  tab.pointer_down()
  point(tab, 520.0, 382.0)
  wait(1s)
  expect mismatches(column(tab, 200.0, 340.0), left) == 0
  expect mismatches(column(tab, 780.0, 372.0), right) <= 1
  expect mismatches(column(tab, 800.0, 420.0), right) >= 4
}

test "sliding a block away and back restores the picture exactly" {
  tab = open_game()
  before = column(tab, 800.0, 420.0)
  drag(tab, (540.0, 430.0), (20.0, 48.0))
  wait(3s)
  expect column(tab, 800.0, 420.0) != before
  drag(tab, (700.0, 430.0), (-20.0, -48.0))
  wait(3s)
  expect column(tab, 800.0, 420.0) == before
}

test "a touch that's interrupted puts the block back" {
  tab = open_game()
  before = column(tab, 800.0, 420.0)
  (from, to) = (pixel(tab, 540.0, 430.0), pixel(tab, 510.0, 358.0))
  tab.finger_down(css("#cliff"), from.0, from.1)
  tab.finger_move(css("#cliff"), to.0, to.1)
  wait(1s)
  expect column(tab, 800.0, 420.0) != before
  tab.cancel_touch()
  wait(3s)
  expect column(tab, 800.0, 420.0) == before
}

test "a broken crack turns red and shakes the ground, which then settles where it was" {
  tab = open_game("/?cliff=2")
  before = column(tab, 100.0, 330.0)
  tab.click("Crack B")
  wait(200ms)
  expect column(tab, 100.0, 330.0) != before
  wait(1s)
  expect column(tab, 100.0, 330.0) == before

  // The crack's upper piece has been carried from (400, 430) to (373, 457), and this is further up
  // it.
  expect color(tab, 323.0, 337.0).r > 200
}

test "a drag is dropped if the window loses the focus" {
  tab = open_game()
  point(tab, 540.0, 430.0)
  tab.pointer_down()
  point(tab, 510.0, 358.0)
  tab.hide()
  tab.show()
  tab.pointer_up()
  expect score(tab) == ["1 break in the trail", "0 slides, par 1"]
}

test "the right button picks no crack, where the left one does" {
  (x, y, picked) = each((610.0, 330.0, "Crack A"), (323.0, 337.0, "Crack B"))
  tab = open_game("/?cliff=2")
  point(tab, x, y)
  tab.right_click(css("#cliff"))
  expect remark(tab) == charted[1].note and tab.attribute(picked, "aria-pressed") == "false"
  point(tab, x, y)
  tab.pointer_down()
  expect tab.attribute(picked, "aria-pressed") == "true"
}

test "the right button doesn't let go of a block that's been nudged" {
  tab = open_game()
  tab.press("a")
  tab.press("up")
  point(tab, 800.0, 430.0)
  tab.right_click(css("#cliff"))
  expect score(tab)[1] == "0 slides, par 1" and tab.is_enabled("Let go")
}

test "a second finger on a broken crack neither spoils a drag nor costs a star" {
  tab = open_game("/?cliff=2")
  (from, to) = (pixel(tab, 610.0, 330.0), pixel(tab, 556.0, 384.0))
  stray = pixel(tab, 323.0, 337.0)
  tab.finger_down(css("#cliff"), from.0, from.1)
  tab.finger_down(css("#cliff"), stray.0, stray.1, finger: 2)
  tab.finger_up(finger: 2)
  tab.finger_move(css("#cliff"), to.0, to.1)
  tab.finger_up()
  slide(tab, "b", -3)
  expect stars(tab) == "3 of 3 stars"
}

test "a finger can mend a cliff on a phone" {
  tab = open_game()
  tab.resize(390, 780, pixel_ratio: 3.0)
  (from, to) = (pixel(tab, 550.0, 430.0), pixel(tab, 520.0, 358.0))
  tab.finger_down(css("#cliff"), from.0, from.1)
  tab.finger_move(css("#cliff"), to.0, to.1)
  tab.finger_up()
  expect stars(tab) == "3 of 3 stars"
}

test "each crack has its tag, and the picked one's is lit" {
  tab = open_game("/?cliff=2")
  tab.press("b")
  wait(1s)

  // Each point is inside a tag, to the right of its letter. Crack B is the older.
  site = charted[1]
  spots = tag_spots(Mountain(site), Cliff(site.faults)).filter_map(spot => spot)
  expect spots.map(spot => color(tab, spot.x + 9.0, spot.y).r) == [255, 28]
}

test "a press on the straight crack that strays onto a broken one costs no star" {
  // The older crack's upper piece ends on the younger at (402, 528).
  tab = open_game("/?cliff=2")
  point(tab, 402.0, 524.0)
  tab.pointer_down()
  expect remark(tab) == "Crack A runs unbroken. Drag either block along it."
  point(tab, 397.0, 513.0)
  tab.pointer_up()
  expect remark(tab) == "Crack A runs unbroken. Drag either block along it."
  mend(tab, charted[1])
  expect stars(tab) == "3 of 3 stars"
}

test "a crack can be picked where only the block on its left has rock" {
  // Once crack A is mended, B's left block stands three steps clear of the ground on its right.
  tab = open_game("/?cliff=2")
  slide(tab, "a", 3)
  wait(1s)
  drag(tab, (280.0, 143.0), (30.0, 72.0))
  expect score(tab) == ["2 slides, par 2", "No wrong crack, no hint"]
}

test "on a phone, a tap that slips a few pixels only picks the crack" {
  slip = each((2.0, 5.0), (0.0, 7.0))
  tab = open_game_in(390, 844)
  touch(tab, pixel(tab, 535.0, 430.0), [slip])
  expect score(tab)[1] == "0 slides, par 1"
  expect tab.attribute("Crack A", "aria-pressed") == "true"
}

test "on a phone, a finger that goes a little further slides one step" {
  tab = open_game_in(390, 844)
  touch(tab, pixel(tab, 535.0, 430.0), [(-4.0, -9.0)])
  expect score(tab)[1] == "1 slide, par 1"
  slide(tab, "a", -2)
  expect stars(tab) == "2 of 3 stars"
}

// Eight offsets of this length, all the way round. The last runs along the first cliff's crack.
fn compass(pixels: F64) -> List<(F64, F64)> {
  List.filled_by(8, i => {
    angle = (F64(i) + 2.5) * pi / 4.0
    (pixels * angle.cos(), pixels * angle.sin())
  })
}

test "in any window, a finger or a mouse that slips 8 pixels in any direction slides nothing" {
  set_time_limit(120s)
  (width, height) = each((320, 320), (320, 568), (390, 844), (667, 375), (820, 1100), (1280, 800))
  tab = open_game_in(width, height)
  start = pixel(tab, 535.0, 430.0)
  touch(tab, start, compass(8.0))
  tab.point_at(css("#cliff"), start.0, start.1)
  tab.pointer_down()
  for (x, y) in compass(8.0) { tab.point_at(css("#cliff"), start.0 + x, start.1 + y) }
  tab.pointer_up()
  expect score(tab)[1] == "0 slides, par 1"
  expect remark(tab) == "Crack A runs unbroken. Drag either block along it."
}

test "a tap has 8 pixels of room or 13 units, whichever is more, and a drag that returns isn't one" {
  // While A is loose, only a tap picks B. In the large window, 13 units are just over 17 pixels.
  (width, height, pixels, picked) = each(
    (390, 844, 8.0, "Crack B"),
    (390, 844, 8.5, "Crack A"),
    (1600, 1000, 17.0, "Crack B"),
    (1600, 1000, 17.5, "Crack A"),
  )

  tab = open_game_in(width, height, address: "/?cliff=2")
  tab.press("a")
  touch(tab, pixel(tab, 323.0, 337.0), [(0.0, pixels), (0.0, 0.0)])
  expect tab.attribute(picked, "aria-pressed") == "true" and score(tab)[1] == "0 slides, par 2"
}

test "a finger can slide a single step in a window that's 320 wide, however short" {
  // In the shortest, a step is under 5 pixels, so the finger has to go past it and come back.
  (height, path) = each<(Int, List<(F64, F64)>)>(
    (568, [(-4.0, -9.0)]),
    (320, [(-4.0, -9.0)]),
    (250, [(-4.0, -9.0), (-2.0, -4.0)]),
  )

  tab = open_game_in(320, height)
  touch(tab, pixel(tab, 535.0, 430.0), path)
  slide(tab, "a", -2)
  expect score(tab) == ["2 slides, par 1", "No wrong crack, no hint"]
}

test "the block stays under the pointer, however slowly it's dragged" {
  rest = each(1s, 0s, 200ms, 5s)
  tab = open_game_in(1280, 800)
  point(tab, 535.0, 430.0)
  tab.pointer_down()
  for (x, y, steps) in [
    (525.0, 406.0, "1 step"), (515.0, 382.0, "2 steps"), (505.0, 358.0, "3 steps"),
  ] {
    point(tab, x, y)
    wait(rest)
    expect remark(tab) == "The right block is {steps} up. Let go to leave it there."
  }

  tab.pointer_up()
  expect score(tab) == ["1 slide, par 1", "No wrong crack, no hint"]
}

test "on a phone, a tap picks a crack from 15 pixels to its left, and not from 45" {
  (left, picked) = each<(F64, List<Text>)>((15.0, ["A"]), (45.0, []))
  tab = open_game_in(390, 844, address: "/?cliff=2")
  expect picked_by_tap(tab, left) == picked
}

test "a finger reaches a crack from the same number of pixels away, on any screen" {
  set_time_limit(120s)

  // The crack is at 45 degrees, so these taps are 24 and 20 pixels from it.
  (width, height) = each((320, 568), (390, 844), (820, 1100), (1600, 1000))
  tab = open_game_in(width, height, address: "/?cliff=2")
  expect picked_by_tap(tab, 34.0) == []
  expect picked_by_tap(tab, 28.0) == ["A"]
}

// Taps some pixels to the left of a point on the second cliff's crack A.
fn picked_by_tap(tab: BrowserTab, left: F64) -> List<Text> {
  (x, y) = pixel(tab, 350.0, 580.0)
  touch(tab, (x - left, y), [])
  tab.texts(css(".cracks [aria-pressed=true]"))
}

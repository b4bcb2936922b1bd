import test_tabs { BrowserTab, TestColor, css, open_blank_tab, wait }
import ./helpers {
  color, column, drag, enter_workshop, hold, shake, mend, open_game, open_workshop, pixel, point,
  remark, rock, score, site_name, slide, touch,
}
import ./world/charted { charted }
import ./world/link { write_plan }
import ./world/made { echo_tor, plan_at, quake, seven_quakes, three_quakes }
import ./world/plan { Quake }

with test_tabs

test "two earthquakes leave the rock as the second cliff begins, and two undos make it whole" {
  set_time_limit(120s)
  tab = open_game("/?cliff=2")
  broken = rock(tab)
  enter_workshop(tab)
  whole = rock(tab)
  expect whole != broken and score(tab) == ["0 of 7 earthquakes"] and tab.is_disabled("Undo")
  shake(tab, three_quakes[..2])
  expect rock(tab) == broken and score(tab) == ["2 of 7 earthquakes"]
  tab.click("Undo")
  tab.press("ctrl+z")
  expect rock(tab) == whole and score(tab) == ["0 of 7 earthquakes"]
}

// The middle handle's color, beside its sign.
fn verdict_at(tab: BrowserTab, x: F64) -> TestColor { color(tab, x, 440.0) }

test "an unfair earthquake shows as unfair while it's held, and letting go changes nothing" {
  set_time_limit(120s)
  tab = open_workshop(2)
  shake(tab, three_quakes[..2])
  before = rock(tab)
  hold(tab, quake(700, :upright, 2))
  wait(1s)
  expect remark(tab).starts_with("Unfair at 2 steps. Once mended, this crack")
  expect verdict_at(tab, 700.0) == TestColor { r: 255, g: 160, b: 40, a: 255 }
  tab.press("enter")
  expect remark(tab).starts_with("Refused. Once mended") and rock(tab) == before
  expect score(tab) == ["2 of 7 earthquakes", "At 700, upright"]
  for _ in 0..10 { tab.click("Move left") }
  for _ in 0..2 { tab.click("Slide down") }
  wait(1s)
  expect remark(tab) == "The right block is 2 steps down. That's fair, so let go to make it."
  expect verdict_at(tab, 600.0) == TestColor { r: 70, g: 235, b: 130, a: 255 }
  tab.click("Let go")
  expect score(tab) == ["3 of 7 earthquakes"]
}

test "a refusal marks the crack that would be cut out of sight, until the line is adjusted" {
  set_time_limit(120s)
  tab = open_workshop(1)
  shake(tab, [quake(200, :upright, 2), quake(800, :steep_right, 2)])
  wait(2s)
  expect remark(tab)
    == "Refused. The marked crack could be cut out of sight, and still look straight."
  halo = color(tab, 204.0, 430.0)
  expect halo.r > 200 and halo.g < 110
  drag(tab, (800.0, 430.0), (-500.0, 0.0))
  wait(1s)
  expect color(tab, 204.0, 430.0) != halo and color(tab, 200.0, 430.0).r < 110

  // The upper knob is at (227, 255).
  drag(tab, (227.0, 255.0), (-60.0, 40.0))
  expect score(tab) == ["1 of 7 earthquakes", "At 300, right"]
  drag(tab, (600.0, 400.0), (36.0, 36.0))
  expect score(tab) == ["2 of 7 earthquakes"]
}

test "a crack too near a parallel one is refused, and so is a third in a row" {
  set_time_limit(120s)
  tab = open_workshop(1)
  shake(tab, [quake(300, :upright, 2), quake(310, :upright, 2)])
  expect remark(tab) == "Refused. The marked cracks could come close enough to pass for one."
  tab.press("escape")
  shake(tab, [quake(500, :upright, 2), quake(700, :upright, 2)])
  expect remark(tab) == "Refused. No more than two cracks in a row can lean the same way."
  expect score(tab)[0] == "2 of 7 earthquakes"
}

test "an earthquake is refused if an older crack would run straight through it, and that's marked" {
  set_time_limit(240s)
  tab = open_game("/?cliff=7-1001")
  enter_workshop(tab)
  shake(tab, echo_tor.quakes[..6])
  expect score(tab) == ["6 of 7 earthquakes"]
  shake(tab, echo_tor.quakes[6..])
  wait(2s)
  expect score(tab) == ["6 of 7 earthquakes", "At 319, left"]
  expect remark(tab)
    == "Refused. The marked crack could run straight through a later one, with no jog."

  // The sixth earthquake has carried the foot of the upright crack to 320.
  halo = color(tab, 324.0, 560.0)
  expect halo.r > 180 and halo.g < 110
}

const seven_at_most = "A cliff has seven earthquakes at most. Play it, or undo one."

test "seven earthquakes can be made, and the bar says why there's no eighth" {
  set_time_limit(240s)
  tab = open_workshop(1)
  shake(tab, seven_quakes)
  expect score(tab) == ["7 of 7 earthquakes"] and remark(tab) != seven_at_most
  drag(tab, (500.0, 300.0), (0.0, 300.0))
  expect score(tab) == ["7 of 7 earthquakes"] and remark(tab) == seven_at_most
}

test "on a phone, a finger draws a line and slides a block one step, where a tap makes nothing" {
  tab = open_workshop(1)
  tab.resize(320, 568)
  touch(tab, pixel(tab, 400.0, 270.0), [(0.0, 100.0)])
  touch(tab, pixel(tab, 700.0, 430.0), [(0.0, 8.0)])
  expect score(tab) == ["0 of 7 earthquakes", "At 400, upright"]
  touch(tab, pixel(tab, 700.0, 430.0), [(0.0, 9.0)])
  expect score(tab) == ["1 of 7 earthquakes"]
}

test "Escape, an interrupted touch or a window that loses the focus makes no earthquake" {
  tab = open_workshop(1)
  tab.press("left")
  (from, to) = (pixel(tab, 700.0, 430.0), pixel(tab, 700.0, 380.0))
  tab.finger_down(css("#cliff"), from.0, from.1)
  tab.finger_move(css("#cliff"), to.0, to.1)
  expect remark(tab).starts_with("The right block is 2 steps up.")
  match each(1, 2, 3) {
    1 => tab.press("escape")
    2 => tab.cancel_touch()
    else => tab.hide()
  }

  tab.show()
  expect score(tab) == ["0 of 7 earthquakes", "At 500, upright"] and tab.is_disabled("Undo")
}

test "the cliff that was left waits as it was, and none of the game's keys reach it" {
  tab = open_game("/?cliff=2")
  slide(tab, "a", 1)
  before = (tab.screen(), tab.stored(:local, "unfinished"))
  enter_workshop(tab)
  shake(tab, three_quakes[..1])
  for key in ["h", "b", "ctrl+z", "ctrl+z"] { tab.press(key) }
  tab.click("Start again")
  tab.click("Cliffs")
  tab.click(each("Back to the last cliff", "Crossbones Cove, 0 of 3 stars"))
  expect (tab.screen(), tab.stored(:local, "unfinished")) == before and tab.address() == "/?cliff=2"
}

test "the workshop is still, though it was entered during the replay's earthquake" {
  tab = open_game()
  mend(tab, charted[0])
  wait(25600ms)
  expect remark(tab) == "Earthquake 1 of 1: crack A slips 3 steps."
  enter_workshop(tab)
  wait(3s)
  before = column(tab, 530.0, 380.0)
  wait(400ms)
  expect column(tab, 530.0, 380.0) == before
}

fn open_draft(quakes: [Quake]) -> BrowserTab {
  tab = open_blank_tab()
  tab.store(:local, "draft", "\"{write_plan(plan_at(1, quakes))}\"")
  tab.visit("/?cliff=1&workshop")
  tab.set_frame_rate(5)
  tab
}

test "Surprise me adds one fair earthquake each time, in place of any line" {
  set_time_limit(120s)
  tab = open_workshop(3)
  for count in 1..=4 {
    hold(tab, quake(500, :upright, 1))
    tab.click("Surprise me")
    wait(2s)
    expect score(tab) == ["{count} of 7 earthquakes"]
  }

  tab.reload()
  expect score(tab) == ["4 of 7 earthquakes"]
}

test "Surprise me says why it can't add an eighth" {
  tab = open_draft(seven_quakes)
  tab.click("Surprise me")
  expect remark(tab) == seven_at_most and score(tab) == ["7 of 7 earthquakes"]
}

// No third crack can cut both of these where it would be seen.
const dead_end: List<Quake> = [quake(15, :upright, 2), quake(985, :upright, 2)]

test "Surprise me says within two seconds that it found none" {
  set_time_limit(120s)
  tab = open_draft(dead_end)
  tab.click("Surprise me")
  expect remark(tab) == "Looking for a fair earthquake…"
  wait(1500ms)
  expect remark(tab) == "No fair earthquake turned up. Try again, or undo one."
  expect score(tab) == ["2 of 7 earthquakes"]
}

test "Undo or Start again calls off the search" {
  (buttons, left) = each<(List<Text>, Int)>((["Undo"], 1), (["Start again", "Yes, wipe it"], 0))
  tab = open_draft(dead_end)
  tab.click("Surprise me")
  for label in buttons { tab.click(label) }
  wait(2s)
  expect score(tab) == ["{left} of 7 earthquakes"]
}

test "a choice or a question calls off the search, so that no earthquake is added behind it" {
  tab = open_draft(dead_end)
  for label in ["Surprise me", each("Change mountain", "Start again")] { tab.click(label) }
  wait(2s)
  expect remark(tab) == "Here's your draft, as you left it."
}

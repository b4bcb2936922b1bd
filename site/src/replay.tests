import test_tabs { BrowserTab, TestColor, wait }
import ./helpers { color, colors, column, mend, open_game, remark, site_name, stars }
import ./world/charted { charted }
import ./world/land { Land }

with test_tabs

fn is_print(color: TestColor) -> Bool { color == TestColor { r: 74, g: 42, b: 28, a: 255 } }

// Which of the section's footprints are drawn where the creature left them.
fn prints_in_place(tab: BrowserTab, chapter: Int) -> List<Bool> {
  land = Land(charted[chapter - 1].seed, :varied)
  prints = List.filled_by(17, number => land.footprint(number + 1))

  // A mended crack's gold seam may cross a print, but it can't cover both ends of the heel.
  backs = colors(tab, prints.map(print => (print.x - 14.0, print.y)))
  List.filled_by(17, i => is_print(backs[i]) or is_print(color(tab, prints[i].x, prints[i].y)))
}

fn scrub(tab: BrowserTab, percent: Str) {
  tab.type("History", percent)
  wait(400ms)
}

test "every charted cliff can be mended in par, and then its trail is drawn whole" {
  set_time_limit(120s)
  chapter = each(1..=9)
  tab = open_game("/?cliff={chapter}")
  expect prints_in_place(tab, chapter).has(false)
  mend(tab, charted[chapter - 1])
  expect stars(tab) == "3 of 3 stars"
  wait(1s)
  scrub(tab, "0")
  expect not prints_in_place(tab, chapter).has(false)
}

test "the replay tells the cliff's history in order, and stops at the end" {
  set_time_limit(120s)
  tab = open_game("/?cliff=2")
  mend(tab, charted[1])
  var captions = List<Text>()
  for _ in 0..36 {
    if captions.last() != remark(tab) { captions.push(remark(tab)) }
    wait(1s)
  }

  expect captions == [
    "Every layer lines up, and the trail runs unbroken.",
    "Now wind the clock back…",
    "A shallow sea lays down sand and mud, bed upon bed.",
    "152 million years ago, a Brontosaurus strolls across the mud.",
    "The sea returns and buries the trail, and the mud turns to stone.",
    "Wind and rain carve out a mountain.",
    "Earthquake 1 of 2: crack B slips 3 steps.",
    "Earthquake 2 of 2: crack A slips 3 steps.",
    "Then you come along and slide it all back, latest break first.",
    "After 152 million years, the Brontosaurus has its trail back.",
  ]

  expect tab.value("History") == "100"
  tab.click("Play")
  expect remark(tab) == captions[0]
}

test "halfway through its stroll, the creature has left prints behind it and none ahead" {
  tab = open_game()
  mend(tab, charted[0])
  wait(1s)

  // That's 13.2 of the 32.4 seconds, when its hips are at x = 510.
  scrub(tab, "40.7")
  prints = prints_in_place(tab, 1)
  expect not prints[..7].has(false) and not prints[10..].has(true)

  // Its thigh is plain green, with no spots.
  expect color(tab, 510.0, 300.0) == TestColor { r: 111, g: 154, b: 76, a: 255 }
}

test "Pause holds the replay, and the next cliff's starts from the beginning" {
  tab = open_game()
  mend(tab, charted[0])
  wait(3s)
  tab.click("Pause")
  wait(5s)
  expect remark(tab) == "Now wind the clock back…"
  tab.click("Next cliff")
  expect site_name(tab) == "Crossbones Cove"
  mend(tab, charted[1])
  expect tab.is_visible("Pause") and tab.value("History") == "0"
}

test "for someone who wants less motion, the replay waits at its end" {
  tab = open_game()
  tab.set_reduced_motion(true)
  mend(tab, charted[0])
  expect tab.is_visible("Play") and tab.value("History") == "100"
}

test "the replay's earthquakes leave the rock just as the puzzle had it" {
  tab = open_game("/?cliff=2")
  broken = [150.0, 480.0, 850.0].map(x => column(tab, x, 220.0))
  mend(tab, charted[1])
  wait(3s)

  // That's 28.3 of the 34.8 seconds, as the second earthquake ends.
  scrub(tab, "81.3")
  expect [150.0, 480.0, 850.0].map(x => column(tab, x, 220.0)) == broken
}

import test_tabs { BrowserTab, css, open_blank_tab, wait }
import ./helpers {
  column, drag, enter_workshop, hold, link_to, keys_of, mend, open_game, open_game_in, pixel, point,
  remark, score, shake, site_name, slide, stars, touch,
}
import ./play/tags { tag_spots }
import ./rules/cliff { Cliff }
import ./world/charted { charted }
import ./world/made { plan_at, quake, seven_quakes, three_quakes }
import ./world/mountain { Mountain }
import ./world/wild { wild_site }

with test_tabs

// At the second cliff, crack A is the latest. It goes through (500, 430), with a step of 18 left
// and 18 down, and is three steps out. Undoing it straightens crack B, through (400, 430).

test "two crossed faults are mended by dragging, latest first" {
  tab = open_game("/?cliff=2")
  drag(tab, (610.0, 330.0), (-54.0, 54.0))
  expect remark(tab) == "Crack A is mended. Which crack runs straight now?"
  expect score(tab) == ["1 break in the trail", "1 slide, par 2"]
  expect tab.is_visible("Crack A, mended") and not tab.is_visible("Next cliff")
  wait(3s)
  drag(tab, (445.0, 526.0), (-30.0, -72.0))
  expect stars(tab) == "3 of 3 stars" and tab.is_visible("Next cliff")
  expect score(tab) == ["2 slides, par 2", "No wrong crack, no hint"]
}

test "the older crack won't slide first, and trying costs a star" {
  tab = open_game("/?cliff=2")
  slide(tab, "b", -3)
  expect remark(tab) == "Crack B won't budge. A later crack has cut it, so undo that one first."
  expect tab.is_disabled("Slide up") and score(tab)[1] == "0 slides, par 2"
  slide(tab, "a", 3)
  slide(tab, "b", -3)
  expect stars(tab) == "2 of 3 stars"
  expect score(tab) == ["2 slides, par 2", "A wrong crack or a hint"]
}

test "a hint picks the latest break" {
  tab = open_game("/?cliff=2")
  tab.click("Hint")
  expect remark(tab) == "Crack A is the latest break. Slide it until the stripes meet."
  expect tab.attribute("Crack A", "aria-pressed") == "true" and tab.is_enabled("Slide up")
}

test "a hint costs a star, by its button or by its key" {
  is_by_key = each(false, true)
  tab = open_game()
  if is_by_key { tab.press("h") } else { tab.click("Hint") }
  slide(tab, "a", -3)
  expect stars(tab) == "2 of 3 stars"
  expect score(tab) == ["1 slide, par 1", "A wrong crack or a hint"]
}

test "a hint puts back a block that's held, and costs just the one star" {
  tab = open_game()
  before = column(tab, 800.0, 420.0)
  for key in ["a", "up", "h"] { tab.press(key) }
  wait(1s)
  expect score(tab)[1] == "0 slides, par 1" and column(tab, 800.0, 420.0) == before
  for key in ["up", "up", "up", "enter"] { tab.press(key) }
  expect stars(tab) == "2 of 3 stars"
}

test "Ctrl+Z undoes a slide, but not the wrong pick before it" {
  tab = open_game("/?cliff=2")
  tab.press("b")
  slide(tab, "a", 1)
  tab.press("ctrl+z")
  expect remark(tab) == "That slide is undone, though it still counts."
  mend(tab, charted[1])
  expect stars(tab) == "1 of 3 stars"
  expect score(tab) == ["3 slides, par 2", "A wrong crack or a hint"]
}

test "picking a crack that's already mended costs no star, though it's in pieces" {
  tab = open_game("/?cliff=3")
  letters = keys_of(charted[2])
  slide(tab, letters[2], -3)
  slide(tab, letters[1], 2)
  tab.press(letters[2])
  expect remark(tab) == "Crack {letters[2].upper_ascii()} is already mended."
  slide(tab, letters[0], 3)
  expect stars(tab) == "3 of 3 stars"
}

test "the best stars are kept, and the next visit starts at the next cliff" {
  tab = open_game()
  slide(tab, "a", -3)
  tab.click("Restart")
  slide(tab, "a", -1)
  slide(tab, "a", -2)
  expect stars(tab) == "2 of 3 stars"
  tab.visit("/")
  expect site_name(tab) == "Crossbones Cove"
  tab.click("Cliffs")
  expect tab.is_visible("3 of 27 stars") and tab.is_visible("Crossbones Cove, 0 of 3 stars")
  tab.click("Thunder Gap, 3 of 3 stars")
  expect site_name(tab) == "Thunder Gap" and tab.address() == "/?cliff=1"
}

test "the stars that are saved are the ones that were earned, until more are" {
  tab = open_game()
  tab.press("h")
  for steps in [-1, -2] { slide(tab, "a", steps) }
  expect tab.stored(:local, "progress") == `{"stars":{"1":1}}`
  tab.click("Restart")
  for steps in [-1, -2] { slide(tab, "a", steps) }
  expect tab.stored(:local, "progress") == `{"stars":{"1":2}}`
}

test "two tabs that each mend a cliff both keep their stars" {
  (first, second) = (open_game("/?cliff=1"), open_game("/?cliff=2"))
  slide(second, "a", 3)
  slide(first, "a", -3)
  slide(second, "b", -3)
  first.visit("/")
  expect site_name(first) == "Three Widows"
}

test "stars are saved in the form that earlier visits left, and only for charted cliffs" {
  tab = open_blank_tab()
  tab.store(:local, "progress", `{"stars":{"2":1}}`)
  tab.visit("/?cliff=2-0")
  mend(tab, wild_site(0, 2))
  expect stars(tab) == "3 of 3 stars"
  tab.visit("/")
  slide(tab, "a", -3)
  expect tab.stored(:local, "progress") == `{"stars":{"2":1,"1":3}}`
}

test "choosing the cliff that's half mended goes back to it as it was" {
  tab = open_game("/?cliff=2")
  slide(tab, "a", 3)
  tab.click("Cliffs")
  tab.click("Crossbones Cove, 0 of 3 stars")
  expect tab.count(css("dialog")) == 0
  expect score(tab) == ["1 break in the trail", "1 slide, par 2"]
}

test "nothing in the menu loses a half-mended cliff, unless it opens a different one" {
  steps = each<List<Str>>(
    ["Cliffs", "Close"],
    ["Cliffs", "Three Widows, 0 of 3 stars"],
    ["How to play", "Keys", "Close"],
    ["Turn sound off", "Turn sound on"],
  )

  // One crack is mended, a star has gone, and the next block is being held.
  tab = open_game("/?cliff=3")
  letters = keys_of(charted[2])
  tab.press("h")
  slide(tab, letters[2], -3)
  for key in [letters[1], "down"] { tab.press(key) }
  before = tab.screen()
  for step in steps { tab.click(step) }
  expect tab.screen() == before
  tab.click("Undo")
  slide(tab, letters[1], 2)
  slide(tab, letters[0], 3)
  expect score(tab) == ["3 slides, par 3", "A wrong crack or a hint"]
}

test "choosing the cliff that's just been mended starts it again" {
  tab = open_game()
  slide(tab, "a", -3)
  tab.click("Cliffs")
  tab.click("Thunder Gap, 3 of 3 stars")
  expect score(tab) == ["1 break in the trail", "0 slides, par 1"]
}

test "Next cliff starts the next one afresh" {
  tab = open_game()
  slide(tab, "a", -3)
  tab.click("Next cliff")
  expect site_name(tab) == "Crossbones Cove" and score(tab)[1] == "0 slides, par 2"
  expect tab.is_disabled("Undo")
}

test "a wild cliff's link opens the same cliff for someone else" {
  tab = open_game()
  tab.click("Cliffs")
  tab.click("6 faults")
  expect tab.count(css(".cracks button")) == 6
  friend = open_blank_tab(browser: "friend")
  friend.visit(tab.address())
  expect site_name(friend) == site_name(tab) and score(friend) == score(tab)
  friend.set_frame_rate(5)
  wait(1s)
  for x in [150.0, 500.0, 850.0] { expect column(friend, x, 300.0) == column(tab, x, 300.0) }
}

test "an old link opens the same cliff in the page, so the same slides mend it" {
  tab = open_game("/?cliff=5-4242")
  expect site_name(tab) == "Echo Scar"
  for (letter, steps) in [("d", 2), ("c", 3), ("e", 4), ("b", -2), ("a", 4)] {
    slide(tab, letter, steps)
  }

  expect stars(tab) == "3 of 3 stars"
}

test "a bad link or a damaged save leads to the first cliff" {
  tab = open_blank_tab()
  tab.store(:local, "progress", `{"stars":{"1":99}}`)
  tab.visit("/?cliff=12-x")
  expect site_name(tab) == "Thunder Gap"
}

test "the keys don't reach the cliff through a dialog" {
  tab = open_game()
  tab.click("Cliffs")
  tab.press("h")
  tab.press("escape")
  expect tab.attribute("Crack A", "aria-pressed") == "false"
}

test "the sound stays off after a reload" {
  tab = open_game()
  tab.click("Turn sound off")
  tab.reload()
  expect tab.is_visible("Turn sound on")
}

test "the help opens, lists the keys, and closes" {
  tab = open_game()
  tab.click("How to play")
  expect tab.has_text(css("dialog"), "never picking a broken crack that's still unmended")
  tab.click("Keys")
  expect tab.is_visible("Slide the right block up")
  tab.click("Close")
  expect tab.count(css("dialog")) == 0
}

test "the help and the second cliff say to touch the crack first, and doing so keeps the star" {
  tab = open_game_in(390, 844, address: "/?cliff=2")
  expect remark(tab).contains("Touch the straight crack first")
  tab.click("How to play")
  expect tab.texts(css("dialog li b"))[..3]
    == ["Find the latest break.", "Touch that crack first,", "Drag a block along it"]
  expect tab.has_text(css("dialog"), "Until then, a press near any crack picks that one")
  tab.click("Close")

  // Crack A is the younger, and the drag begins near B.
  tag = tag_spots(Mountain(charted[1]), Cliff(charted[1].faults))[1] else panic("A has a tag")
  touch(tab, pixel(tab, tag.x, tag.y), [])
  touch(tab, (214.0, 499.0), [(-21.0, 21.0)])
  expect tab.is_visible("Crack A, mended") and score(tab)[1] == "1 slide, par 2"
  slide(tab, "b", -3)
  expect stars(tab) == "3 of 3 stars"
}

test "doing just what the help says costs no star, even if the drag starts on a broken crack" {
  set_time_limit(120s)
  chapter = each(2..=9)
  site = charted[chapter - 1]
  tab = open_game_in(390, 844, address: "/?cliff={chapter}")
  tab.click("How to play")
  steps = tab.texts(css("dialog section:first-of-type li b"))
  tab.click("Close")
  tags = tag_spots(Mountain(site), Cliff(site.faults)).filter_map(spot => spot)
  (oldest, latest) = (tags[0], tags[tags.size - 1])
  lean = site.faults[tags.size - 1].lean
  for step in steps {
    if step.starts_with("Touch") { touch(tab, pixel(tab, latest.x, latest.y), []) }
    if step.starts_with("Drag") {
      touch(tab, pixel(tab, oldest.x, oldest.y), [(F64(lean.run), F64(lean.drop))])
    }
  }

  expect tab.stored(:local, "unfinished")?.contains(`"slides":1,"has_stumbled":false`) == true
}

test "the help explains the workshop, and puts that first when you're there" {
  tab = open_game()
  tab.click("How to play")
  expect tab.texts(css("dialog h3")) == ["Break your own"]
  expect tab.has_text(css("dialog"), "Change mountain, at the top, moves your earthquakes")
  tab.click("Workshop keys")
  expect tab.is_visible("Turn it clockwise")
  tab.click("Close")
  enter_workshop(tab)
  tab.click("How to play")
  expect tab.texts(css("dialog h3")) == ["Break your own", "Mending a cliff"]
}

test "Break your own is in view as the list of cliffs opens" {
  set_time_limit(120s)
  tab = open_game(each("/", "/?cliff=9&workshop"))
  for (width, height) in [(1280, 800), (390, 844), (667, 375), (320, 320)] {
    tab.resize(width, height)
    tab.click("Cliffs")
    list = tab.bounding_box(css("dialog"))
    button = tab.bounding_box(css("dialog button", text: "Break your own"))
    expect 0.0 <= list.y <= button.y and button.y + button.height <= list.y + list.height
    expect list.y + list.height <= F64(height) and not tab.overflows_horizontally(css("dialog"))
    tab.click("Close")
  }
}

test "the bar's controls fit on the screen, before and after the cliff is mended" {
  set_time_limit(120s)
  (width, height) = each((360, 640), (667, 375), (820, 1100), (1100, 700))
  tab = open_game("/?cliff=9")
  tab.resize(width, height)
  expect bar_fits(tab)
  mend(tab, charted[8])
  expect bar_fits(tab)
}

test "the bar fits a small phone that's upright, under the browser's own bars" {
  tab = open_game("/?cliff=4")
  tab.resize(360, 510)
  expect bar_fits(tab)
}

test "the bar fits on each side of every size at which its layout changes" {
  set_time_limit(120s)

  // This cliff has the most cracks and the longest note, and a hint gives it the longest verdict.
  tab = open_game("/?cliff=7-43")
  expect sizes_too_small(tab) == []
  tab.press("h")
  mend(tab, wild_site(43, 7))
  tab.type("History", "44")
  expect remark(tab) == "The sea returns and buries the trail, and the mud turns to stone."
  expect sizes_too_small(tab) == []
}

test "the workshop's bar fits at those sizes too, with the most that it has to say" {
  set_time_limit(120s)
  tab = open_game(link_to(plan_at(2, three_quakes[..2])))
  enter_workshop(tab)
  shake(tab, three_quakes[..1])
  hold(tab, quake(850, :shallow_right, 2))
  expect remark(tab).starts_with("Unfair") and score(tab)[1] == "At 850, shallow right"
  expect sizes_too_small(tab) == []
}

test "a made cliff's bar fits at those sizes, and its longest name leaves room for the menu" {
  set_time_limit(120s)
  plan = plan_at(1, seven_quakes, name: "W".repeat(30))
  tab = open_game(link_to(plan))
  tab.press("h")
  mend(tab, plan.site())
  tab.type("History", "44")
  expect sizes_too_small(tab) == []
  tab.resize(320, 568)
  (name, menu) = (tab.bounding_box(css(".game > header h2")), tab.bounding_box(css("nav")))
  expect not name.overlaps(menu) and menu.x + menu.width <= 320.0
}

// The sizes of window at which something leaves the bar, or is on top of something else.
fn sizes_too_small(tab: BrowserTab) -> List<(Int, Int)> {
  // A hidden tab doesn't paint the cliff again at each size.
  tab.hide()
  var sizes = List<(Int, Int)>()
  for width in [320, 440, 560, 561, 640, 641, 800, 801, 1080, 1081] {
    for height in [320, 520, 521] {
      tab.resize(width, height)
      boxes = tab.bounding_boxes(css(".bar :is(button, p, li, input, h3)"))
      is_crowded = boxes.any(box => boxes.count(other => other.overlaps(box)) > 1)
      if is_crowded or not bar_fits(tab) { sizes.push((width, height)) }
    }
  }

  tab.show()
  sizes
}

fn bar_fits(tab: BrowserTab) -> Bool {
  bar = tab.bounding_box(css(".bar"))
  tab.bounding_boxes(css(".bar :is(button, p, li, input)")).all(box => {
    box.x >= 0.0
      and box.x + box.width <= bar.width
      and box.y >= bar.y
      and box.y + box.height <= bar.y + bar.height
  })
}

test "random clicks and keys never break the page" {
  set_time_limit(120s)
  open_game("/?cliff=4").run_random_steps(60)
}

test "random clicks and keys never break the workshop" {
  set_time_limit(120s)
  open_game("/?cliff=4&workshop").run_random_steps(60)
}

test "pressing a crack that a nudge has just straightened picks that crack" {
  tab = open_game("/?cliff=2")
  tab.press("a")
  for _ in 0..3 { tab.press("down") }
  wait(1s)
  drag(tab, (445.0, 526.0), (-30.0, -72.0))
  expect stars(tab) == "3 of 3 stars"
}

test "the last charted cliff leads on to a wild one" {
  set_time_limit(120s)
  tab = open_game("/?cliff=9")
  mend(tab, charted[8])
  tab.click("Next cliff")
  expect tab.address().starts_with("/?cliff=5-") and score(tab)[1] == "0 slides, par 5"
}

test "a block can be dragged while the cliff is still settling from the last slide" {
  tab = open_game("/?cliff=2")

  // This leaves the picture 27 to the left and 27 down, so crack B is at (413, 553) for now.
  point(tab, 610.0, 330.0)
  tab.pointer_down()
  point(tab, 556.0, 384.0)
  wait(400ms)
  tab.pointer_up()
  drag(tab, (420.0, 553.0), (-30.0, -72.0))
  expect stars(tab) == "3 of 3 stars"
}

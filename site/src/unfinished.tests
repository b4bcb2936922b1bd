import test_tabs { BrowserTab, wait }
import ./helpers {
  column, drag, mend, open_game, open_game_in, remark, score, site_name, slide, stars,
}
import ./world/charted { charted }

with test_tabs

const carrying_on = "You're carrying on where you left off."

// The third cliff is mended by C three steps up, A two down and B three down.
fn begin_third_cliff() -> BrowserTab {
  tab = open_game("/?cliff=3")
  slide(tab, "c", -3)
  tab
}

fn choose(tab: BrowserTab, name: Str) {
  tab.click("Cliffs")
  tab.click("{name}, 0 of 3 stars")
}

test "a reload keeps the rock, the slides and the lost star, until the cliff is mended" {
  tab = begin_third_cliff()
  tab.press("b")
  tab.reload()
  expect remark(tab) == carrying_on
  expect tab.is_visible("Crack C, mended") and score(tab)[1] == "1 slide, par 3"
  slide(tab, "a", 2)
  slide(tab, "b", 3)
  expect stars(tab) == "2 of 3 stars"
  tab.reload()
  expect remark(tab) == charted[2].note and score(tab)[1] == "0 slides, par 3"
}

test "a wild cliff comes back when none is named, with every step of Undo, until Restart" {
  set_time_limit(120s)
  tab = open_game("/?cliff=5-4242")
  fresh = [200.0, 500.0, 800.0].map(x => column(tab, x, 380.0))
  slide(tab, "d", 2)
  slide(tab, "c", 3)
  choose(tab, "Thunder Gap")
  tab.visit("/")
  expect site_name(tab) == "Echo Scar" and score(tab)[1] == "2 slides, par 5"
  expect tab.address() == "/?cliff=5-4242"
  for _ in 0..2 {
    wait(1s)
    expect [200.0, 500.0, 800.0].map(x => column(tab, x, 380.0)) != fresh
    tab.click("Undo")
  }

  wait(1s)
  expect [200.0, 500.0, 800.0].map(x => column(tab, x, 380.0)) == fresh
  expect score(tab)[1] == "2 slides, par 5" and tab.is_disabled("Undo")
  tab.click("Restart")
  tab.reload()
  expect score(tab)[1] == "0 slides, par 5"
}

test "only the last cliff that was slid is kept, without the block that was being held" {
  tab = begin_third_cliff()
  choose(tab, "Crossbones Cove")
  slide(tab, "a", -1)
  tab.press("up")
  expect tab.is_enabled("Let go")
  tab.reload()
  expect score(tab)[1] == "1 slide, par 2" and tab.is_disabled("Let go")
  slide(tab, "a", 4)
  expect tab.is_visible("Crack A, mended")
  tab.visit("/?cliff=3")
  expect remark(tab) == charted[2].note and score(tab)[1] == "0 slides, par 3"
}

test "the cliff comes back by its card, its link, a bad link or no link" {
  set_time_limit(120s)
  link = each<Str?>(none, "/?cliff=3", "/?cliff=12-x", "/")
  tab = begin_third_cliff()
  choose(tab, "Crossbones Cove")
  if link is some(address) { tab.visit(address) } else { choose(tab, "Three Widows") }
  said = if link == "/?cliff=12-x" {
    "That link didn't work, so you're carrying on where you left off."
  } else {
    carrying_on
  }

  expect remark(tab) == said and tab.address() == "/?cliff=3"
  slide(tab, "a", 2)
  slide(tab, "b", 3)
  expect stars(tab) == "3 of 3 stars"
}

test "Restart gives a fresh try at all three stars, which a reload doesn't take back" {
  tab = begin_third_cliff()
  tab.press("h")
  tab.reload()
  tab.click("Restart")
  if each(false, true) { tab.reload() }
  mend(tab, charted[2])
  expect stars(tab) == "3 of 3 stars"
}

// What's kept of the third cliff after one slide has left it with these slips, oldest first.
fn kept_text(slips: Str) -> Text {
  `{"cliff":"3","attempt":{"positions":[[-3,-2,3],` + slips + `],"slides":1,"has_stumbled":false}}`
}

test "a cliff is kept in the form that earlier visits left" {
  expect begin_third_cliff().stored(:local, "unfinished") == kept_text("[-3,-2,0]")
}

test "if what's kept is impossible or is nonsense, the cliff opens fresh and the stars are unharmed" {
  set_time_limit(120s)
  tab = open_game()
  slide(tab, "a", -3)
  sound = kept_text("[-3,-2,0]")
  damaged: List<Text> = [
    kept_text("[0,-2,3]"),  // B is mended, though A and C haven't moved.
    kept_text("[-3,-2,7]"),
    sound.replace(`"cliff":"3"`, `"cliff":"33"`),
    sound.replace(`,"has_stumbled":false`, ""),
    "nonsense",
  ]

  for text in damaged {
    tab.store(:local, "unfinished", text)
    tab.visit("/")
    expect site_name(tab) == "Crossbones Cove"
    tab.visit("/?cliff=3")
    expect remark(tab) == charted[2].note and score(tab)[1] == "0 slides, par 3"
    slide(tab, "c", -3)
    expect tab.stored(:local, "unfinished") == sound
  }

  tab.click("Cliffs")
  expect tab.is_visible("Thunder Gap, 3 of 3 stars")
}

test "play goes on if the browser can't save, with nothing in the way of the tools" {
  set_time_limit(120s)
  tab = open_game_in(390, 844, address: "/?cliff=3")
  tab.set_storage_full(true)
  for button in ["Crack C", "Slide up", "Slide up", "Slide up", "Let go"] { tab.click(button) }
  for button in ["Crack A", "Slide down", "Slide down", "Let go"] { tab.click(button) }
  choose(tab, "Thunder Gap")
  choose(tab, "Three Widows")
  slide(tab, "b", 3)
  expect stars(tab) == "3 of 3 stars"
}

test "after a save has failed, the cliff doesn't come back as it was before that move" {
  button = each("Hint", "Undo", "Restart")
  tab = begin_third_cliff()
  tab.set_storage_full(true)
  tab.click(button)
  tab.reload()
  expect remark(tab) == charted[2].note and score(tab)[1] == "0 slides, par 3"
}

test "once the browser can save again, the next move keeps everything" {
  tab = begin_third_cliff()
  tab.set_storage_full(true)
  tab.press("h")
  tab.set_storage_full(false)
  slide(tab, "a", 2)
  tab.reload()
  slide(tab, "b", 3)
  expect score(tab) == ["3 slides, par 3", "A wrong crack or a hint"]
}

test "nothing at another cliff drops the kept one, short of leaving that one unfinished" {
  tab = open_game("/?cliff=2")
  slide(tab, "a", 3)
  choose(tab, "Thunder Gap")
  for key in ["a", "up", "escape", "up", "down", "enter", "up", "ctrl+z", "ctrl+z"] {
    tab.press(key)
  }

  tab.click("Restart")
  slide(tab, "a", -3)
  tab.click("Next cliff")
  expect remark(tab) == carrying_on and score(tab)[1] == "1 slide, par 2"
}

test "of two tabs, the one that last slid, undid a slide or lost the star has its cliff kept" {
  set_time_limit(120s)
  (first, second, third) = (begin_third_cliff(), open_game("/?cliff=2"), open_game())
  second.press("b")
  expect unnamed_cliff(third) == "Crossbones Cove"
  first.press("ctrl+z")
  expect unnamed_cliff(third) == "Three Widows"

  // The second tab's star has already gone, and its cliff is no longer the kept one.
  second.press("h")
  second.click("Restart")
  expect unnamed_cliff(third) == "Three Widows"
}

fn unnamed_cliff(tab: BrowserTab) -> Text {
  tab.visit("/")
  site_name(tab)
}

test "every way to slide, to undo or to lose the star is kept at once" {
  set_time_limit(120s)
  way = each(Way.all)
  tab = open_game("/?cliff=2")
  if way is :enter | :next_crack | :press_elsewhere | :undo {
    for key in ["a", "down", "down", "down"] { tab.press(key) }
  }

  match way {
    :enter => tab.press("enter")
    :next_crack | :wrong_key => tab.press("b")
    :press_elsewhere => drag(tab, (800.0, 430.0), (0.0, 0.0))
    :drag => drag(tab, (610.0, 330.0), (-54.0, 54.0))
    :undo => for key in ["enter", "ctrl+z"] { tab.press(key) }
    :hint => tab.press("h")
    :wrong_press => drag(tab, (323.0, 337.0), (0.0, 0.0))
  }

  before = score(tab)
  tab.reload()
  expect remark(tab) == carrying_on and score(tab) == before
  if way.stars < 3 { slide(tab, "a", 3) }
  slide(tab, "b", -3)
  expect stars(tab) == "{way.stars} of 3 stars"
}

// Each either mends the second cliff's crack A, or costs a star and leaves it to be mended.
table Way         | stars: Int {
  enter           | 3
  next_crack      | 3
  press_elsewhere | 3
  drag            | 3
  undo            | 2
  hint            | 2
  wrong_key       | 2
  wrong_press     | 2
}

import test_tabs { BrowserTab, css, wait }
import ./helpers { column, drag, mend, open_game, point, remark, score, site_name, slide, stars }
import ./world/charted { charted }

with test_tabs

const carrying_on = "You're carrying on where you left off. Restart gives you a fresh try."

// The third cliff is mended by C three steps up, A two down and B three down.
fn begin_third_cliff() -> BrowserTab {
  tab = open_game("/?cliff=3")
  slide(tab, "c", -3)
  tab
}

fn choose(tab: BrowserTab, name: Str) {
  tab.click("Cliffs")
  tab.click("{name}, 0 of 3 stars")
}

test "a reload keeps the rock, the slides and the lost star, until the cliff is mended" {
  tab = begin_third_cliff()
  tab.press("b")
  tab.reload()
  expect remark(tab) == carrying_on
  expect tab.is_visible("Crack C, mended") and score(tab)[1] == "1 slide, par 3"
  slide(tab, "a", 2)
  slide(tab, "b", 3)
  expect stars(tab) == "2 of 3 stars"
  tab.reload()
  expect remark(tab) == charted[2].note and score(tab)[1] == "0 slides, par 3"
}

test "a wild cliff comes back when none is named, with every step of Undo, until Restart" {
  tab = open_game("/?cliff=5-4242")
  fresh = [200.0, 500.0, 800.0].map(x => column(tab, x, 380.0))
  slide(tab, "d", 2)
  slide(tab, "c", 3)
  choose(tab, "Thunder Gap")
  tab.visit("/")
  expect site_name(tab) == "Echo Scar" and score(tab)[1] == "2 slides, par 5"
  expect tab.address() == "/?cliff=5-4242"
  for _ in 0..2 {
    wait(1s)
    expect [200.0, 500.0, 800.0].map(x => column(tab, x, 380.0)) != fresh
    tab.click("Undo")
  }

  wait(1s)
  expect [200.0, 500.0, 800.0].map(x => column(tab, x, 380.0)) == fresh
  expect score(tab)[1] == "2 slides, par 5" and tab.is_disabled("Undo")
  tab.click("Restart")
  tab.reload()
  expect score(tab)[1] == "0 slides, par 5"
}

test "only the last cliff that was slid is kept, without the block that was being held" {
  tab = begin_third_cliff()
  choose(tab, "Crossbones Cove")
  slide(tab, "a", -1)
  tab.press("up")
  expect tab.is_enabled("Let go")
  tab.reload()
  expect score(tab)[1] == "1 slide, par 2" and tab.is_disabled("Let go")
  slide(tab, "a", 4)
  expect tab.is_visible("Crack A, mended")
  tab.visit("/?cliff=3")
  expect remark(tab) == charted[2].note and score(tab)[1] == "0 slides, par 3"
}

test "the cliff comes back by its card, its link, a bad link or no link" {
  link = each<Str?>(none, "/?cliff=3", "/?cliff=12-x", "/")
  tab = begin_third_cliff()
  choose(tab, "Crossbones Cove")
  if link is some(address) { tab.visit(address) } else { choose(tab, "Three Widows") }
  expect remark(tab) == carrying_on and tab.address() == "/?cliff=3"
  slide(tab, "a", 2)
  slide(tab, "b", 3)
  expect stars(tab) == "3 of 3 stars"
}

test "Restart gives a fresh try at all three stars, which a reload doesn't take back" {
  tab = begin_third_cliff()
  tab.press("h")
  tab.reload()
  tab.click("Restart")
  if each(false, true) { tab.reload() }
  mend(tab, charted[2])
  expect stars(tab) == "3 of 3 stars"
}

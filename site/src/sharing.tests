import test_tabs { css, open_blank_tab, wait }
import ./helpers {
  copied_address, enter_workshop, link_to, open_game, open_workshop, remark, score, shake,
  site_name, slide, stars,
}
import ./world/made { plan_at, three_quakes }

with test_tabs

test "a draft can be played or copied once it has an earthquake" {
  tab = open_workshop(2)
  expect tab.is_disabled("Play it") and tab.is_disabled("Copy link")
  shake(tab, three_quakes[..1])
  expect tab.is_enabled("Play it") and tab.is_enabled("Copy link")
  tab.click("Undo")
  expect tab.is_disabled("Play it") and tab.is_disabled("Copy link")
}

test "the link that's copied from the workshop opens that cliff for a friend" {
  set_time_limit(120s)
  name = "Zoë's <b> & 山 #1?"
  tab = open_workshop(2)
  shake(tab, three_quakes)
  tab.type("The cliff's name", name)
  tab.click("Copy link")
  expect tab.is_visible("Link copied.")
  expect copied_address(tab) == link_to(plan_at(2, three_quakes, name: name))
  friend = open_blank_tab(browser: "friend")
  friend.visit(copied_address(tab))
  expect site_name(friend) == name and score(friend)[1] == "0 slides, par 3"
}

test "a name is shown with all the spaces that were typed" {
  // Reading the page's text would run them together, so this measures it.
  widths = ["a b", "a     b"].map(name => {
    tab = open_game(link_to(plan_at(2, three_quakes[..1], name: name)))
    tab.bounding_box(css("h2 bdi")).width
  })

  expect widths[1] > widths[0] + 20.0
}

test "Play it opens the draft, which leads back to the workshop once it's mended" {
  tab = open_workshop(2)
  shake(tab, three_quakes[..1])
  tab.click("Play it")
  expect tab.address() == link_to(plan_at(2, three_quakes[..1]))
    and site_name(tab) == "Nameless Crag"
  slide(tab, "a", -3)
  expect stars(tab) == "3 of 3 stars" and not tab.is_visible("Next cliff")
  tab.click("Break your own")
  expect score(tab) == ["1 of 7 earthquakes"]
  tab.click("Play it")
  expect score(tab)[1] == "0 slides, par 1"
}

test "every other cliff's link can be copied, whatever the address says" {
  made = link_to(plan_at(2, three_quakes))
  (opened, link) = each<(Text, Text)>(
    ("/", "/?cliff=1"),
    ("/?cliff=5-42x", "/?cliff=1"),
    ("/?cliff=3-7", "/?cliff=3-7"),
    (made, made),
  )

  tab = open_game(opened)
  tab.click("Copy link")
  expect copied_address(tab) == link
}

pub data RefusingCopier {}

pub RefusingCopier is Copier {
  fn write(self, text: Str) -> Copier.write { :refused }
}

test "if the browser won't copy, the link is shown to be selected" with Copier = RefusingCopier {} {
  tab = open_game("/?cliff=3")
  tab.click("Copy link")
  expect tab.value("Link").ends_with("/?cliff=3") and tab.is_focused("Link")
  expect not tab.is_visible("Link copied.")
  tab.click("Close")
  expect tab.count(css("dialog")) == 0
}

// Made cliffs as they're played, and links that don't work.
import test_tabs { css, open_blank_tab, wait }
import ./helpers { color, link_to, open_game, remark, score, site_name, slide, stars }
import ./world/charted { charted }
import ./world/made { plan_at, quake, seven_quakes, three_quakes }

with test_tabs

const zoes = plan_at(2, three_quakes, name: "Zoë's <b> & 山 #1?")
const bad_link = "That link didn't work, so here's another cliff. Ask for the whole link again."

test "a made cliff's link opens it for anyone, and its stars aren't saved" {
  set_time_limit(120s)
  cove = open_game("/?cliff=2")
  tab = open_game(link_to(zoes))
  expect site_name(tab) == "Zoë's <b> & 山 #1?" and score(tab)[1] == "0 slides, par 3"
  expect color(tab, 640.0, 5.0) == color(cove, 640.0, 5.0)
  for (letter, steps) in [("c", -2), ("a", 3), ("b", -3)] { slide(tab, letter, steps) }
  expect stars(tab) == "3 of 3 stars"
  tab.type("History", "30")
  expect remark(tab) == "152 million years ago, a Brontosaurus strolls across the mud."
  tab.type("History", "69")
  expect remark(tab) == "Earthquake 1 of 3: crack B slips 3 steps."
  tab.click("Cliffs")
  expect tab.is_visible("0 of 27 stars") and tab.stored(:local, "progress") is none
}

test "a made cliff can be the unfinished one" {
  tab = open_game(link_to(zoes))
  slide(tab, "c", -2)
  tab.press("b")
  tab.visit("/")
  expect site_name(tab) == zoes.name and tab.address() == link_to(zoes)
  expect tab.is_visible("Crack C, mended") and score(tab)[1] == "1 slide, par 3"
  for (letter, steps) in [("a", 3), ("b", -3)] { slide(tab, letter, steps) }
  expect stars(tab) == "2 of 3 stars"
}

test "either order of two parallel cracks gives three stars" {
  tab = open_game(link_to(plan_at(1, [quake(300, :upright, 2), quake(500, :upright, 2)])))
  for letter in each(["a", "b"], ["b", "a"]) { slide(tab, letter, -2) }
  expect site_name(tab) == "Nameless Crag" and stars(tab) == "3 of 3 stars"
}

test "a link holds seven earthquakes" {
  expect score(open_game(link_to(plan_at(1, seven_quakes))))[1] == "0 slides, par 7"
}

test "a link still opens a cliff whose refused crack runs straight through another" {
  set_time_limit(120s)
  code = each("7-1001", "mAAPpAQAAAgruBQYKAwYCCQMKAAkDCgMJWwsBCXYLBQk_Bf8.2248965577")
  tab = open_game("/?cliff={code}")
  for (letter, steps) in [
    ("b", 3), ("e", -3), ("d", -3), ("f", -2), ("c", -2), ("a", 2), ("g", 3),
  ] {
    slide(tab, letter, steps)
  }

  expect stars(tab) == "3 of 3 stars"
}

test "a bad link opens the first cliff, and the bar says so until the next move" {
  link = each<Text>("/?cliff=5-42x", "/?cliff=", "/?cliff", "/?cliff=%E5%B1", link_to(plan_at(1, [
    quake(200, :upright, 2), quake(800, :steep_right, 2),
  ])))

  tab = open_game(link)
  expect site_name(tab) == "Thunder Gap" and remark(tab) == bad_link
  tab.click("Restart")
  expect remark(tab) == charted[0].note
}

test "a made cliff's link that's cut short anywhere is a bad link" {
  set_time_limit(120s)
  (link, tab) = (link_to(zoes), open_blank_tab())
  for size in "/?cliff=".size..link.size {
    tab.visit(link.first_bytes(size))
    expect site_name(tab) == "Thunder Gap" and remark(tab) == bad_link
  }
}

test "a good link, or none, gets no such remark" {
  (link, note) = each(("/?cliff=3-7", "Nobody has charted"), ("/", "The footprints stop dead"))
  expect remark(open_game(link)).starts_with(note)
}

test "an unfinished cliff that the workshop would have refused is ignored" {
  link = link_to(plan_at(1, [quake(200, :upright, 2), quake(800, :steep_right, 2)]))
  tab = open_blank_tab()
  attempt = `{"positions":[[2,2],[2,0]],"slides":1,"has_stumbled":false}`
  tab.store(
    :local,
    "unfinished",
    `{"cliff":"` + link.replace("/?cliff=", "") + `","attempt":` + attempt + "}",
  )
  tab.visit("/")
  expect site_name(tab) == "Thunder Gap"
}

import test_tabs { BrowserTab, css, open_blank_tab }
import ./helpers {
  copied_address, enter_workshop, kept_draft, link_to, name_field, open_game, open_moved_draft,
  open_workshop, remark, rock, score, shake, site_name, slide, stars,
}
import ./world/made { echo_tor, plan_at, quake, three_quakes }

with test_tabs

const odd_name = "Zoë's <b> & 山 #1?"

fn choose(tab: BrowserTab, name: Str) {
  tab.click("Cliffs")
  tab.click("{name}, 0 of 3 stars")
}

test "a reload keeps the earthquakes and the name, and Undo then takes back only the latest" {
  set_time_limit(120s)
  tab = open_workshop(2)
  shake(tab, three_quakes[..2])
  two = rock(tab)
  shake(tab, three_quakes[2..])
  tab.type(name_field, odd_name)
  three = rock(tab)
  tab.reload()
  expect score(tab) == ["3 of 7 earthquakes"]
    and tab.value(name_field) == odd_name
    and rock(tab) == three
  tab.click("Undo")
  expect rock(tab) == two and kept_draft(tab) == plan_at(2, three_quakes[..2], name: odd_name)
}

test "entering goes back to a draft that has an earthquake, and Start again takes the last cliff's" {
  set_time_limit(120s)
  tab = open_workshop(2)
  shake(tab, three_quakes[..1])
  tab.type(name_field, "Mine")
  choose(tab, "Three Widows")
  enter_workshop(tab)
  expect remark(tab) == "Here's your draft, as you left it." and tab.value(name_field) == "Mine"
  expect kept_draft(tab) == plan_at(2, three_quakes[..1], name: "Mine")
  if each(false, true) { tab.reload() }
  for label in ["Start again", "Yes, wipe it"] { tab.click(label) }
  expect kept_draft(tab) == plan_at(3, []) and tab.value(name_field) == ""
}

test "Start again asks first if there's an earthquake, and only a yes wipes the draft" {
  set_time_limit(120s)
  tab = open_moved_draft()
  tab.press("left")

  // Enter mustn't wipe it either, in case it's pressed twice.
  for key in [none, some("escape"), some("enter")] {
    tab.click("Start again")
    expect tab.is_visible("Start again?")
    if key is some(pressed) { tab.press(pressed) } else { tab.click("No, keep it") }
    expect tab.count(css("dialog")) == 0 and score(tab) == ["3 of 7 earthquakes", "At 500, upright"]
  }

  tab.reload()
  expect kept_draft(tab) == plan_at(4, three_quakes, name: "Zoë's Drop")
  expect score(tab) == ["3 of 7 earthquakes"] and tab.value(name_field) == "Zoë's Drop"
  for label in ["Start again", "Yes, wipe it"] { tab.click(label) }
  expect kept_draft(tab) == plan_at(2, []) and tab.value(name_field) == ""
  expect score(tab) == ["0 of 7 earthquakes"]
}

test "a draft with no earthquake outlasts a reload, but gives way to the cliff that you enter from" {
  tab = open_workshop(2)
  tab.type(name_field, "Mine")
  tab.reload()
  expect score(tab) == ["0 of 7 earthquakes"] and tab.value(name_field) == "Mine"
  choose(tab, "Three Widows")
  enter_workshop(tab)
  expect kept_draft(tab) == plan_at(3, []) and tab.value(name_field) == ""
}

test "a draft that's damaged, or that the workshop would have refused, is ignored" {
  set_time_limit(120s)
  sound = write_plan(plan_at(1, [quake(200, :upright, 2)]))
  unfair = write_plan(plan_at(1, [quake(200, :upright, 2), quake(800, :steep_right, 2)]))
  tab = open_blank_tab()
  for (code, count) in [(sound, 1), (unfair, 0), (sound.first_bytes(20), 0), (`"\{`, 0)] {
    tab.store(:local, "draft", "\"{code}\"")
    tab.visit("/?cliff=2&workshop")
    expect score(tab) == ["{count} of 7 earthquakes"]
    tab.visit("/?cliff=2")
    enter_workshop(tab)
    expect score(tab) == ["{count} of 7 earthquakes"]
  }
}

test "a draft whose refused crack runs straight through another comes back, and can be used" {
  set_time_limit(240s)
  code = "mAAPpAQAAAgruBQYKAwYCCQMKAAkDCgMJWwsBCXYLBQk_Bf8.2248965577"
  tab = open_blank_tab()
  tab.store(:local, "draft", "\"{code}\"")
  tab.visit("/?cliff=1&workshop")
  expect score(tab) == ["7 of 7 earthquakes"] and kept_draft(tab) == echo_tor
  tab.click("Copy link")
  expect copied_address(tab) == "/?cliff={code}"
  tab.click("Play it")
  slide(tab, "b", 3)
  tab.visit("/")
  expect tab.address() == "/?cliff={code}" and score(tab)[1] == "1 slide, par 7"
  enter_workshop(tab)
  tab.click("Undo")
  expect score(tab) == ["6 of 7 earthquakes"]
}

test "the workshop touches neither a made cliff that's unfinished, nor the star that it has lost" {
  set_time_limit(120s)
  tab = open_game(link_to(plan_at(2, three_quakes, name: odd_name)))
  slide(tab, "c", -2)
  tab.press("b")
  enter_workshop(tab)
  shake(tab, three_quakes[..1])
  expect kept_draft(tab) == plan_at(2, three_quakes[..1])
  tab.click("Undo")
  tab.visit("/")
  expect site_name(tab) == odd_name and tab.is_visible("Crack C, mended")
  expect score(tab)[1] == "1 slide, par 3"
  for (letter, steps) in [("a", 3), ("b", -3)] { slide(tab, letter, steps) }
  expect stars(tab) == "2 of 3 stars"
}

test "two tabs in the workshop take turns at the one draft" {
  set_time_limit(120s)
  (first, second) = (open_workshop(2), open_workshop(2))
  shake(first, three_quakes[..1])
  shake(second, three_quakes[1..2])
  first.type(name_field, "Ours")
  expect second.value(name_field) == "Ours" and score(first) == ["2 of 7 earthquakes"]
  expect kept_draft(second) == plan_at(2, three_quakes[..2], name: "Ours")
}

test "if the browser can't save the draft, the bar says so and work goes on" {
  set_time_limit(120s)
  tab = open_workshop(2)
  tab.set_storage_full(true)
  shake(tab, three_quakes[..1])
  choose(tab, "Thunder Gap")
  enter_workshop(tab)
  tab.hide()
  tab.show()
  expect score(tab) == ["1 of 7 earthquakes", "Not saved"]
  tab.set_storage_full(false)
  shake(tab, three_quakes[1..2])
  expect score(tab) == ["2 of 7 earthquakes"] and kept_draft(tab) == plan_at(2, three_quakes[..2])
}

test "a name is cut off after 30 characters" {
  tab = open_workshop(1)
  for character in ["a", "𠮷", "👩‍👩‍👧"] {
    for count in [30, 31, 40] {
      tab.type(name_field, character.repeat(count))
      expect tab.value(name_field) == character.repeat(30)
        and kept_draft(tab)?.name == character.repeat(30)
    }
  }
}

test "typing a name sets off no shortcuts" {
  tab = open_workshop(2)
  shake(tab, three_quakes[..1])
  for key in ["left", "down"] { tab.press(key) }
  before = (remark(tab), score(tab))
  for key in ["q", "e", "h", "a", "left", "shift+left", "up", "escape", "ctrl+z"] {
    tab.press_in(name_field, key)
    expect (remark(tab), score(tab)) == before and tab.is_focused(name_field)
  }

  tab.press("enter")
  expect (remark(tab), score(tab)) == before and tab.is_focused(css("#cliff"))
}

test "a bad link doesn't open the workshop" {
  tab = open_game("/?cliff=5-42x&workshop")
  expect site_name(tab) == "Thunder Gap" and remark(tab).starts_with("That link didn't work")

  // By the time that you're back from the workshop, the remark is out of date.
  enter_workshop(tab)
  choose(tab, "Thunder Gap")
  expect remark(tab).starts_with("The footprints stop dead")
}

test "an input method can go past 30 characters, until it has finished spelling one" {
  tab = open_workshop(1)
  tab.fire_event(name_field, "compositionstart")
  tab.type(name_field, "山".repeat(29) + "shan")
  expect tab.value(name_field) == "山".repeat(29) + "shan"
  tab.type(name_field, "山".repeat(31))
  tab.fire_event(name_field, "compositionend")
  expect tab.value(name_field) == "山".repeat(30)
}

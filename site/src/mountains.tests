import test_tabs { BrowserTab, TestColor, css, open_blank_tab }
import ./helpers {
  change_mountain, color, copied_address, enter_workshop, hold, kept_draft, link_to, name_field,
  open_game, open_moved_draft, open_workshop, remark, rock, score, shake, site_name, slide, stars,
}
import ./world/made { fussy_quakes, plan_at, quake, three_quakes }
import ./world/plan { Plan }
import ./world/wild { wild_site }

with test_tabs

fn names(tab: BrowserTab) -> List<Text> { tab.texts(css("dialog li b")) }
fn marked(tab: BrowserTab) -> List<Text> { tab.texts(css("dialog [aria-current] b")) }

fn copy_address(tab: BrowserTab) -> Text {
  tab.click("Copy link")
  copied_address(tab)
}

// The colors of the sky and the rock.
fn scenery(tab: BrowserTab) -> List<TestColor> { rock(tab) + [color(tab, 650.0, 60.0)] }

fn scenery_at(address: Str) -> List<TestColor> {
  tab = open_blank_tab(browser: "onlooker")
  tab.visit(address)
  tab.set_frame_rate(5)
  scenery(tab)
}

test "a draft takes its earthquakes and its name to another mountain, and a reload keeps that" {
  set_time_limit(120s)
  moved = plan_at(4, three_quakes, name: "Zoë's Drop")
  polar = scenery_at(link_to(moved))
  tab = open_workshop(2)
  shake(tab, three_quakes)
  tab.type(name_field, "Zoë's Drop")
  expect scenery(tab) != polar
  tab.click("Change mountain")
  expect names(tab) == charted.map(site => site.name) and marked(tab) == ["Crossbones Cove"]
  tab.click("Giant's Stair")
  expect remark(tab) == "Your earthquakes are on their new mountain."
  for _ in 0..2 {
    expect scenery(tab) == polar and kept_draft(tab) == moved
    expect score(tab) == ["3 of 7 earthquakes"] and tab.value(name_field) == "Zoë's Drop"
    tab.reload()
  }

  tab.click("Change mountain")
  expect marked(tab) == ["Giant's Stair"]
}

test "a link opens the mountain that the draft had when it was copied" {
  set_time_limit(120s)
  tab = open_workshop(2)
  shake(tab, three_quakes)
  tab.type(name_field, "Zoë's Drop")
  first = copy_address(tab)
  change_mountain(tab, "Giant's Stair")
  second = copy_address(tab)
  tab.click("Play it")
  expect tab.address() == second
  for (link, chapter, creature) in [(second, 4, "Triceratops"), (first, 2, "Brontosaurus")] {
    expect link == link_to(plan_at(chapter, three_quakes, name: "Zoë's Drop"))
    friend = open_blank_tab(browser: creature)
    friend.visit(link)
    expect site_name(friend) == "Zoë's Drop" and score(friend)[1] == "0 slides, par 3"
    for (letter, steps) in [("c", -2), ("a", 3), ("b", -3)] { slide(friend, letter, steps) }
    expect stars(friend) == "3 of 3 stars"
    friend.type("History", "20")
    expect remark(friend).contains(creature)
  }
}

test "Undo keeps the new mountain, and a change puts a held block back and leaves the line" {
  set_time_limit(120s)
  second_cliff = scenery_at("/?cliff=2")
  tab = open_moved_draft()
  tab.click("Undo")
  expect kept_draft(tab) == plan_at(4, three_quakes[..2], name: "Zoë's Drop")
  hold(tab, quake(600, :upright, 2))
  expect tab.is_enabled("Let go")
  change_mountain(tab, "Crossbones Cove")
  expect tab.is_disabled("Let go") and score(tab) == ["2 of 7 earthquakes", "At 600, upright"]
  expect scenery(tab) == second_cliff
}

test "a wild cliff's mountain is offered too, and going back to it gives the same link" {
  set_time_limit(120s)
  tab = open_game("/?cliff=5-4242")
  enter_workshop(tab)
  shake(tab, three_quakes[..1])
  expect copy_address(tab) == "/?cliff=mABCSAAEAAgmQC_8.974177108"
  tab.click("Change mountain")
  expect names(tab)[9..] == ["Echo Scar"] and marked(tab) == ["Echo Scar"]
  tab.click("Liar's Ledge")
  expect kept_draft(tab)?.terrain.bedding == :repeating
  if each(false, true) { tab.reload() }
  change_mountain(tab, "Echo Scar")
  expect copy_address(tab) == "/?cliff=mABCSAAEAAgmQC_8.974177108"
}

test "none is marked if the draft's mountain is neither charted nor the last cliff's" {
  tab = open_game("/?cliff=5-4242")
  enter_workshop(tab)
  shake(tab, three_quakes[..1])
  tab.visit(link_to(plan_at(2, three_quakes[..1], name: "On a charted mountain")))
  enter_workshop(tab)
  tab.click("Change mountain")
  expect names(tab).size == 9 and marked(tab) == []
}

test "a mountain can be changed before any earthquake, and Start again gives back the last cliff's" {
  set_time_limit(120s)
  midnight = scenery_at("/?cliff=8&workshop")
  tab = open_workshop(1)
  change_mountain(tab, "Midnight Wall")
  expect scenery(tab) == midnight and tab.is_disabled("Play it")
  expect kept_draft(tab) == plan_at(8, []) and remark(tab).starts_with("Draw a line")
  tab.click("Start again")
  expect tab.count(css("dialog")) == 0 and kept_draft(tab) == plan_at(1, [])
}

test "closing the choice, or choosing the draft's own mountain, leaves even a held block" {
  tab = open_workshop(2)
  shake(tab, three_quakes[..1])
  hold(tab, three_quakes[1])
  before = (tab.screen(), kept_draft(tab))
  tab.click("Change mountain")
  for key in ["left", "up", "ctrl+z"] { tab.press(key) }
  match each(1, 2, 3) {
    1 => tab.click("Close")
    2 => tab.press("escape")
    else => tab.click("Crossbones Cove")
  }

  expect (tab.screen(), kept_draft(tab)) == before
}

test "a mountain on which the draft would be unfair is refused, and another can be chosen" {
  tab = open_workshop(2)
  shake(tab, fussy_quakes)
  change_mountain(tab, "Giant's Stair")
  expect tab.has_text(css(".refusal"), "Earthquake 2 would be unfair at Giant's Stair")
  expect marked(tab) == ["Crossbones Cove"] and kept_draft(tab) == plan_at(2, fussy_quakes)
  tab.click("Thunder Gap")
  expect tab.count(css("dialog")) == 0 and kept_draft(tab) == plan_at(1, fussy_quakes)
}

test "a change of mountain clears the refusal of an earthquake on the old one" {
  tab = open_workshop(4)
  shake(tab, fussy_quakes)
  expect remark(tab).starts_with("Refused.")
  change_mountain(tab, "Crossbones Cove")
  expect remark(tab) == "Your earthquakes are on their new mountain."
  for key in ["up", "enter"] { tab.press(key) }
  expect kept_draft(tab) == plan_at(2, fussy_quakes)
}

test "a tab whose choice is open moves the draft as another tab has left it" {
  set_time_limit(120s)
  (first, second) = (open_workshop(2), open_workshop(2))
  second.click("Change mountain")
  shake(first, three_quakes[..1])
  second.click("Giant's Stair")
  shake(first, three_quakes[1..2])
  expect kept_draft(second) == plan_at(4, three_quakes[..2])
}

test "the keyboard alone can change the mountain" {
  tab = open_workshop(2)
  tab.focus("Cliffs")
  for key in ["tab", "enter", "tab", "enter"] { tab.press(key) }
  expect kept_draft(tab) == plan_at(1, []) and tab.is_focused("Change mountain")
}

test "a finger can change the mountain in the narrowest window, where the longest name fits" {
  set_time_limit(120s)
  name = "W".repeat(30)
  plan = Plan { terrain: Terrain.of(wild_site(4242, 5)), quakes: three_quakes[..1], name }
  tab = open_game("{link_to(plan)}&workshop")
  tab.resize(320, each(320, 568))
  tab.tap("Change mountain")
  expect names(tab)[9..] == [name] and not tab.overflows_horizontally(css("dialog"))
  expect not tab.overflows_horizontally(css("dialog li:last-child button"))
  tab.tap("The Broken Mountain")
  expect kept_draft(tab) == plan_at(9, [])
}

test "Change mountain is in the window, and clear of the name, the menu and a toast" {
  set_time_limit(120s)
  tab = open_workshop(2)
  shake(tab, three_quakes[..1])
  tab.click("Copy link")
  tab.hide()
  for width in [320, 560, 561, 640, 641] {
    for height in [320, 440, 441, 521] {
      tab.resize(width, height)
      button = tab.bounding_box("Change mountain")
      boxes = tab.bounding_boxes(css(".game > header :is(button, input), .toast"))
      expect boxes.size == 6 and boxes.count(box => box.overlaps(button)) == 1
      expect button.x >= 0.0 and button.x + button.width <= F64(width)
    }
  }
}

import test_tabs { BoundingBox, BrowserTab, css, role, wait }
import ./helpers {
  hold, kept_draft, open_game, open_game_in, open_workshop, remark, score, shake, site_name, slide,
}
import ./sharing { Copier, RefusingCopier }
import ./world/charted { charted }
import ./world/made { fussy_quakes, plan_at, three_quakes }

with test_tabs

type Device = mouse | finger

// Presses whatever is at a pixel of the window.
fn press_at(tab: BrowserTab, device: Device, pixel: (F64, F64)) {
  surface = css(if tab.count(css("dialog")) > 0 { "dialog" } else { ".game" })
  box = tab.bounding_box(surface)
  (x, y) = (pixel.0 - box.x, pixel.1 - box.y)
  match device {
    :mouse => {
      tab.point_at(surface, x, y)
      tab.pointer_down()
      tab.pointer_up()
    }
    :finger => {
      tab.finger_down(surface, x, y)
      tab.finger_up()
    }
  }
}

fn press_twice(tab: BrowserTab, device: Device, pixel: (F64, F64), gap: Duration = 120ms) {
  press_at(tab, device, pixel)
  wait(gap)
  press_at(tab, device, pixel)
}

fn middle_of(box: BoundingBox) -> (F64, F64) { (box.x + box.width / 2.0, box.y + box.height / 2.0) }

test "a double click or tap on a card opens its cliff untouched, and keeps the unfinished one" {
  set_time_limit(120s)
  (width, height, device, chapter) = each(
    (1280, 800, Device.mouse, 6),
    (390, 844, Device.finger, 3),
    (390, 844, Device.finger, 4),
    (390, 844, Device.finger, 6),
  )

  site = charted[chapter - 1]
  tab = open_game_in(width, height, address: "/?cliff=2")
  slide(tab, "a", 3)
  kept = tab.stored(:local, "unfinished")
  tab.click("Cliffs")
  wait(1s)
  card = middle_of(tab.bounding_box("{site.name}, 0 of 3 stars"))
  press_twice(tab, device, if device == :mouse { (860.0, 429.0) } else { card })
  expect site_name(tab) == site.name and remark(tab) == site.note
  expect tab.count(css(".cracks [aria-pressed=true]")) == 0
  expect tab.stored(:local, "unfinished") == kept
  tab.visit("/?cliff=2")
  expect score(tab)[1] == "1 slide, par 2"
}

test "a second click that comes a second later is a real pick" {
  tab = open_game("/?cliff=2")
  tab.click("Cliffs")
  press_twice(tab, :mouse, (860.0, 429.0), gap: 1s)
  expect site_name(tab) == "Gannet Head" and remark(tab).starts_with("Crack C won't budge")
}

type Scene = playing | breaking | replaying

// Wherever it can, this leaves a block held, so that any press on the canvas would show.
fn open_scene(scene: Scene) -> BrowserTab {
  tab = if scene == :breaking { open_workshop(2) } else { open_game("/?cliff=2") }
  tab.resize(1280, 1000)
  if scene == :breaking {
    shake(tab, three_quakes[..1])
    hold(tab, three_quakes[1])
    return tab
  }

  slide(tab, "a", 3)
  if scene == :playing {
    for key in ["b", "up"] { tab.press(key) }
  } else {
    slide(tab, "b", -3)
    tab.type("History", "10")
  }

  tab
}

fn all_there_is(tab: BrowserTab) -> List<Text> {
  stored = ["unfinished", "draft", "progress", "muted"].filter_map(key => tab.stored(:local, key))
  [tab.screen(), tab.name_of(css(":focus"))] + stored
}

// Presses a pixel that closes the dialog, and then again, as slowly and sloppily as a hand might.
fn expect_no_second_effect(tab: BrowserTab, device: Device, pixel: (F64, F64)) {
  press_at(tab, device, pixel)
  wait(450ms)
  expect tab.count(css("dialog")) == 0
  after_one = all_there_is(tab)
  press_at(tab, device, (pixel.0 + if device == :mouse { 4.0 } else { 12.0 }, pixel.1))
  expect all_there_is(tab) == after_one
}

test "a second press does nothing, whichever kind of button closed whichever dialog"
    with Copier = RefusingCopier {} {
  set_time_limit(240s)
  (scene, opener, button, device) = each(
    (Scene.playing, "Cliffs", "Close", Device.mouse),
    (Scene.playing, "Cliffs", "Break your own", Device.finger),
    (Scene.playing, "Cliffs", "Crossbones Cove, 0 of 3 stars", Device.mouse),
    (Scene.playing, "Cliffs", "3 faults", Device.finger),
    (Scene.playing, "How to play", "Close", Device.finger),
    (Scene.playing, "Copy link", "Close", Device.mouse),
    (Scene.breaking, "Cliffs", "Back to the last cliff", Device.mouse),
    (Scene.breaking, "Change mountain", "Close", Device.finger),
    (Scene.breaking, "Change mountain", "Crossbones Cove", Device.finger),
    (Scene.breaking, "Change mountain", "Gannet Head", Device.mouse),
    (Scene.breaking, "Start again", "No, keep it", Device.finger),
    (Scene.breaking, "Start again", "Yes, wipe it", Device.mouse),
  )

  tab = open_scene(scene)
  tab.click(opener)
  expect_no_second_effect(tab, device, middle_of(tab.bounding_box(role(:button, button))))
}

test "a second press does nothing, whichever control is under the backdrop"
    with Copier = RefusingCopier {} {
  set_time_limit(240s)
  (tab, device) = (open_scene(each(Scene.all)), each(Device.all))
  controls = tab.bounding_boxes(css("button, input")).map(middle_of)
  for pixel in controls + [(200.0, 600.0)] {
    tab.press_in("Copy link", "enter")
    expect_no_second_effect(tab, device, pixel)
    wait(600ms)
  }
}

test "a finger that opens Change mountain and lands again on a card moves no draft" {
  tab = open_workshop(2)
  tab.resize(390, 844)
  button = tab.bounding_box("Change mountain")
  press_at(tab, :finger, (button.x + 10.0, button.y + button.height - 2.0))
  wait(120ms)
  press_at(tab, :finger, (button.x + 10.0, tab.bounding_box("Crossbones Cove").y + 2.0))
  expect tab.count(css("dialog")) == 1
}

test "a second press isn't for the card that a refusal has moved under it" {
  tab = open_workshop(2)
  shake(tab, fussy_quakes)
  tab.resize(1280, 1000)
  tab.click("Change mountain")
  wait(1s)
  card = tab.bounding_box("Giant's Stair")
  press_twice(tab, :mouse, (card.x + 50.0, card.y + card.height - 4.0))
  expect kept_draft(tab) == plan_at(2, fussy_quakes)
}

test "as soon as a dialog has closed, a press elsewhere works, and so do the keys" {
  (tab, device) = (open_scene(:playing), each(Device.all))
  tab.click("How to play")
  press_twice(tab, device, middle_of(tab.bounding_box("Close")))
  tab.press_in("Slide up", "enter")
  press_at(tab, device, middle_of(tab.bounding_box("Let go")))
  expect remark(tab).starts_with("Crack B isn't home yet") and score(tab)[1] == "2 slides, par 2"
}

test "a press elsewhere ends the double click, so the next one counts wherever it is" {
  (tab, device) = (open_scene(:playing), each(Device.all))
  undo = middle_of(tab.bounding_box("Undo"))
  tab.click("How to play")
  press_at(tab, device, undo)
  press_at(tab, device, (200.0, 600.0))
  press_at(tab, device, undo)
  expect remark(tab) == "That slide is undone, though it still counts."
}

test "with no dialog about, both presses of a double click count" {
  tab = open_scene(:playing)
  press_twice(tab, each(Device.all), middle_of(tab.bounding_box("Slide up")))
  expect remark(tab).starts_with("The right block is 3 steps up.")
}

import test_tabs { BoundingBox, BrowserTab, css, wait }
import ./helpers { open_game, open_game_in, remark, score, site_name, slide }
import ./world/charted { charted }

with test_tabs

type Device = mouse | finger

// Presses whatever is at a pixel of the window.
fn press_at(tab: BrowserTab, device: Device, pixel: (F64, F64)) {
  surface = css(if tab.count(css("dialog")) > 0 { "dialog" } else { ".game" })
  box = tab.bounding_box(surface)
  (x, y) = (pixel.0 - box.x, pixel.1 - box.y)
  match device {
    :mouse => {
      tab.point_at(surface, x, y)
      tab.pointer_down()
      tab.pointer_up()
    }
    :finger => {
      tab.finger_down(surface, x, y)
      tab.finger_up()
    }
  }
}

fn press_twice(tab: BrowserTab, device: Device, pixel: (F64, F64), gap: Duration = 120ms) {
  press_at(tab, device, pixel)
  wait(gap)
  press_at(tab, device, pixel)
}

fn middle_of(box: BoundingBox) -> (F64, F64) { (box.x + box.width / 2.0, box.y + box.height / 2.0) }

test "a double click or tap on a card opens its cliff untouched, and keeps the unfinished one" {
  set_time_limit(120s)
  (width, height, device, chapter) = each(
    (1280, 800, Device.mouse, 6),
    (390, 844, Device.finger, 3),
    (390, 844, Device.finger, 4),
    (390, 844, Device.finger, 6),
  )

  site = charted[chapter - 1]
  tab = open_game_in(width, height, address: "/?cliff=2")
  slide(tab, "a", 3)
  kept = tab.stored(:local, "unfinished")
  tab.click("Cliffs")
  wait(1s)
  card = middle_of(tab.bounding_box("{site.name}, 0 of 3 stars"))
  press_twice(tab, device, if device == :mouse { (860.0, 429.0) } else { card })
  expect site_name(tab) == site.name and remark(tab) == site.note
  expect tab.count(css(".cracks [aria-pressed=true]")) == 0
  expect tab.stored(:local, "unfinished") == kept
  tab.visit("/?cliff=2")
  expect score(tab)[1] == "1 slide, par 2"
}

test "a second click that comes a second later is a real pick" {
  tab = open_game("/?cliff=2")
  tab.click("Cliffs")
  press_twice(tab, :mouse, (860.0, 429.0), gap: 1s)
  expect site_name(tab) == "Gannet Head" and remark(tab).starts_with("Crack C won't budge")
}

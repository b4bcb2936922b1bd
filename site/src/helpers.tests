// Steps that the page tests share.
import test_tabs { BoundingBox, BrowserTab, TestColor, css, open_tab, wait }
import ./play/tags { lettering }
import ./rules/fault { Lean }
import ./world/link { read_plan, write_plan }
import ./world/made { three_quakes }
import ./world/mountain { Mountain }
import ./world/plan { Plan, Quake }
import ./world/site { Site }

pub fn open_game(address: Str = "/") -> BrowserTab {
  tab = open_tab(address)
  tab.set_frame_rate(5)
  wait(1s)
  tab
}

pub fn open_game_in(width: Int, height: Int, address: Str = "/") -> BrowserTab {
  tab = open_game(address)
  tab.resize(width, height)
  tab
}

pub fn link_to(plan: Plan) -> Text { "/?cliff={write_plan(plan)}" }

// The pixel of the canvas for a point of the section, which is 1000 by 680. That fits the canvas's
// height and is centered, unless the canvas is narrow.
pub fn pixel(tab: BrowserTab, x: F64, y: F64) -> (F64, F64) {
  pixel_in(tab.bounding_box(css("#cliff")), x, y)
}

fn pixel_in(box: BoundingBox, x: F64, y: F64) -> (F64, F64) {
  scale = min(box.width / 1000.0, box.height / 680.0)
  (box.width / 2.0 + (x - 500.0) * scale, (box.height - 680.0 * scale) * 0.7 + y * scale)
}

pub fn point(tab: BrowserTab, x: F64, y: F64) {
  (across, down) = pixel(tab, x, y)
  tab.point_at(css("#cliff"), across, down)
}

pub fn colors(tab: BrowserTab, points: [(F64, F64)]) -> List<TestColor> {
  box = tab.bounding_box(css("#cliff"))
  points.map(((x, y)) => {
    (across, down) = pixel_in(box, x, y)
    tab.color_at(css("#cliff"), across, down)
  })
}

pub fn color(tab: BrowserTab, x: F64, y: F64) -> TestColor { colors(tab, [(x, y)])[0] }

pub fn drag(tab: BrowserTab, from: (F64, F64), by: (F64, F64)) {
  point(tab, from.0, from.1)
  tab.pointer_down()
  point(tab, from.0 + by.0, from.1 + by.1)
  tab.pointer_up()
}

// A finger goes down at a pixel, goes to each of these offsets from it in turn, and lifts.
pub fn touch(tab: BrowserTab, start: (F64, F64), offsets: [(F64, F64)]) {
  tab.finger_down(css("#cliff"), start.0, start.1)
  for (x, y) in offsets { tab.finger_move(css("#cliff"), start.0 + x, start.1 + y) }
  tab.finger_up()
}

// The colors down a line of the section, at every tenth unit.
pub fn column(tab: BrowserTab, x: F64, top: F64) -> List<TestColor> {
  colors(tab, List.filled_by(12, i => (x, top + F64(i) * 10.0)))
}

// How many points of two columns differ by more than a speck of grit would account for.
pub fn mismatches(a: [TestColor], b: [TestColor]) -> Int {
  var count = 0
  for i, one in a {
    if (one.r - b[i].r).abs() + (one.g - b[i].g).abs() + (one.b - b[i].b).abs() > 120 { count += 1 }
  }

  count
}

pub fn remark(tab: BrowserTab) -> Text { tab.texts(css(".bar [role=status]")).join("") }
pub fn score(tab: BrowserTab) -> List<Text> { tab.texts(css(".score li")) }

// Slides by the keyboard. The steps are the right block's, and count downward.
pub fn slide(tab: BrowserTab, letter: Str, steps: Int) {
  tab.press(letter)
  for _ in 0..steps.abs() {
    tab.press(if steps > 0 { "down" } else { "up" })
  }

  tab.press("enter")
}

pub fn site_name(tab: BrowserTab) -> Text { tab.texts(css(".game > header h2")).join("") }
pub fn stars(tab: BrowserTab) -> Text { tab.name_of(css(".verdict .stars")) }

// The key that picks each crack, oldest first.
pub fn keys_of(site: Site) -> List<Text> {
  letters = lettering(Mountain(site))
  List.filled_by(letters.size, crack => {
    position = letters.find(crack) else panic("every crack has a letter")
    "{Char('a' + u8(position))}"
  })
}

// Mends a cliff by the keyboard, as someone would who knew its history.
pub fn mend(tab: BrowserTab, site: Site) {
  keys = keys_of(site)
  for crack, fault in reverse site.faults { slide(tab, keys[crack], -fault.throw) }
}

pub fn enter_workshop(tab: BrowserTab) {
  tab.click("Cliffs")
  tab.click(css("dialog button", text: "Break your own"))
}

pub fn open_workshop(chapter: Int) -> BrowserTab {
  tab = open_game("/?cliff={chapter}")
  enter_workshop(tab)
  tab
}

// Lays an earthquake's line by the keyboard, where there's none, and holds its block.
pub fn hold(tab: BrowserTab, quake: Quake) {
  tab.press("left")
  press_times(tab, (quake.x - 500) / 10, "left", "right")
  press_times(tab, (quake.x - 500) % 10, "shift+left", "shift+right")
  press_times(tab, Int(quake.lean) - Int(Lean.upright), "q", "e")
  press_times(tab, quake.steps, "up", "down")
}

fn press_times(tab: BrowserTab, times: Int, back: Str, forth: Str) {
  for _ in 0..times.abs() {
    tab.press(if times < 0 { back } else { forth })
  }
}

pub fn shake(tab: BrowserTab, quakes: [Quake]) {
  for quake in quakes {
    hold(tab, quake)
    tab.press("enter")
  }
}

// The colors down three lines of the section, once the rock has settled.
pub fn rock(tab: BrowserTab) -> List<TestColor> {
  wait(3s)
  [150.0, 440.0, 850.0].flat_map(x => column(tab, x, 330.0))
}

pub const name_field = "The cliff's name"

pub fn kept_draft(tab: BrowserTab) -> Plan? {
  read_plan((try tab.stored(:local, "draft")).replace(`"`, ""))
}

// The link that's on the clipboard, without its site.
pub fn copied_address(tab: BrowserTab) -> Text {
  link = tab.copied() else panic("nothing was copied")
  (site, some(rest)) = link.cut_text("/?") else panic("it names no cliff")
  expect site.starts_with("http")
  "/?{rest}"
}

pub fn change_mountain(tab: BrowserTab, name: Str) {
  tab.click("Change mountain")
  tab.click(name)
}

// Three earthquakes that were made at Crossbones Cove, named, and moved to Giant's Stair.
pub fn open_moved_draft() -> BrowserTab {
  tab = open_workshop(2)
  shake(tab, three_quakes)
  tab.type(name_field, "Zoë's Drop")
  change_mountain(tab, "Giant's Stair")
  tab
}

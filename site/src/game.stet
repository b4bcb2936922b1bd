// The state of the game, and the only code that changes it.
import router
import ./progress
import ./play/grip { Contact }
import ./play/motion { Motion }
import ./play/play { Play }
import ./play/tags { crack_near, lettering, tag_spots }
import ./unfinished
import ./world/mountain { Mountain, slips_of }
import ./world/place { Chapter, Place }
import ./world/site { Site }
import ./world/vector { Vector }
import ./world/wild { FaultCount, WildSeed, deal_site }

// What the address named when the page opened. Reading a made cliff's link takes a while.
var linked = Place.parse(router.query("cliff") else "")

pub var place = first_place()
pub var mountain = Mountain(@place.site())
pub var play = opening_play(@place, @mountain.site)
pub var motion = Motion { slips: @play.shown_slips() }
pub var hovered: Int? = none

// Whether this cliff was opened in place of one whose link didn't work.
pub var is_stand_in = @linked is none and router.query("cliff") is not none

// While the workshop is open, `place` is the cliff that was last open, and its play waits.
pub var is_in_workshop = router.query("workshop") is not none and not @is_stand_in

// A drag moves the picture, so it's measured against where the picture was when it began.
var drift_at_press = Vector {}

pub live cliff = @play.attempt.cliff
pub live cracks_by_letter = lettering(@mountain)
pub live is_nudged = @play.hand() is none and @play.is_pulled()

pub fn letter_of(crack: Int) -> Text {
  position = @cracks_by_letter.find(crack) else panic("every crack has a letter")
  "{Char('A' + u8(position))}"
}

pub fn advance(seconds: F64) { @motion.advance(@play.shown_slips(), @play.grip, seconds) }

// A pointer's place in the section and in the window, and how near to a crack it has to be to touch
// it.
pub data Touch { pointer: Int, at: Vector, pixel: Vector, reach: F64 }

fn crack_under(touch: Touch) -> Int? {
  crack_near(@mountain, @cliff, touch.at - @motion.drift, touch.reach)
}

// Makes a move, and has the browser keep what it leaves if it slid, undid a slide or lost the star.
fn make(change: fn(edit Play)) {
  before = copy @play.attempt
  change(edit @play)
  if @play.attempt == before { return }
  if @play.is_solved() { unfinished.forget(@place) } else { unfinished.keep(@place, @play.attempt) }
}

pub fn press(touch: Touch) {
  if @play.hand() is not none { return }

  // A block that's been nudged is let go first, so that the cracks are found where they're drawn.
  make(it => it.let_go())
  @drift_at_press = @motion.drift
  contact = Contact { at: touch.at - @drift_at_press, pixel: touch.pixel }
  under = crack_under(touch)
  make(it => it.press(touch.pointer, contact, under))
}

pub fn move(touch: Touch) {
  @play.drag(touch.pointer, Contact { at: touch.at - @drift_at_press, pixel: touch.pixel })
  @hovered = if @play.hand() is none and not @play.is_solved() { crack_under(touch) } else { none }
}

pub fn release(pointer: Int) { make(it => it.release(pointer)) }
pub fn leave() { @hovered = none }
pub fn put_back() { make(it => it.put_back()) }
pub fn pick(crack: Int) { make(it => it.pick(crack)) }
pub fn nudge(steps: Int) { make(it => it.nudge(steps)) }
pub fn let_go() { make(it => it.let_go()) }
pub fn undo() { make(it => it.undo()) }
pub fn hint() { make(it => it.hint()) }

pub fn start_over() {
  unfinished.forget(@place)
  begin(Play(@mountain.site.faults))
}

fn begin(take opening: Play) {
  @play = opening
  @motion = Motion { slips: @play.shown_slips() }
  @hovered = none
  @is_stand_in = false
}

fn opening_play(destination: Place, site: Site) -> Play {
  unfinished.resume(destination, site.faults) else Play(site.faults)
}

// A link can name a cliff. Otherwise the player goes on from where they'd got to.
fn first_place() -> Place {
  @linked else unfinished.find_place() else :charted(progress.first_unmended() else 1)
}

fn show_address() {
  code = @place.code()
  if @is_in_workshop {
    router.replace("?cliff={code}&workshop")
  } else {
    router.replace("?cliff={code}")
  }
}

// A cliff that comes back unasked has to stay through a reload, even once it's no longer kept.
task name_resumed_cliff {
  if @linked is none and @play.news == :resumed { show_address() }
}

fn arrive(destination: Place, take site: Site) {
  // The cliff that's played is the one that its address opens.
  proved require site == destination.site()

  @place = destination
  @mountain = Mountain(site)
  begin(opening_play(destination, @mountain.site))
  leave_workshop()
}

pub fn enter_workshop() {
  if @play.hand() is not none { put_back() }
  @is_in_workshop = true
  @is_stand_in = false
  show_address()
}

fn leave_workshop() {
  @is_in_workshop = false
  show_address()
}

// Choosing the cliff that's being played is a way back to it, and keeps its slides.
pub fn go_to(destination: Place) {
  if destination != @place or @play.is_solved() {
    arrive(destination, destination.site())
  } else if @is_in_workshop {
    leave_workshop()
  }
}

pub fn go_wild(count: FaultCount) {
  claim before arrive(_, site) { deal_site(_, count) returned site }

  site = deal_site(WildSeed(Random.below(100_000)), count)
  arrive(:wild(count, WildSeed(site.seed)), site)
}

// After the last charted cliff come wild ones, without end.
pub fn go_on() {
  match @place {
    :charted(number) => if Chapter.of(number + 1) is some(next) {
      go_to(:charted(next))
    } else {
      go_wild(5)
    }
    :wild(count, _) => go_wild(count)
    :made(_) => panic("a made cliff has no next one")
  }
}

task record_stars {
  run while @play.is_solved()

  progress.record(@place, @play.attempt.stars())
}

// The state of the workshop, and the only code that changes it.
import random
import widgets/dialog
import ./draft
import ./game { Touch }
import ./play/bench { Bench }
import ./play/grip { Contact }
import ./play/motion { Motion }
import ./replay
import ./world/made { Made, Refusal, max_quakes }
import ./world/mountain { Mountain }
import ./world/place { Broken, Place }
import ./world/plan { Name, Terrain, random_quake }
import ./world/vector { Vector }

pub var bench = Bench(first_draft())

// There's a slip for every crack that there could be, so that an undone one can ease back to 0.
pub var motion = Motion { slips: shown_slips() }
var drawn_faults = @bench.shown_faults()
pub var is_over_line = false

// A drag moves the picture, so it's measured against where the picture was when it began.
var drift_at_press = Vector {}

// These are apart from the bench, so that the slow ones aren't worked out again as a pointer moves.
live made = @bench.draft
live terrain = @made.plan.terrain
pub live mountain = Mountain(@terrain.broken_by(@drawn_faults))
pub live held = @bench.held_quake()
live held_refusal = if @held is some(quake) { @made.refusal(quake) } else { none }

// Where the draft is played, once it has an earthquake.
pub live place = Broken.of(@made).map(cliff => Place.made(cliff))

// What's wrong with the earthquake that's being held, or with the one that has just been refused.
pub live objection: Refusal? = if @bench.news is :refused(refusal) {
  refusal
} else {
  @held_refusal
}

fn shown_slips() -> List<F64> {
  List.filled_by(max_quakes, crack => @bench.shown_slip(crack))
}

pub fn advance(seconds: F64) {
  @motion.advance(shown_slips(), @bench.grip, seconds)
  redraw()
}

// A fault that has been taken away is still drawn until its blocks are back.
fn redraw() {
  faults = @bench.shown_faults()
  if faults == @drawn_faults { return }
  is_closing = faults.size < @drawn_faults.size and @motion.slips[faults.size] != 0.0
  if not is_closing { @drawn_faults = faults }
}

// A move of the maker's own calls off any search.
fn make(change: fn(edit Bench)) {
  surprise.stop()
  apply(change)
}

fn apply(change: fn(edit Bench)) {
  before = copy @bench.draft
  change(edit @bench)
  if @bench.draft != before { draft.keep(@bench.draft) }
  redraw()
}

fn contact_of(touch: Touch) -> Contact {
  Contact { at: touch.at - @drift_at_press, pixel: touch.pixel }
}

pub fn press(touch: Touch) {
  if @bench.pointer() is not none { return }
  @drift_at_press = @motion.drift
  contact = contact_of(touch)
  make(it => it.press(touch.pointer, contact, touch.reach))
}

pub fn move(touch: Touch) {
  contact = contact_of(touch)
  if @bench.pointer() is not none { return make(it => it.drag(touch.pointer, contact)) }
  part = @bench.line.map(line => line.part_at(touch.at - @motion.drift, touch.reach))
  @is_over_line = part is some(:line | :knob)
}

pub fn release(pointer: Int) {
  if @bench.pointer() is not none { make(it => it.release(pointer)) }
}

pub fn move_line(units: Int) { make(it => it.adjust(units, 0)) }
pub fn turn_line(turns: Int) { make(it => it.adjust(0, turns)) }
pub fn nudge(steps: Int) { make(it => it.nudge(steps)) }
pub fn let_go() { make(it => it.let_go()) }
pub fn put_back() { make(it => it.put_back()) }
pub fn rub_out() { make(it => it.rub_out()) }
pub fn escape() { make(it => it.escape()) }
pub fn undo() { make(it => it.undo()) }
pub fn rename(name: Name) { apply(it => it.rename(name)) }

// Returns the crack that wouldn't be fair there, if the change is refused.
pub fn change_mountain(destination: Terrain) -> Int? {
  var unfair: Int? = none
  make(it => unfair = it.change_mountain(destination))
  unfair
}

// This leaves time for the last try on a slow phone, within the two seconds that are promised.
const search_time = 1300ms
const tries_between_frames = 4

pub action surprise() {
  skip if running

  apply(it => it.put_back())
  if not @bench.has_room() { return }
  (start, seed) = (Clock.monotonic(), Random.below(1 << 48))
  var rng = random.new(seed), tries = 0
  while game.is_in_workshop and Clock.monotonic() - start < search_time {
    quake = random_quake(edit rng)
    var is_made = false
    apply(it => is_made = it.add(quake) is none)
    if is_made { return }
    tries += 1
    if tries % tries_between_frames == 0 { await sleep(5ms) }
  }

  @bench.give_up()
}

// The whole mountain of the cliff that was last open.
fn blank_draft() -> Made { Made(Terrain.of(game.mountain.site)) }

// After a reload in the workshop, the draft comes back even if it has no earthquake.
fn first_draft() -> Made {
  if game.is_in_workshop and draft.find() is some(kept) { kept } else { blank_draft() }
}

pub action ask_to_start_again() {
  skip if running

  surprise.stop()
  if @bench.draft.is_whole() or await confirm_loss() { start_again() }
}

fn confirm_loss() -> Bool {
  await dialog.confirm(
    "Start again?",
    detail: "The draft's earthquakes and its name will be gone for good.",
    accept: "Yes, wipe it",
    decline: "No, keep it",
    is_destructive: true,
  )
}

fn start_again() {
  begin(blank_draft())
  draft.keep(@bench.draft)
}

fn begin(take opening: Made) {
  surprise.stop()
  @bench = Bench(opening)
  @motion = Motion { slips: shown_slips() }
  @drawn_faults = @bench.shown_faults()
}

pub fn enter() {
  if game.is_in_workshop { return }
  replay.pause()
  if draft.find() is some(kept) and not kept.is_whole() { begin(kept) } else { start_again() }
  game.enter_workshop()
}

pub fn play() {
  if @place is some(destination) { game.go_to(destination) }
}

// Otherwise this tab's next change would wipe out what another has done.
task follow_other_tabs {
  restart on draft.kept_plan

  if not game.is_in_workshop or draft.kept_plan == @bench.draft.plan { return }
  if draft.find() is some(kept) { begin(kept) }
}

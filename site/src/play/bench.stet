// What each thing that a maker does comes to: laying a line, pulling a block and letting go.
import ../rules/fault { Fault }
import ../world/made { Made, Refusal, could_be_made }
import ../world/plan { Name, Plan, Quake, Steps, Terrain, max_steps }
import ./grip { Contact, Grip, Hand }
import ./line { Line, middle_line }

// The last thing that happened, for the page to remark on. Each number is a crack.
pub type News = opened | adjusted | quaked(Int) | refused(Refusal) | undone | none_found | moved

// A pointer that's drawing a line, or is moving or turning the one that it went down on. Like a
// hand on a block, it does nothing until it has gone too far for a tap.
pub type Purpose = draw | move(Line) | turn(Line)
pub data Stroke { pointer: Int, start: Contact, purpose: Purpose, is_pulling: Bool = false }

// A grip is on a block beside the line, since only the new crack can slide.
pub type Bench {
  pub readonly draft: Made,
  pub readonly line: Line? = none,
  pub readonly grip: Grip? = none,
  pub readonly stroke: Stroke? = none,
  pub readonly news: News = :opened,
}
  claim if @grip is some(grip) {
    grip.crack == @draft.plan.quakes.size and @line?.lean == grip.lean and @stroke is none
  }
  // Only letting go or Surprise me makes an earthquake, and only Undo takes one back.
  claim every method except [let_go, release, add, undo, rename, change_mountain] {
    @draft == old @draft
  }

pub fn Bench.new(take draft: Made) -> Bench { Bench { draft } }

// The crack that the line would be.
pub fn Bench.new_crack(self) -> Int { @draft.plan.quakes.size }

// The faults to draw, which include the line's.
pub fn Bench.shown_faults(self) -> List<Fault> {
  var faults = @draft.plan.quakes.map(quake => quake.fault())
  if @line is some(line) { faults.push(line.fault()) }

  faults
}

pub fn Bench.shown_slip(self, crack: Int) -> F64 {
  if @grip is some(grip) and grip.crack == crack { return grip.shown_slip() }
  if @draft.plan.quakes.get(crack) is some(quake) { F64(quake.steps) } else { 0.0 }
}

// The earthquake that letting go would try to make.
pub fn Bench.held_quake(self) -> Quake? {
  line = try @line
  Quake { x: line.x, lean: line.lean, steps: try Steps.of((try @grip).steps()) }
}

// The pointer that's down, on a block or on the line.
pub fn Bench.pointer(self) -> Int? {
  if @stroke is some(stroke) { stroke.pointer } else { (try (try @grip).hand).pointer }
}

// Returns false, and says why, if the cliff has no room for another earthquake.
pub fn Bench.has_room(edit self) -> Bool {
  if @draft.is_full() { @news = :refused(:full) }
  not @draft.is_full()
}

// A block that's been nudged stays held, so that the maker can hunt for a place where it's fair.
fn Bench.lay(edit self, line: Line) {
  if not @has_room() { return }
  @line = line
  if edit @grip is some(grip) { grip.lean = line.lean }
  @news = :adjusted
}

// Moves the line to the right, and turns it clockwise. If there's none, this only lays one.
pub fn Bench.adjust(edit self, units: Int, turns: Int) {
  if @pointer() is not none { return }
  @lay(@line.map(line => line.moved(units).turned(turns)) else middle_line)
}

fn Bench.take_hold(edit self, line: Line, hand: Hand?) {
  proved require @line == line and @stroke is none

  @grip = Grip { crack: @new_crack(), lean: line.lean, from: 0, slip: 0.0, hand, reach: max_steps }
  @news = :adjusted
}

// Moves the block on the right of the line down by some steps, and keeps hold of it.
pub fn Bench.nudge(edit self, steps: Int) {
  if @pointer() is not none { return }
  line = @line else return @lay(middle_line)
  if @grip is none { @take_hold(line, none) }
  if edit @grip is some(grip) { grip.nudge(steps) }
}

// Whether a pointer went down at `start`, and has pulled nothing so far.
spec fn Bench.is_untouched_since(self, start: Contact) -> Bool {
  @held_quake() is none
    and (if @stroke is some(stroke) { identical(stroke.start, start) and not stroke.is_pulling })
    and if @grip?.hand is some(hand) { identical(hand.start, start) and not hand.is_pulling }
}

// A block that's been nudged goes back, since a tap mustn't make an earthquake.
pub fn Bench.press(edit self, pointer: Int, start: Contact, reach: F64) {
  claim if old @pointer() is none { @line == old @line }
  claim if old @pointer() is none { @pointer() is none or @is_untouched_since(start) }

  if @pointer() is not none or not @has_room() { return }
  @put_back()
  line = @line else {
    @stroke = Stroke { pointer, start, purpose: :draw }
    return
  }

  match line.part_at(start.at, reach) {
    :knob => @stroke = Stroke { pointer, start, purpose: :turn(line) }
    :line => @stroke = Stroke { pointer, start, purpose: :move(line) }
    :block(side) => @take_hold(line, Hand { pointer, start, side, under: none })
  }
}

pub fn Bench.drag(edit self, pointer: Int, contact: Contact) {
  claim if old @pointer() != pointer { identical(self, old self) }
  claim every start: Contact {
    if old @is_untouched_since(start) and contact.pixel.distance_to(start.pixel) <= 8.0 {
      identical(self, old self)
    }
  }

  if @pointer() != pointer { return }
  if edit @grip is some(grip) { grip.pull_to(contact) }
  stroke = copy @stroke else return
  if not stroke.is_pulling and not contact.has_left(stroke.start) { return }
  @stroke = Stroke { ..stroke, is_pulling: true }
  @lay(match stroke.purpose {
    :draw => Line.along(stroke.start.at, contact.at)
    :move(line) => line.dragged(stroke.start.at, contact.at)
    :turn(line) => line.turned_toward(contact.at)
  })
}

pub fn Bench.release(edit self, pointer: Int) {
  claim if old @pointer() == pointer
      and old @held_quake() is some(quake)
      and old @draft.refusal(quake) is none {
    @draft.plan == Plan { ..old @draft.plan, quakes: old @draft.plan.quakes + [quake] }
  } else {
    @draft == old @draft and @line == old @line
  }

  if @pointer() == pointer { @let_go() }
}

// If the earthquake is refused, the rock goes back and the line stays.
pub fn Bench.let_go(edit self) {
  claim @grip is none
  claim if old @held_quake() is some(quake) and old @draft.refusal(quake) is none {
    @draft.plan == Plan { ..old @draft.plan, quakes: old @draft.plan.quakes + [quake] }
  } else {
    @draft == old @draft and @line == old @line
  }

  held = @held_quake()
  (@grip, @stroke) = (none, none)
  if held is some(quake) and @add(quake) is some(refusal) { @news = :refused(refusal) }
}

// Makes an earthquake in place of the line's, unless it's refused.
pub fn Bench.add(edit self, quake: Quake) -> Refusal? {
  claim result == old @draft.refusal(quake)
  claim if result is none {
    @draft.plan == Plan { ..old @draft.plan, quakes: old @draft.plan.quakes + [quake] }
  } else {
    identical(self, old self)
  }

  crack = @new_crack()
  if @draft.add(quake) is some(refusal) { return refusal }
  (@line, @grip, @stroke) = (none, none, none)
  @news = :quaked(crack)
  none
}

pub fn Bench.give_up(edit self) { @news = :none_found }

// The block or the line that's held goes back to where it was.
pub fn Bench.put_back(edit self) {
  @grip = none
  stroke = @stroke.take() else return
  @line = match stroke.purpose {
    :draw => none
    :move(line) | :turn(line) => line
  }
}

pub fn Bench.rub_out(edit self) {
  @put_back()
  @line = none
  @news = :adjusted
}

// Escape takes back whatever was begun last.
pub fn Bench.escape(edit self) {
  claim @held_quake() is none

  if @grip is not none or @stroke is not none {
    @put_back()
  } else if @line is not none {
    @rub_out()
  }
}

pub fn Bench.can_undo(self) -> Bool { @held_quake() is not none or not @draft.is_whole() }

// As in the game, if a block is being held away from where it was, this only puts that back.
pub fn Bench.undo(edit self) {
  spec quakes = old @draft.plan.quakes
  claim if old @held_quake() is not none or quakes.is_empty() {
    @draft == old @draft
  } else {
    @draft.plan == Plan { ..old @draft.plan, quakes: quakes[..quakes.size - 1] }
  }

  was_pulled = @held_quake() is not none
  @put_back()
  if was_pulled or @draft.is_whole() { return }
  @rub_out()
  @draft.undo()
  @news = :undone
}

pub fn Bench.rename(edit self, take name: Name) {
  claim @draft.plan == Plan { ..old @draft.plan, name }

  @draft.rename(name)
}

// Returns the crack that wouldn't be fair there, if the change is refused.
pub fn Bench.change_mountain(edit self, terrain: Terrain) -> Int? {
  // Whatever comes of it, the maker loses none of their work.
  claim @draft.plan.quakes == old @draft.plan.quakes and @draft.plan.name == old @draft.plan.name
  claim @line == old @line

  claim (result is none)
    == (terrain == old @draft.plan.terrain or could_be_made(terrain, old @draft.plan.quakes))
  claim if result is none and terrain != old @draft.plan.terrain {
    @draft.plan.terrain == terrain and @grip is none
  } else {
    identical(self, old self)
  }

  if terrain == @draft.plan.terrain { return none }
  if @draft.change_mountain(terrain) is some(crack) { return crack }
  (@grip, @stroke) = (none, none)
  @news = :moved
  none
}

// A press that never gets more than 8 pixels from where it went down makes no earthquake, and
// leaves the line as it was. This function is only here for its claim.
pub fn a_tap_breaks_nothing(before: Bench, start: Contact, reach: F64, path: [Contact]) -> Bench {
  require before.pointer() is none
  require every contact in path { contact.pixel.distance_to(start.pixel) <= 8.0 }
  claim result.draft == before.draft and result.line == before.line

  var bench = before
  bench.press(1, start, reach)
  for contact in path { bench.drag(1, contact) }

  bench.release(1)
  bench
}

// What each thing that a maker does comes to: laying a line, pulling a block and letting go.
import ../rules/fault { Fault }
import ../world/made { Made, Refusal }
import ../world/plan { Name, Quake, Steps, max_steps }
import ./grip { Grip, Hand }
import ./line { Line, middle_line }

// The last thing that happened, for the page to remark on. Each number is a crack.
pub type News = opened | adjusted | quaked(Int) | refused(Refusal) | undone | none_found

// A grip is on a block beside the line, since only the new crack can slide.
pub type Bench {
  pub readonly draft: Made,
  pub readonly line: Line? = none,
  pub readonly grip: Grip? = none,
  pub readonly news: News = :opened,
}

pub fn Bench.new(take draft: Made) -> Bench { Bench { draft } }

// The crack that the line would be.
pub fn Bench.new_crack(self) -> Int { @draft.plan.quakes.size }

// The faults to draw, which include the line's.
pub fn Bench.shown_faults(self) -> List<Fault> {
  var faults = @draft.plan.quakes.map(quake => quake.fault())
  if @line is some(line) { faults.push(line.fault()) }

  faults
}

pub fn Bench.shown_slip(self, crack: Int) -> F64 {
  if @grip is some(grip) and grip.crack == crack { return grip.shown_slip() }
  if @draft.plan.quakes.get(crack) is some(quake) { F64(quake.steps) } else { 0.0 }
}

// The earthquake that letting go would try to make.
pub fn Bench.held_quake(self) -> Quake? {
  line = try @line
  Quake { x: line.x, lean: line.lean, steps: try Steps.of((try @grip).steps()) }
}

pub fn Bench.hand(self) -> Hand? { (try @grip).hand }

// Returns false, and says why, if the cliff has no room for another earthquake.
pub fn Bench.has_room(edit self) -> Bool {
  if @draft.is_full() { @news = :refused(:full) }
  not @draft.is_full()
}

// A block that's been nudged stays held, so that the maker can hunt for a place where it's fair.
fn Bench.lay(edit self, line: Line) {
  if not @has_room() { return }
  @line = line
  if edit @grip is some(grip) { grip.lean = line.lean }
  @news = :adjusted
}

// Moves the line to the right, and turns it clockwise. If there's none, this only lays one.
pub fn Bench.adjust(edit self, units: Int, turns: Int) {
  if @hand() is not none { return }
  @lay(@line.map(line => line.moved(units).turned(turns)) else middle_line)
}

fn Bench.take_hold(edit self, line: Line, hand: Hand?) {
  @grip = Grip { crack: @new_crack(), lean: line.lean, from: 0, slip: 0.0, hand, reach: max_steps }
  @news = :adjusted
}

// Moves the block on the right of the line down by some steps, and keeps hold of it.
pub fn Bench.nudge(edit self, steps: Int) {
  if @hand() is not none { return }
  line = @line else return @lay(middle_line)
  if @grip is none { @take_hold(line, none) }
  if edit @grip is some(grip) { grip.nudge(steps) }
}

// If the earthquake is refused, the rock goes back and the line stays.
pub fn Bench.let_go(edit self) {
  held = @held_quake()
  @grip = none
  if held is some(quake) and @add(quake) is some(refusal) { @news = :refused(refusal) }
}

// Makes an earthquake in place of the line's, unless it's refused.
pub fn Bench.add(edit self, quake: Quake) -> Refusal? {
  crack = @new_crack()
  if @draft.add(quake) is some(refusal) { return refusal }
  @rub_out()
  @news = :quaked(crack)
  none
}

pub fn Bench.give_up(edit self) { @news = :none_found }

pub fn Bench.put_back(edit self) { @grip = none }

pub fn Bench.rub_out(edit self) {
  @put_back()
  @line = none
  @news = :adjusted
}

// Escape takes back whatever was begun last.
pub fn Bench.escape(edit self) {
  if @grip is not none { @put_back() } else if @line is not none { @rub_out() }
}

pub fn Bench.can_undo(self) -> Bool { @held_quake() is not none or not @draft.is_whole() }

// As in the game, if a block is being held away from where it was, this only puts that back.
pub fn Bench.undo(edit self) {
  was_pulled = @held_quake() is not none
  @put_back()
  if was_pulled or @draft.is_whole() { return }
  @rub_out()
  @draft.undo()
  @news = :undone
}

pub fn Bench.rename(edit self, take name: Name) { @draft.rename(name) }

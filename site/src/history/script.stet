// The order of events in a cliff's replay, and how long each takes.

// An earthquake and its undoing each name their fault.
pub type Act = reveal | rewind | seas | stroll | burial | weather | quake(Int) | repair(Int) | today

table Act.seconds(self) -> F64 {
  :reveal    => 2.4
  :rewind    => 1.6
  :seas      => 3.2
  :stroll    => 12.0
  :burial    => 2.8
  :weather   => 3.0
  :quake(_)  => 1.7
  :repair(_) => 0.7
  :today     => 5.0
}

fn acts(fault_count: Size) -> List<Act> {
  opening: List<Act> = [:reveal, :rewind, :seas, :stroll, :burial, :weather]
  quakes = List.filled_by(fault_count, crack => Act.quake(crack))
  repairs = List.filled_by(fault_count, crack => Act.repair(crack)).reversed()
  opening + quakes + repairs + [Act.today]
}

pub fn running_time(fault_count: Size) -> F64 {
  var total = 0.0
  for act in acts(fault_count) { total += act.seconds() }

  total
}

// `progress` runs from 0 to 1 through the act.
pub data Cue { act: Act, progress: F64 }

pub fn cue_at(fault_count: Size, seconds: F64) -> Cue {
  var left = max(seconds, 0.0)
  for act in acts(fault_count) {
    if left < act.seconds() { return Cue { act, progress: left / act.seconds() } }
    left -= act.seconds()
  }

  Cue { act: :today, progress: 1.0 }
}

// Goes smoothly from 0 to 1 while the progress goes between two values.
pub fn Cue.eased(self, from: F64 = 0.0, to: F64 = 1.0) -> F64 {
  share = ((@progress - from) / (to - from)).clamp(0.0, 1.0)
  share * share * (3.0 - 2.0 * share)
}

// How far through its throw a fault is.
pub fn Cue.share_slipped(self, crack: Int) -> F64 {
  match @act {
    :quake(latest) if crack == latest => @eased(from: 0.25, to: 0.65)
    :repair(latest) if crack == latest => 1.0 - @eased(to: 0.8)
    :quake(latest) | :repair(latest) if crack < latest => 1.0
    else => 0.0
  }
}

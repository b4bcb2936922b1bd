// What the replay shows at each moment.
import ../paint/ancient { Ground }
import ../paint/cracks { Look }
import ../paint/picture { Picture, Walker }
import ../world/land { mud_top, pace }
import ../world/site { Site }
import ./anatomy { anatomy_of }
import ./gait { trail_end }
import ./script { Cue }

// The heights between which the replay lays down its beds.
const first_seabed = 640.0
const last_seabed = 60.0

const stroll_start = -420.0
const stroll_end = 1440.0
const far = 9999.0

pub fn picture_at(site: Site, cue: Cue) -> Picture {
  Picture {
    slips: List.filled_by(site.faults.size, i => F64(site.faults[i].throw) * cue.share_slipped(i)),
    looks: List.filled_by(site.faults.size, crack => look_at(cue, crack)),
    ground: ground_at(site, cue),
    walker: walker_at(cue),
    gilded_to: gilded_to(site, cue),
  }
}

pub fn is_quaking(cue: Cue) -> Bool { cue.act is :quake(_) and 0.2 < cue.progress < 0.65 }

// The number of the last print that the creature has made, while it's on its stroll.
pub fn footfalls_at(site: Site, cue: Cue) -> Int? {
  if cue.act != :stroll { return none }
  ((try ground_at(site, cue)).trail_end / pace).floor().to_int()
}

fn between(from: F64, to: F64, share: F64) -> F64 { from + (to - from) * share }

fn look_at(cue: Cue, crack: Int) -> Look {
  match cue.act {
    :reveal if cue.progress < 0.3 => :mended
    :quake(latest) if crack == latest => if cue.progress < 0.7 { :stuck } else { :plain }
    :repair(latest) if crack == latest => :loose
    :quake(latest) | :repair(latest) if crack < latest => :plain
    else => :unseen
  }
}

// There's none once the mountain has its present shape.
fn ground_at(site: Site, cue: Cue) -> Ground? {
  match cue.act {
    :rewind => Ground {
      level: between(last_seabed, first_seabed, cue.eased()),
      carving: 1.0,
      greenery: 1.0,
      sea: cue.eased(from: 0.6),
    }
    :seas => Ground {
      level: between(first_seabed, mud_top, cue.eased(to: 0.75)),
      sea: 1.0 - cue.eased(from: 0.7),
      ferns: cue.eased(from: 0.85),
    }
    :stroll => Ground {
      level: mud_top,
      ferns: 1.0,
      trail_end: trail_end(
        anatomy_of(site.species),
        between(stroll_start, stroll_end, cue.progress),
      ),
    }
    :burial => Ground {
      level: between(mud_top, last_seabed, cue.eased(from: 0.15)),
      sea: cue.eased(to: 0.2) - cue.eased(from: 0.8),
      ferns: 1.0 - cue.eased(to: 0.15),
      trail_end: far,
    }
    :weather => Ground {
      level: last_seabed,
      carving: cue.eased(to: 0.7),
      greenery: cue.eased(from: 0.7),
      trail_end: far,
    }
    else => none
  }
}

fn walker_at(cue: Cue) -> Walker? {
  match cue.act {
    :stroll => Walker {
      x: between(stroll_start, stroll_end, cue.progress),
      opacity: cue.eased(to: 0.03) - cue.eased(from: 0.97),
    }
    :today => Walker { x: ghost_x(cue), opacity: cue.eased(to: 0.25), is_ghost: true }
    else => none
  }
}

// The ghost slows to a halt in the middle of the cliff.
fn ghost_x(cue: Cue) -> F64 { between(-20.0, 496.0, 1.0 - (1.0 - cue.progress).pow(1.5)) }

fn gilded_to(site: Site, cue: Cue) -> F64? {
  match cue.act {
    :reveal => between(-300.0, 1600.0, cue.eased(to: 0.9))
    :today => trail_end(anatomy_of(site.species), ghost_x(cue))
    else => none
  }
}

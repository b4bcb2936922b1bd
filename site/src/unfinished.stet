// The one unfinished cliff that the browser keeps between visits. It has a slot of its own, so that
// damage to it can't harm the stars.
import json { Json }
import storage
import ./play/play { Play }
import ./rules/attempt { Attempt, Snapshot }
import ./rules/fault { Fault }
import ./world/place { Place }

// `cliff` is its place's code.
data Unfinished { cliff: Text, attempt: Snapshot }
Unfinished is Json

const slot_name = "unfinished"

// The notice of a failed save would cover a phone's tools in the middle of play.
live saved = storage.slot<Unfinished?>(slot_name, none, shows_notice: false)

fn save(kept: Unfinished?) {
  @saved.set(kept)

  // An older copy would come back with stars that have since been lost, or after Restart.
  if @saved.has_failed { _ = Storage.set(:local, slot_name, none) }
}

pub fn keep(place: Place, attempt: Attempt) {
  save(Unfinished { cliff: place.code(), attempt: attempt.snapshot() })
}

// If it's another cliff that's kept, that one stays.
pub fn forget(place: Place) {
  if @saved.value?.cliff == place.code() { save(none) }
}

// The play that was left at a place, which has these faults.
pub fn resume(place: Place, faults: [Fault]) -> Play? {
  kept = try @saved.value
  if kept.cliff == place.code() { Play.resume(faults, kept.attempt) } else { none }
}

// Where there's a play to resume.
pub fn find_place() -> Place? {
  place = try Place.parse(try @saved.value?.cliff)
  if resume(place, place.site().faults) is none { none } else { place }
}

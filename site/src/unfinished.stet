// The one unfinished cliff that the browser keeps between visits. It has a slot of its own, so that
// damage to it can't harm the stars.
import json { Json }
import storage
import ./play/play { Play }
import ./rules/attempt { Attempt, Snapshot }
import ./rules/fault { Fault }
import ./world/place { Place }

// `cliff` is its place's code.
data Unfinished { cliff: Text, attempt: Snapshot }
Unfinished is Json

live saved = storage.slot<Unfinished?>("unfinished", none)

pub fn keep(place: Place, attempt: Attempt) {
  @saved.set(Unfinished { cliff: place.code(), attempt: attempt.snapshot() })
}

// If it's another cliff that's kept, that one stays.
pub fn forget(place: Place) {
  if @saved.value?.cliff == place.code() { @saved.set(none) }
}

// The play that was left at a place, which has these faults.
pub fn resume(place: Place, faults: [Fault]) -> Play? {
  kept = try @saved.value
  if kept.cliff == place.code() { Play.resume(faults, kept.attempt) } else { none }
}

// Where there's a play to resume.
pub fn find_place() -> Place? {
  place = try Place.parse(try @saved.value?.cliff)
  if resume(place, place.site().faults) is none { none } else { place }
}

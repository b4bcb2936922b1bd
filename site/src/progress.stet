// The stars that the player has earned, which the browser keeps between visits.
import json { Json }
import storage
import ./rules/attempt { Stars }
import ./world/charted { charted }
import ./world/place { Chapter, Place }

// The best result at each charted cliff, by its code.
data Progress { stars: Map<Text, Stars> = Map() }
Progress is Json

live saved = storage.slot("progress", Progress {})

pub const chapters: List<Chapter> = List.filled_by(charted.size, i => Chapter(i + 1))

pub fn stars_at(chapter: Chapter) -> Stars { @saved.value.stars.get("{chapter}") else 0 }

pub fn first_unmended() -> Chapter? { chapters.first_where(chapter => stars_at(chapter) == 0) }

pub fn record(place: Place, stars: Stars) {
  if place is not :charted(_) { return }
  code = place.code()
  @saved.change(it => it.stars[code] = max(stars, it.stars.get(code) else 0))
}

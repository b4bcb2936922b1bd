// What the canvas should show now, which is either the puzzle or its replay.
import ./effects
import ./game
import ./history/film { picture_at }
import ./paint/cracks { Look, Tag }
import ./paint/picture { Picture }
import ./play/tags { tag_spots }
import ./replay
import ./world/mountain { slips_of }

live is_at_rest = game.motion.slips == slips_of(game.cliff)
live spots = tag_spots(game.mountain, game.cliff)

pub live picture = Picture {
  ..if game.play.is_solved() and @is_at_rest { history() } else { puzzle() },
  drift: game.motion.drift + effects.shake,
  puffs: effects.puffs,
}

fn history() -> Picture { picture_at(game.mountain.site, replay.cue) }

fn puzzle() -> Picture {
  Picture {
    slips: game.motion.slips,
    looks: List.filled_by(game.cliff.faults.size, crack => look_of(crack)),
    tags: if @is_at_rest { tags() } else { [] },
    arrows_on: if game.play.hand() is none { game.play.loose_crack() } else { none },
  }
}

fn look_of(crack: Int) -> Look {
  if game.play.loose_crack() == crack { return :loose }
  if game.play.is_mended(crack) { return :mended }
  if game.play.picked == crack { :stuck } else { :plain }
}

fn tags() -> List<Tag> {
  game.cracks_by_letter.filter(crack => not game.play.is_mended(crack)).filter_map(crack => {
    is_lit = game.play.picked == crack or game.hovered == crack
    Tag { at: try @spots[crack], letter: game.letter_of(crack), is_lit }
  })
}

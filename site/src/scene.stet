// What the canvas should show now, which is the puzzle, its replay or the workshop.
import ./effects
import ./game
import ./history/film { picture_at }
import ./paint/cracks { Look, Tag }
import ./paint/guide { Guide, Verdict }
import ./paint/picture { Picture }
import ./play/tags { tag_spot, tag_spots }
import ./replay
import ./workshop
import ./world/mountain { slips_of }

live is_at_rest = game.motion.slips == slips_of(game.cliff)
live spots = tag_spots(game.mountain, game.cliff)

pub live mountain = if game.is_in_workshop { workshop.mountain } else { game.mountain }

live drift = if game.is_in_workshop { workshop.motion.drift } else { game.motion.drift }

pub live picture = Picture { ..subject(), drift: @drift + effects.shake, puffs: effects.puffs }

fn subject() -> Picture {
  if game.is_in_workshop { return draft() }
  if game.play.is_solved() and @is_at_rest { history() } else { puzzle() }
}

fn history() -> Picture { picture_at(game.mountain.site, replay.cue) }

fn puzzle() -> Picture {
  Picture {
    slips: game.motion.slips,
    looks: List.filled_by(game.cliff.faults.size, crack => look_of(crack)),
    tags: if @is_at_rest { tags() } else { [] },
    arrows_on: if game.play.hand() is none { game.play.loose_crack() } else { none },
  }
}

fn look_of(crack: Int) -> Look {
  if game.play.loose_crack() == crack { return :loose }
  if game.play.is_mended(crack) { return :mended }
  if game.play.picked == crack { :stuck } else { :plain }
}

fn tags() -> List<Tag> {
  game.cracks_by_letter.filter(crack => not game.play.is_mended(crack)).filter_map(crack => {
    is_lit = game.play.picked == crack or game.hovered == crack
    Tag { at: try @spots[crack], letter: game.letter_of(crack), is_lit }
  })
}

// The cracks at fault in the earthquake that's being held, or that has just been refused.
live blamed: List<Int> = if workshop.objection is some(:unfair(flaw)) { flaw.cracks() } else { [] }

live verdict: Verdict = if workshop.objection is not none {
  :unfair
} else if workshop.held is not none {
  :fair
} else {
  :untried
}

fn draft() -> Picture {
  count = workshop.mountain.site.faults.size
  slips = workshop.motion.slips[..count]
  Picture {
    slips,
    looks: List.filled_by(count, crack => look_in_draft(crack)),
    // The new crack has a cross on its handle instead.
    tags: @blamed.filter(crack => crack < workshop.bench.new_crack()).filter_map(crack => Tag {
      at: try tag_spot(workshop.mountain, slips, crack),
      letter: "!",
      is_lit: true,
    }),
    guide: workshop.bench.line.map(line => Guide {
      line,
      verdict: @verdict,
      has_handles: workshop.bench.grip?.hand is none,
    }),
  }
}

fn look_in_draft(crack: Int) -> Look {
  if @blamed.has(crack) { return :stuck }
  if crack < workshop.bench.new_crack() { return :plain }
  if workshop.bench.line is none { :unseen } else { @verdict.look }
}

// The bar under the cliff while it's still broken: what to do next, the score, and the tools.
import icons { Icon }
import ./game
import ./play/grip { Grip }
import ./world/mountain { slips_of }

pub view Toolbar() {
  live attempt = game.play.attempt
  live breaks = game.mountain.trail_breaks(slips_of(game.cliff)).size

  <footer class="bar">
    <div class="words">
      <p role="status">{describe_play()}</p>
      <ul class="score">
        <li>
          <Icon name={icons.footprints}/>"{@breaks.with_noun("break", "breaks")} in the trail"
        </li>
        <li>"{@attempt.slides.with_noun("slide", "slides")}, par {@attempt.par()}"</li>
      </ul>
    </div>
    <div class="tools">
      <CrackButtons/>
      <SlideButtons/>
      <div role="group" aria-label="Second thoughts">
        <button class="ghost" disabled={not game.play.can_undo()} on.click={game.undo()}>
          <Icon name={icons.undo_2}/><span>"Undo"</span>
        </button>
        <button
          class="ghost"
          data-tip="Shows the latest break, and costs a star"
          on.click={game.hint()}
        >
          <Icon name={icons.lightbulb}/><span>"Hint"</span>
        </button>
        <button class="ghost" on.click={game.start_over()}>
          <Icon name={icons.rotate_ccw}/><span>"Restart"</span>
        </button>
      </div>
    </div>
  </footer>
}

view CrackButtons() {
  <div role="group" class="cracks" aria-label="Cracks">
    for crack in game.cracks_by_letter {
      is_mended = game.play.is_mended(crack)
      <button
        aria-label="Crack {game.letter_of(crack)}{if is_mended { ", mended" } else { "" }}"
        aria-pressed={game.play.picked == crack}
        class.mended={is_mended}
        on.click={game.pick(crack)}
      >
        {game.letter_of(crack)}
      </button>
    }
  </div>
}

view SlideButtons() {
  live is_stuck = game.play.loose_crack() is none

  <div role="group" aria-label="The block on the right">
    <button
      class="icon"
      aria-label="Slide up"
      data-tip="Slide the right block up"
      disabled={@is_stuck}
      on.click={game.nudge(-1)}
    >
      <Icon name={icons.arrow_up}/>
    </button>
    <button
      class="icon"
      aria-label="Slide down"
      data-tip="Slide the right block down"
      disabled={@is_stuck}
      on.click={game.nudge(1)}
    >
      <Icon name={icons.arrow_down}/>
    </button>
    <button class="primary" disabled={not game.is_nudged} on.click={game.let_go()}>"Let go"</button>
  </div>
}

fn describe_play() -> Text {
  if game.play.grip is some(grip) and grip.steps() != 0 {
    return "{describe_pull(grip)} Let go to leave it there."
  }

  match game.play.news {
    :arrived if game.is_stand_in =>
      "That link didn't work, so here's another cliff. Ask for the whole link again."
    :resumed if game.is_stand_in =>
      "That link didn't work, so you're carrying on where you left off."
    :arrived => game.mountain.site.note
    :resumed => "You're carrying on where you left off."
    :picked(crack) if game.play.is_mended(crack) =>
      "{name(crack)} is mended. Sliding it would break the rock again."
    :picked(crack) => "{name(crack)} runs unbroken. Drag either block along it."
    :hinted(crack) => "{name(crack)} is the latest break. Slide it until the stripes meet."
    :refused(crack) if game.play.is_mended(crack) => "{name(crack)} is already mended."
    :refused(crack) =>
      "{name(crack)} won't budge. A later crack has cut it, so undo that one first."
    :mended(crack) => "{name(crack)} is mended. Which crack runs straight now?"
    :misaligned(crack) => "{name(crack)} isn't home yet. Look for stripes and fossils that match."
    :undone => "That slide is undone, though it still counts."
    :missed => "Pick a crack first, by touching it or pressing its letter."
  }
}

fn name(crack: Int) -> Text { "Crack {game.letter_of(crack)}" }

pub fn describe_pull(grip: Grip) -> Text {
  is_left = grip.hand?.side == :left
  way = if (grip.steps() > 0) != is_left { "down" } else { "up" }
  steps = grip.steps().abs().with_noun("step", "steps")
  "The {if is_left { "left" } else { "right" }} block is {steps} {way}."
}

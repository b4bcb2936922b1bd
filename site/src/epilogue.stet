// The bar under the cliff once it's mended: the result, and the controls of the replay.
import icons { Icon }
import ./game
import ./replay
import ./stars { StarRow }
import ./workshop

pub view Epilogue() {
  <footer class="bar epilogue">
    <Verdict/>
    <Player/>
    <div class="tools">
      <button class="ghost" on.click={game.start_over()}>
        <Icon name={icons.rotate_ccw}/><span>"Restart"</span>
      </button>
      if game.place is :made(_) {
        <button class="primary wordy" on.click={workshop.enter()}>"Break your own"</button>
      } else {
        <button class="primary" on.click={game.go_on()}>
          "Next cliff" <Icon name={icons.arrow_right}/>
        </button>
      }
    </div>
  </footer>
}

view Verdict() {
  live attempt = game.play.attempt

  <div class="verdict">
    <h3>"Mended" <StarRow stars={@attempt.stars()}/></h3>
    <ul class="score">
      <li class.lost={not @attempt.is_within_par()}>
        "{@attempt.slides.with_noun("slide", "slides")}, par {@attempt.par()}"
      </li>
      <li class.lost={@attempt.has_stumbled}>
        if @attempt.has_stumbled { "A wrong crack or a hint" } else { "No wrong crack, no hint" }
      </li>
    </ul>
  </div>
}

view Player() {
  live percent = (replay.seconds / replay.length * 100.0).round_to(1)

  <div class="words">
    <p role="status">{caption()}</p>
    <div class="player">
      <button
        class="ghost icon small"
        aria-label={if replay.is_playing { "Pause" } else { "Play" }}
        on.click={replay.play_or_pause()}
      >
        if replay.is_playing { <Icon name={icons.pause}/> } else { <Icon name={icons.play}/> }
      </button>
      <input
        type="range"
        aria-label="History"
        min="0"
        max="100"
        step="0.1"
        value={@percent}
        on.input={replay.wind_to(value)}
      />
    </div>
  </div>
}

fn caption() -> Text {
  site = game.mountain.site
  match replay.cue.act {
    :reveal => "Every layer lines up, and the trail runs unbroken."
    :rewind => "Now wind the clock back…"
    :seas => "A shallow sea lays down sand and mud, bed upon bed."
    :stroll =>
      "{site.species.age} million years ago, a {site.species.title} strolls across the mud."
    :burial => "The sea returns and buries the trail, and the mud turns to stone."
    :weather => "Wind and rain carve out a mountain."
    :quake(crack) => {
      steps = site.faults[crack].throw.abs().with_noun("step", "steps")
      "Earthquake {crack + 1} of {site.faults.size}: crack {game.letter_of(crack)} slips {steps}."
    }
    :repair(_) => "Then you come along and slide it all back, latest break first."
    :today => "After {site.species.age} million years, the {site.species.title} has its trail back."
  }
}

// The bar under the cliff once it's mended.
import icons { Icon }
import ./game
import ./stars { StarRow }

pub view Epilogue() {
  live attempt = game.play.attempt

  <footer class="bar epilogue">
    <div class="verdict">
      <h3>"Mended" <StarRow stars={@attempt.stars()}/></h3>
      <ul class="score">
        <li>"{@attempt.slides.with_noun("slide", "slides")}, par {@attempt.par()}"</li>
        <li>
          if @attempt.has_stumbled { "A wrong crack or a hint" } else { "No wrong crack, no hint" }
        </li>
      </ul>
    </div>
    <div class="tools">
      <button class="ghost" on.click={game.start_over()}>
        <Icon name={icons.rotate_ccw}/><span>"Restart"</span>
      </button>
      <button class="primary" on.click={game.go_on()}>
        "Next cliff" <Icon name={icons.arrow_right}/>
      </button>
    </div>
  </footer>
}

// Mend the Broken Mountain: a puzzle in which faults are undone, latest break first.
import icons { Icon }
import ./atlas { Atlas }
import ./epilogue { Epilogue }
import ./game
import ./keys
import ./stage { Stage }
import ./toolbar { Toolbar }

view Page() {
  var shows_atlas = false

  <main class="game dark" on.keydown={keys.press(event)}>
    <header>
      <hgroup>
        <h1>"Mend the Broken Mountain"</h1>
        <h2>{game.mountain.site.name}</h2>
      </hgroup>
      <nav>
        <button on.click={@shows_atlas = true}>
          <Icon name={icons.mountain}/><span>"Cliffs"</span>
        </button>
      </nav>
    </header>
    <Stage/>
    if game.play.is_solved() { <Epilogue/> } else { <Toolbar/> }
    if @shows_atlas { <Atlas on.close={@shows_atlas = false}/> }
  </main>
}

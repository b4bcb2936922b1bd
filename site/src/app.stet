// Mend the Broken Mountain: a puzzle in which faults are undone, latest break first.
import ./game
import ./keys
import ./stage { Stage }
import ./toolbar { Toolbar }

view Page() {
  <main class="game dark" on.keydown={keys.press(event)}>
    <header>
      <hgroup>
        <h1>"Mend the Broken Mountain"</h1>
        <h2>{game.mountain.site.name}</h2>
      </hgroup>
    </header>
    <Stage/>
    <Toolbar/>
  </main>
}

// The dialog that explains the game.
import icons { Icon }
import widgets/dialog
import widgets/shortcuts
import ./game
import ./keys

pub view Help(on.close) {
  <dialog.Dialog class="help" aria-label="How to play" on.close={on.close()}>
    <header>
      <h2>"How to play"</h2>
      <button class="ghost icon" aria-label="Close" on.click={on.close()}>
        <Icon name={icons.x}/>
      </button>
    </header>
    if game.is_in_workshop {
      <Breaking/>
      <h3>"Mending a cliff"</h3>
      <Mending/>
    } else {
      <Mending/>
      <Breaking/>
    }
  </dialog.Dialog>
}

view Mending() {
  <section>
    <p>
      "A fault is a crack where one block of rock slid past another. "
      "Undo them all, so that every layer and the buried trail run unbroken."
    </p>
    <Diagram/>
    <ol>
      <li>
        <b>"Find the latest break."</b>
        " Only a crack that runs straight across the cliff can slide."
      </li>
      <li>
        <b>"Touch that crack first,"</b>
        " so that it lights up. Until then, a press near any crack picks that one, even to drag."
      </li>
      <li>
        <b>"Drag a block along it"</b>
        " until the layers meet, and let go. It turns gold if you're right."
      </li>
      <li><b>"Look again."</b>" An older crack has just become straight."</li>
    </ol>
    <p>
      "You get a star for mending the cliff, one for using a single slide for each fault, "
      "and one for never picking a broken crack that's still unmended, or taking a hint."
    </p>
    <details>
      <summary>"Keys"</summary>
      <p>"Press a crack's letter to pick it, and Enter to let go."</p>
      <shortcuts.Sheet commands={keys.fixed_commands}/>
    </details>
  </section>
}

view Breaking() {
  <section>
    <h3>"Break your own"</h3>
    <p>"The workshop, in the list of cliffs, lets you break a mountain for a friend to mend."</p>
    <ol>
      <li>
        <b>"Draw a line"</b>
        " across the rock. Drag the line to move it, or a knob to turn it. The eraser rubs it out."
      </li>
      <li>
        <b>"Drag the rock beside it"</b>
        " up to four steps. A green tick means that it's fair, and letting go makes the earthquake."
      </li>
      <li><b>"Name it,"</b>" and then play it or copy its link."</li>
    </ol>
    <p>
      "You can make seven earthquakes, and two in a row can lean the same way. One that could mislead "
      "a player is refused. Fair places get scarce, so try Surprise me if you're stuck."
    </p>
    <p>
      <b>"Change mountain"</b>
      ", at the top, moves your earthquakes to another mountain, if they're still fair there."
    </p>
    <details>
      <summary>"Workshop keys"</summary>
      <p>"Press an arrow key to lay a line, and Enter to let go."</p>
      <shortcuts.Sheet commands={keys.workshop_commands}/>
    </details>
  </section>
}

view Diagram() {
  <svg
    viewBox="0 0 400 120"
    role="img"
    aria-label="A straight, young crack cuts an older one into two pieces that don't meet"
  >
    <path d="M0 0H260L140 120H0Z" fill="#8a4536"/>
    <path d="M260 0H400V120H140Z" fill="#6e3330"/>
    <path class="older" d="M176 0 210 50M182 78 210 120"/>
    <path class="younger" d="M260 0 140 120"/>
    <text x="250" y="34">"Younger: straight"</text>
    <text x="50" y="34">"Older: cut in two"</text>
  </svg>
}

// The dialog that explains the game.
import icons { Icon }
import widgets/dialog
import widgets/shortcuts
import ./keys

pub view Help(on.close) {
  <dialog.Dialog class="help" aria-label="How to play" on.close={on.close()}>
    <header>
      <h2>"How to play"</h2>
      <button class="ghost icon" aria-label="Close" on.click={on.close()}>
        <Icon name={icons.x}/>
      </button>
    </header>
    <p>
      "A fault is a crack where one block of rock slid past another. "
      "Undo them all, so that every layer and the buried trail run unbroken."
    </p>
    <Diagram/>
    <ol>
      <li>
        <b>"Find the latest break."</b>
        " Only a crack that runs straight across the cliff can slide."
      </li>
      <li>
        <b>"Drag a block along it"</b>
        " until the layers meet, and let go. It turns gold if you're right."
      </li>
      <li><b>"Look again."</b>" An older crack has just become straight."</li>
    </ol>
    <p>
      "You get a star for mending the cliff, one for using a single slide for each fault, "
      "and one for never picking a broken crack that's still unmended, or taking a hint."
    </p>
    <details>
      <summary>"Keys"</summary>
      <p>"Press a crack's letter to pick it, and Enter to let go."</p>
      <shortcuts.Sheet commands={keys.fixed_commands}/>
    </details>
  </dialog.Dialog>
}

view Diagram() {
  <svg
    viewBox="0 0 400 120"
    role="img"
    aria-label="A straight, young crack cuts an older one into two pieces that don't meet"
  >
    <path d="M0 0H260L140 120H0Z" fill="#8a4536"/>
    <path d="M260 0H400V120H140Z" fill="#6e3330"/>
    <path class="older" d="M176 0 210 50M182 78 210 120"/>
    <path class="younger" d="M260 0 140 120"/>
    <text x="250" y="34">"Younger: straight"</text>
    <text x="50" y="34">"Older: cut in two"</text>
  </svg>
}

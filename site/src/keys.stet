// The keyboard's shortcuts.
import widgets/shortcuts { Command }
import ./game

pub type Order = pick(Int) | nudge(Int) | put_back | undo | hint

pub const fixed_commands: List<Command<Order>> = [
  Command { id: Order.nudge(-1), label: "Slide the right block up", keys: "up" },
  Command { id: Order.nudge(1), label: "Slide the right block down", keys: "down" },
  Command { id: Order.put_back, label: "Put the block back", keys: "escape" },
  Command { id: Order.undo, label: "Undo", keys: "mod+z" },
  Command { id: Order.hint, label: "Hint", keys: "h" },
]

const letter_keys: List<shortcuts.Keys> = ["a", "b", "c", "d", "e", "f", "g"]

live commands = fixed_commands + List.filled_by(game.cracks_by_letter.size, i => {
  Command { id: Order.pick(game.cracks_by_letter[i]), label: "Pick a crack", keys: letter_keys[i] }
})

var listener = shortcuts.Listener()

pub fn press(key: KeyEvent) {
  if game.play.is_solved() { return }
  order = @listener.press(key, @commands) else return
  match order {
    :pick(crack) => game.pick(crack)
    :nudge(steps) => game.nudge(steps)
    :put_back => game.put_back()
    :undo => game.undo()
    :hint => game.hint()
  }

  // Enter lets go, but only on the cliff, since on a button it has to press that button.
  Window.focus("cliff")
}

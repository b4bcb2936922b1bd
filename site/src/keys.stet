// The keyboard's shortcuts.
import widgets/shortcuts { Command }
import ./game
import ./workshop

pub type Order = pick(Int) | nudge(Int) | put_back | undo | hint

pub const fixed_commands: List<Command<Order>> = [
  Command { id: Order.nudge(-1), label: "Slide the right block up", keys: "up" },
  Command { id: Order.nudge(1), label: "Slide the right block down", keys: "down" },
  Command { id: Order.put_back, label: "Put the block back", keys: "escape" },
  Command { id: Order.undo, label: "Undo", keys: "mod+z" },
  Command { id: Order.hint, label: "Hint", keys: "h" },
]

const letter_keys: List<shortcuts.Keys> = ["a", "b", "c", "d", "e", "f", "g"]

live commands = fixed_commands + List.filled_by(game.cracks_by_letter.size, i => {
  Command { id: Order.pick(game.cracks_by_letter[i]), label: "Pick a crack", keys: letter_keys[i] }
})

pub type Craft = move(Int) | turn(Int) | nudge(Int) | escape | undo

pub const workshop_commands: List<Command<Craft>> = [
  Command { id: Craft.move(-10), label: "Move the line left", keys: "left" },
  Command { id: Craft.move(10), label: "Move the line right", keys: "right" },
  Command { id: Craft.move(-1), label: "Move it a little left", keys: "shift+left" },
  Command { id: Craft.move(1), label: "Move it a little right", keys: "shift+right" },
  Command { id: Craft.turn(-1), label: "Turn it counterclockwise", keys: "q" },
  Command { id: Craft.turn(1), label: "Turn it clockwise", keys: "e" },
  Command { id: Craft.nudge(-1), label: "Slide the right block up", keys: "up" },
  Command { id: Craft.nudge(1), label: "Slide the right block down", keys: "down" },
  Command { id: Craft.escape, label: "Put the block back, or rub out the line", keys: "escape" },
  Command { id: Craft.undo, label: "Undo", keys: "mod+z" },
]

var listener = shortcuts.Listener()

pub fn press(key: KeyEvent) {
  if key.in_text_field { return }
  is_taken = if game.is_in_workshop { press_in_workshop(key) } else { press_in_game(key) }

  // Enter lets go, but only on the cliff, since on a button it has to press that button.
  if is_taken { Window.focus("cliff") }
}

fn press_in_game(key: KeyEvent) -> Bool {
  if game.play.is_solved() { return false }
  order = @listener.press(key, @commands) else return false
  match order {
    :pick(crack) => game.pick(crack)
    :nudge(steps) => game.nudge(steps)
    :put_back => game.put_back()
    :undo => game.undo()
    :hint => game.hint()
  }

  true
}

fn press_in_workshop(key: KeyEvent) -> Bool {
  craft = @listener.press(key, workshop_commands) else return false
  match craft {
    :move(units) => workshop.move_line(units)
    :turn(turns) => workshop.turn_line(turns)
    :nudge(steps) => workshop.nudge(steps)
    :escape => workshop.escape()
    :undo => workshop.undo()
  }

  true
}

// The keyboard. Letters lay panes, and one list gives the other keys and their help sheet.
import browser
import widgets/shortcuts { Command }
import ./camera
import ./game
import ./hand
import ./light_table
import ./play
import ./rules/grid { Axis }

const zoom_step = 1.4

type Order =
  | step(Axis, Int)
  | slide(Axis, Int)
  | flip
  | new_word
  | put_back
  | turn
  | hint
  | undo
  | redo
  | zoom_in
  | zoom_out
  | show_all
  | let_go

const tools: List<Command<Order>> = [
  Command { id: :flip, label: "Point across or down", keys: "space" },
  Command { id: :new_word, label: "Start a new word", keys: "enter" },
  Command { id: :put_back, label: "Put a pane back", keys: "backspace" },
  Command { id: :turn, label: "Turn a run", keys: "/" },
  Command { id: :hint, label: "Take a hint", keys: "?" },
  Command { id: :undo, label: "Undo", keys: "mod+z" },
  Command { id: :redo, label: "Redo", keys: "mod+shift+z" },
  Command { id: :zoom_in, label: "Zoom in", keys: "plus" },
  Command { id: :zoom_out, label: "Zoom out", keys: "-" },
  Command { id: :show_all, label: "Show all", keys: "0" },
]

// The help explains these in a sentence, or they need none, so they're left off its sheet.
const movements: List<Command<Order>> = [
  Command { id: :step(:across, -1), label: "Left", keys: "left" },
  Command { id: :step(:across, 1), label: "Right", keys: "right" },
  Command { id: :step(:down, -1), label: "Up", keys: "up" },
  Command { id: :step(:down, 1), label: "Down", keys: "down" },
  Command { id: :slide(:across, -1), label: "Slide left", keys: "shift+left" },
  Command { id: :slide(:across, 1), label: "Slide right", keys: "shift+right" },
  Command { id: :slide(:down, -1), label: "Slide up", keys: "shift+up" },
  Command { id: :slide(:down, 1), label: "Slide down", keys: "shift+down" },
  Command { id: :zoom_in, label: "Zoom in, where + needs Shift", keys: "shift+plus" },
  Command { id: :zoom_in, label: "Zoom in, without Shift", keys: "=" },
  Command { id: :let_go, label: "Call off a drag", keys: "escape" },
]

var listener = shortcuts.Listener()

pub fn press(event: KeyEvent) {
  if game.is_finished { return }

  // A button that has the focus keeps the keys that press it.
  if event.key is " " | "Enter" and document.active_element?.tag_name == "BUTTON" { return }
  if letter_of(event) is some(letter) {
    event.prevent_default()
    play.type_letter(letter)
  } else {
    obey(@listener.press(event, tools + movements) else return)
  }

  Window.focus("table")
}

fn letter_of(event: KeyEvent) -> u8? {
  if event.ctrl or event.meta or event.alt or event.key.size != 1 { return none }
  letter = event.key.upper_ascii()[0]
  if letter is 'A'..='Z' { letter } else { none }
}

fn obey(order: Order) {
  match order {
    :step(axis, count) => play.step_cursor(axis, count)
    :slide(axis, count) => play.slide(axis, count)
    :flip => play.choose(game.bench.cursor)
    :new_word => play.start_new_run()
    :put_back => play.put_back()
    :turn => play.turn()
    :hint => play.take_hint()
    :undo => game.undo()
    :redo => game.redo()
    :zoom_in => camera.zoom(zoom_step, game.bench.cursor)
    :zoom_out => camera.zoom(1.0 / zoom_step, game.bench.cursor)
    :show_all => light_table.show_all()
    :let_go => hand.cancel()
  }
}

pub view KeySheet() { <shortcuts.Sheet commands={tools}/> }

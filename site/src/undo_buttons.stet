import icons { Icon }
import widgets/shortcuts { Command }
import ./desk

type Action = undo | redo

const commands = [
  Command { id: Action.undo, label: "Undo", keys: "mod+z" },
  Command { id: Action.redo, label: "Redo", keys: "mod+shift+z" },
]

var listener = shortcuts.Listener()

pub fn hear(key: KeyEvent) {
  match @listener.press(key, commands) {
    some(:undo) => desk.step_back()
    some(:redo) => desk.step_forward()
    none => {}
  }
}

pub view UndoButtons() {
  <button
    class="ghost icon"
    aria-label="Undo"
    data-tip="Undo"
    disabled={not desk.can_undo}
    on.click={desk.step_back()}
  >
    <Icon name={icons.undo_2}/>
  </button>
  <button
    class="ghost icon"
    aria-label="Redo"
    data-tip="Redo"
    disabled={not desk.can_redo}
    on.click={desk.step_forward()}
  >
    <Icon name={icons.redo_2}/>
  </button>
}

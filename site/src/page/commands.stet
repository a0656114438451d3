// What the toolbar's buttons and the shortcuts do.
import widgets/shortcuts
import ./building
import ./viewpoint

pub table Command | label: Str        | keys: Str {
  undo            | "Undo"            | "mod+z"
  redo            | "Redo"            | "mod+shift+z"
  cancel          | "Give up a drag"  | "escape"
  turn_left       | "Turn left"       | "q"
  turn_right      | "Turn right"      | "e"
  overhead        | "Look from above" | "t"
  night           | "Nightfall"       | "n"
}

pub const listed =
  Command.all.map(it => shortcuts.Command { id: it, label: it.label, keys: it.keys })

var listener = shortcuts.Listener()

pub fn hear(event: KeyEvent) {
  if @listener.press(event, listed) is some(command) { run(command) }
}

pub fn run(command: Command) {
  match command {
    :undo => building.step_back()
    :redo => building.step_forward()
    :cancel => building.cancel_stroke()
    :turn_left => viewpoint.turn(-1)
    :turn_right => viewpoint.turn(1)
    :night => viewpoint.toggle_night()
    :overhead => viewpoint.toggle_overhead()
  }
}

import icons { Icon }
import ./building
import ./castle_menu { CastleMenu }
import ./commands { Command }

pub view Toolbar() {
  <div class="toolbar" role="group" aria-label="Tools">
    <Tool command={:undo} disabled={not building.can_undo}><Icon name={icons.undo_2}/></Tool>
    <Tool command={:redo} disabled={not building.can_redo}><Icon name={icons.redo_2}/></Tool>
    <hr/>
    <CastleMenu/>
  </div>
}

view Tool(command: Command, children: view(), ...button) {
  <button
    class="ghost icon"
    aria-label={command.label}
    data-tip={command.label}
    on.click={commands.run(command)}
    ...
  >
    children()
  </button>
}

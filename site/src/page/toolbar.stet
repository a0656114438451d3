import icons { Icon }
import extra/zoomable/buttons
import ./building
import ./castle_menu { CastleMenu }
import ./commands { Command }
import ./viewpoint

pub view Toolbar() {
  <div class="toolbar" role="group" aria-label="Tools">
    <Tool command={:undo} disabled={not building.can_undo}><Icon name={icons.undo_2}/></Tool>
    <Tool command={:redo} disabled={not building.can_redo}><Icon name={icons.redo_2}/></Tool>
    <hr/>
    <Tool command={:turn_left}><Icon name={icons.rotate_ccw_square}/></Tool>
    <Tool command={:turn_right}><Icon name={icons.rotate_cw_square}/></Tool>
    <Tool command={:overhead} aria-pressed={viewpoint.is_overhead}><Icon name={icons.bird}/></Tool>
    <Tool command={:night} aria-pressed={viewpoint.is_night}><Icon name={icons.moon}/></Tool>
    <hr/>
    <CastleMenu/>
  </div>
  <div class="zoom">
    <buttons.Buttons
      can_zoom_in={viewpoint.zoom < viewpoint.most_zoom}
      can_zoom_out={viewpoint.zoom > viewpoint.least_zoom}
      on.zoom={viewpoint.zoom_by(value)}
    />
  </div>
}

view Tool(command: Command, children: view(), ...button) {
  <button
    class="ghost icon"
    aria-label={command.label}
    data-tip={command.label}
    on.click={commands.run(command)}
    ...
  >
    children()
  </button>
}

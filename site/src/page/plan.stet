// The guidebook's plan and its key. Stone can be laid on the plan too.
import ../rules/castle { Part }
import ../rules/forms { Form }
import ../rules/grid { Cell, column, nearest_cell, row, side }
import ../rules/groups { largest_area }
import ../rules/legend { Entry, outline_path, squares_path }
import ./building
import ./presses

// About this many letters of a label fit across one cell.
const letters_per_cell = 2.3

live entries = legend.entries(building.castle, building.part_names)
live pointed_form = building.cursor.map(cell => building.castle.form_at(cell)) else none

// The form whose line in the key the pointer is on.
var consulted: Form? = none

fn cell_under(event: PointerEvent) -> Cell {
  nearest_cell(event.x / event.width * F64(side), event.y / event.height * F64(side))
}

fn move(event: PointerEvent) {
  cell = cell_under(event)
  building.point_at(cell)
  presses.move(:plan, event, cell)
}

pub view Plan() {
  <figure class="plan">
    <svg
      viewBox="0 0 {side} {side}"
      role="img"
      aria-label="Ground plan"
      on.mount={presses.start_afresh(:plan)}
      on.pointerdown={presses.press(:plan, event, () => cell_under(event))}
      on.pointermove={move(event)}
      on.pointerup={presses.lift(:plan, event)}
      on.pointercancel={presses.cancel(:plan, event)}
      on.pointerleave={building.point_at(none)}
    >
      <Paper/>
      for i, part in building.castle.parts.reversed() key i { <Footprint part={part}/> }
      for i, gate in building.castle.gates key i {
        <path class="opening" d={squares_path(gate.opening.cells())}/>
      }
      for i, part in building.castle.parts key i { <Label part={part}/> }
      if building.cursor is some(cell) {
        <rect class="cursor" x={column(cell)} y={row(cell)} width="1" height="1"/>
      }
    </svg>
  </figure>
}

view Paper() {
  <path
    class="squares"
    d={List.filled_by(side - 1, i => "M{i + 1} 0v{side}M0 {i + 1}h{side}").join("")}
  />
  <g class="compass" transform="translate({F64(side) - 1.3} 2.3)">
    <path d="M0 -1L.2 -.2L.8 0L.2 .2L0 1L-.2 .2L-.8 0L-.2 -.2z"/>
    <text y="-1.15">"N"</text>
  </g>
}

view Footprint(part: Part) {
  <g
    class="part {part.form.name}"
    class.yard={part.form.is_yard()}
    class.consulted={@consulted == part.form}
  >
    <path class="fill" d={squares_path(part.cells)}/>
    <path class="outline" d={outline_path(part.cells)}/>
  </g>
}

// Every part has its number in the key, and its title too where there's room.
view Label(part: Part) {
  room = largest_area(part.cells) else return
  entry = @entries.first_where(it => it.form == part.form) else return
  has_room = F64(room.width) * letters_per_cell >= F64(part.form.title.char_count() + 2)
  text = if has_room { "{entry.number} {part.form.title}" } else { "{entry.number}" }
  (x, y) = (F64(room.x) + F64(room.width) / 2.0, F64(room.y) + F64(room.depth) / 2.0)

  // A gatehouse's pale letters would fade where they cross its opening.
  if part.form.has_gate() {
    width = max(F64(text.char_count()) / letters_per_cell, 0.8)
    <rect
      class="plate gatehouse"
      x={x - width / 2.0}
      y={y - 0.48}
      width={width}
      height="0.96"
      rx="0.2"
    />
  }
  <text class="label {part.form.name}" class.yard={part.form.is_yard()} x={x} y={y} dy="0.26">
    {text}
  </text>
}

pub view Key() {
  // A line that goes from under the pointer never hears it leave.
  task stop_consulting {
    restart on @entries

    @consulted = none
  }

  if @entries.is_empty() {
    <p class="note">"Nothing stands here yet. Lay a block, on the island or on this plan."</p>
  }
  <ol class="key" aria-label="Key to the plan">
    for entry in @entries {
      <li
        class.pointed={@pointed_form == entry.form}
        on.pointerenter={@consulted = entry.form}
        on.pointerleave={@consulted = none}
      >
        <span class="numeral {entry.form.name}" class.yard={entry.form.is_yard()}>
          "{entry.number}"
        </span>
        <strong>{entry.form.title}</strong>
        <span class="size">{entry.size}</span>
        <small>{entry.roll_call()}</small>
      </li>
    }
  </ol>
}

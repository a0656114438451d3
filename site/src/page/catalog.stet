// The guidebook's pages on the forms: a portrait of each that's been found, and a hint for the
// rest.
import browser
import extra/gestures { Placement }
import ../picture/camera { Camera, point }
import ../picture/growth { Growth }
import ../picture/life/cast { cast_of }
import ../picture/pieces { center_of, pieces_of }
import ../picture/scene { Scene }
import ../rules/castle { Castle }
import ../rules/forms { Form }
import ../rules/groups { Area }
import ../rules/guide { chapters, example, hint, lore }
import ../rules/legend { squares_path }
import ./discoveries
import ./paint { paint_marks, paint_scene, start_picture }

const portrait_size = 104.0

pub view Catalog() {
  <ul class="catalog">
    for form in chapters {
      <li>
        if discoveries.found.has(form) { <Found form={form}/> } else { <Undiscovered form={form}/> }
      </li>
    }
  </ul>
}

view Found(form: Form) {
  <article class="found">
    <canvas
      role="img"
      aria-label="{form.title}, as it looks"
      on.mount={keep_painted(element, form)}
    ></canvas>
    <div>
      <h3>{form.title}</h3>
      <p>{lore(form)}</p>
      <p class="hint">{hint(form)}</p>
    </div>
  </article>
}

pub view Undiscovered(form: Form) {
  var is_revealed = false

  <article class="undiscovered">
    <button
      class="plain clue"
      aria-label="Pattern for: {hint(form)}"
      aria-expanded={@is_revealed}
      on.click={@is_revealed = not @is_revealed}
    >
      if @is_revealed { <Pattern form={form}/> } else { <b>"?"</b> <small>"Show me"</small> }
    </button>
    <div>
      <h3>"Undiscovered"</h3>
      <p class="hint">{hint(form)}</p>
    </div>
  </article>
}

view Pattern(form: Form) {
  cells = example(form).cells()
  area = Area.around(cells)

  <svg viewBox="{area.x - 1} {area.y - 1} {area.width + 2} {area.depth + 2}" aria-hidden="true">
    <path d={squares_path(cells)}/>
  </svg>
}

// After its graphics restart, the browser gives the canvas back blank.
fn keep_painted(canvas: HTMLCanvasElement, form: Form) {
  paint_portrait(canvas, form)
  canvas.on_contextrestored(_ => paint_portrait(canvas, form))
}

fn paint_portrait(canvas: HTMLCanvasElement, form: Form) {
  pen = canvas.get_context("2d") else return
  castle = Castle.of(example(form))
  part = castle.parts.first_where(it => it.form == form) else panic("an example lacks its form")
  pieces = pieces_of(castle)
  frame = start_picture(
    pen,
    point(portrait_size, portrait_size),
    framing(Area.around(part.cells), stature(form)),
  )
  paint_scene(pen, Scene.of(castle, pieces, Camera(), Growth().ages), frame)

  // Those on the ground are left out, since nothing here would hide them behind a wall.
  for actor in cast_of(castle, pieces) {
    if actor.route[0].z > 0.0 { paint_marks(pen, actor.pose(Camera(), 1.0).marks) }
  }
}

// About how tall a form is, in cells.
table stature(form: Form) -> F64 {
  :great_tower or :wizards_tower or :palace => 6.2
  :great_gatehouse or :tower or :lighthouse or :keep or :chapel => 4.7
  :gatehouse or :turret or :windmill or :great_hall => 3.0
  :curtain_wall or :forebuilding            => 3.0
  else                                      => 1.2
}

fn framing(area: Area, height: F64) -> Placement {
  scale = portrait_size / max(F64(max(area.width, area.depth)) + 1.8, height + 0.7)
  focus = Camera().project(center_of(area).at(height / 2.0))
  Placement {
    x: portrait_size / 2.0 - focus.x * scale,
    y: portrait_size / 2.0 - focus.y * scale,
    scale,
  }
}

// The island's two canvases. The lower has all that stands still, and is only painted when that
// changes. The upper has what moves, and is painted on every frame.
import browser
import extra/gestures
import ../picture/art/cursor { cursor }
import ../picture/growth { Growth, Herald, fully_grown, herald_leaves }
import ../picture/life/cast { cast_of, wildlife }
import ../picture/pieces { cell_center }
import ../rules/grid { nearest_cell }
import ../rules/samples
import ./backdrop
import ./building
import ./paint { Pen, paint_marks, paint_ribbon, start_picture }
import ./paint_life { paint_actors }
import ./pointing
import ./presses
import ./viewpoint

var growth = Growth()

live ages = @growth.ages
live actors = cast_of(building.castle, backdrop.pieces) + wildlife(building.castle)

// Nobody moves in until their place is finished.
live arrived =
  @actors.filter(actor => actor.route.all(it => @ages[nearest_cell(it.x, it.y)] == fully_grown))

// The actors' clock, in seconds. It stands still for someone who has asked for less motion.
var time = 0.0

fn animate(upper: HTMLCanvasElement) {
  upper_pen = upper.get_context("2d") else return
  lower_pen = document.element("canvas#scene").get_context("2d") else return
  var last_frame = await Window.next_frame()
  advance(0.0)
  loop {
    viewpoint.resize(F64(upper.client_width), F64(upper.client_height))
    pointing.keep_up()
    backdrop.refresh(lower_pen, @ages)
    paint_upper(upper_pen)
    now = await Window.next_frame()
    advance(min(now - last_frame, 250.0) / 1000.0)
    last_frame = now
  }
}

fn advance(seconds: F64) {
  is_calm = Window.matches_media("(prefers-reduced-motion: reduce)")
  @growth.notice(building.castle)
  @growth.advance(seconds, is_instant: is_calm)
  if not is_calm { @time += seconds }
  viewpoint.glide(if is_calm { 1.0 } else { 1.0 - (-9.0 * seconds).exp() })
}

fn paint_upper(pen: Pen) {
  start_picture(pen, viewpoint.size, viewpoint.placement)
  paint_actors(pen, @arrived, backdrop.scene, backdrop.masks, @time)
  if building.cursor is some(cell) and not building.is_drawing {
    paint_marks(pen, cursor(viewpoint.camera, cell, is_removing: building.stones.has(cell)))
  }

  for herald in @growth.heralds { paint_herald(pen, herald) }
  if building.stones == samples.starter { paint_invitation(pen) }
}

fn paint_herald(pen: Pen, herald: Herald) {
  opacity = (4.0 * min(herald.age - 0.25, herald_leaves - herald.age)).clamp(0.0, 1.0)
  tip = viewpoint.camera.project(herald.place)
  paint_ribbon(pen, herald.form.title, tip, viewpoint.placement.scale, opacity: opacity)
}

fn paint_invitation(pen: Pen) {
  paint_marks(pen, cursor(viewpoint.camera, samples.starter_gap, is_removing: false))
  tip = viewpoint.camera.project(
    cell_center(samples.starter_gap).at(1.4 + 0.12 * (@time * 3.0).sin())
  )
  paint_ribbon(pen, "Lay a block in this gap", tip, viewpoint.placement.scale)
}

pub view Stage() {
  <canvas
    id="scene"
    aria-hidden="true"
    on.mount={element.on_contextrestored(_ => backdrop.forget_picture())}
  ></canvas>
  <canvas
    id="life"
    role="application"
    tabindex="0"
    aria-label="The island. Move with the arrow keys, and press Enter to lay or remove a block."
    on.mount={await animate(element)}
    on.pointerdown={pointing.press(event)}
    on.pointermove={pointing.move(event)}
    on.pointerup={presses.lift(:island, event)}
    on.pointercancel={presses.cancel(:island, event)}
    on.pointerleave={pointing.leave()}
    on.contextmenu.prevent={}
    on.wheel.prevent={viewpoint.follow(gestures.wheel(event, always_zooms: true))}
    on.keydown={pointing.hear(event)}
  ></canvas>
}

// The canvas that shows the island.
import browser
import ../picture/pieces { pieces_of }
import ../picture/scene { Scene }
import ./building
import ./paint { paint_scene, start_picture }
import ./viewpoint

live pieces = pieces_of(building.castle)
live scene = Scene.of(building.castle, @pieces, viewpoint.camera)

// This paints only when something has changed.
fn show_scene(canvas: HTMLCanvasElement) {
  pen = canvas.get_context("2d") else return
  loop {
    shown = (building.stones, viewpoint.camera, viewpoint.placement)
    start_picture(pen, viewpoint.size, viewpoint.placement)
    paint_scene(pen, @scene)
    while shown == (building.stones, viewpoint.camera, viewpoint.placement) {
      _ = await Window.next_frame()
      viewpoint.resize(F64(canvas.client_width), F64(canvas.client_height))
    }
  }
}

pub view Stage() {
  <canvas
    class="scene"
    role="img"
    aria-label="The island"
    on.mount={await show_scene(element)}
  ></canvas>
}

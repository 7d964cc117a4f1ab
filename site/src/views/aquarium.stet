// The canvas that shows the tank.
import browser
import ../game
import ../paint/scene
import ../tank/space

const most_pixels_across = 2200

pub view Aquarium() {
  <canvas id="tank" role="img" aria-label="The tank" on.mount={await animate(element)}></canvas>
}

fn animate(canvas: HTMLCanvasElement) {
  pen = canvas.get_context("2d") else return
  loop {
    fit_to_screen(canvas)
    scene.paint(pen, game.tank, game.lead)
    _ = await Window.next_frame()
  }
}

fn fit_to_screen(canvas: HTMLCanvasElement) {
  across =
    (F64(canvas.client_width) * window.device_pixel_ratio).to_int_clamped(1, most_pixels_across)
  down = (F64(across) * space.height / space.width).to_int_clamped(1, most_pixels_across)
  if canvas.width == across and canvas.height == down { return }
  canvas.width = across
  canvas.height = down
}

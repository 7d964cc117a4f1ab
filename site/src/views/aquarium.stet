// The canvas that shows the tank, and the gestures made on it.
import browser
import ../game
import ../paint/scene
import ../tank/space { Vector }

const most_pixels_across = 2200

// A press that strays this far is a stroke, and no longer a tap.
const tap_slack = 20.0

// `touched` is the animal that it landed on, which may have swum on by the time that it ends.
data Gesture { pointer: Int, start: Vector, touched: Size?, last_gust: Vector, is_tap: Bool = true }

var gesture: Gesture? = none

pub view Aquarium() {
  <canvas
    id="tank"
    role="img"
    aria-label="A tank of {game.tank.colony.living()} jellyfish in {game.tank.weather().phrase}"
    on.mount={await animate(element)}
    on.pointerdown={press(event)}
    on.pointermove={drag(event)}
    on.pointerup={release(event)}
    on.pointercancel={if is_held(event) { @gesture = none }}
  ></canvas>
}

// This may be above the surface or in the sand, where a gauge can be.
fn point_of(event: PointerEvent) -> Vector {
  Vector(event.x, event.y) * (space.width / max(event.width, 1.0))
}

fn place_of(event: PointerEvent) -> Vector { point_of(event).kept_in_water(0.0) }

fn is_held(event: PointerEvent) -> Bool { @gesture?.pointer == event.id }

fn press(event: PointerEvent) {
  if event.button != 0 { return }
  start = place_of(event)
  touched = game.tank.animal_at(point_of(event), lead: game.lead)
  @gesture = Gesture { pointer: event.id, start, touched, last_gust: start }
}

fn drag(event: PointerEvent) {
  held = @gesture else return
  if not is_held(event) { return }
  place = place_of(event)
  is_tap = held.is_tap and place.distance_to(held.start) < tap_slack
  @gesture = Gesture { ..held, last_gust: game.stroke(held.last_gust, place), is_tap }
}

fn release(event: PointerEvent) {
  if not is_held(event) { return }
  if @gesture.take() is some(held) and held.is_tap { game.tap(held.start, held.touched) }
}

fn animate(canvas: HTMLCanvasElement) {
  pen = canvas.get_context("2d") else return
  loop {
    fit_to_screen(canvas)
    scene.paint(pen, game.tank, game.lead)
    if game.phase != :choosing { scene.paint_labels(pen, game.tank, game.followed, game.lead) }
    _ = await Window.next_frame()
  }
}

fn fit_to_screen(canvas: HTMLCanvasElement) {
  across =
    (F64(canvas.client_width) * window.device_pixel_ratio).to_int_clamped(1, most_pixels_across)
  down = (F64(across) * space.height / space.width).to_int_clamped(1, most_pixels_across)
  if canvas.width == across and canvas.height == down { return }
  canvas.width = across
  canvas.height = down
}

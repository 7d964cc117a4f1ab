// The canvas that shows the tank, and the gestures made on it.
import browser
import ../game
import ../paint/scene
import ../tank/space { Vector }

const most_pixels_across = 2200

// A press that strays this far is a stroke, and no longer a tap.
const tap_slack = 20.0

// The halves of a double click or tap are this near to each other.
const double_click_milliseconds = 500.0
const double_click_pixels = 32.0

// `touched` is the animal that it landed on, which may have swum on by the time that it ends.
data Gesture { pointer: Int, start: Vector, touched: Size?, last_gust: Vector, is_tap: Bool }

var gesture: Gesture? = none

// The end of the latest press on anything but the tank, which keeps its own from bubbling up.
var other_release: PointerEvent? = none

pub view Aquarium() {
  <canvas
    id="tank"
    role="img"
    aria-label="A tank of {game.tank.colony.living()} jellyfish in {game.tank.weather().phrase}"
    on.mount={await animate(element)}
    on.pointerdown={press(event)}
    on.pointermove={drag(event)}
    on.pointerup={release(event)}
    on.pointercancel={if is_held(event) { @gesture = none }}
  ></canvas>
}

// This may be above the surface or in the sand, where a gauge can be.
fn point_of(event: PointerEvent) -> Vector {
  Vector(event.x, event.y) * (space.width / max(event.width, 1.0))
}

fn place_of(event: PointerEvent) -> Vector { point_of(event).kept_in_water(0.0) }

fn is_held(event: PointerEvent) -> Bool { @gesture?.pointer == event.id }

pub fn note_other_release(event: PointerEvent) { @other_release = event }

// A button over the tank goes with the first half of a double click, and leaves the water to take
// the second. Stet's own guard drops only clicks, and a tap here needn't make one.
fn is_meant_for_a_button(event: PointerEvent) -> Bool {
  first = @other_release else return false
  gap = Vector(event.client_x - first.client_x, event.client_y - first.client_y)
  event.time_stamp - first.time_stamp < double_click_milliseconds
    and gap.length() < double_click_pixels
}

fn press(event: PointerEvent) {
  if event.button != 0 { return }
  start = place_of(event)
  touched = game.tank.animal_at(point_of(event), lead: game.lead)
  is_tap = not is_meant_for_a_button(event)
  @gesture = Gesture { pointer: event.id, start, touched, last_gust: start, is_tap }
}

fn drag(event: PointerEvent) {
  held = @gesture else return
  if not is_held(event) { return }
  place = place_of(event)
  is_tap = held.is_tap and place.distance_to(held.start) < tap_slack
  @gesture = Gesture { ..held, last_gust: game.stroke(held.last_gust, place), is_tap }
}

fn release(event: PointerEvent) {
  event.stop_propagation()
  if not is_held(event) { return }
  if @gesture.take() is some(held) and held.is_tap { game.tap(held.start, held.touched) }
}

fn animate(canvas: HTMLCanvasElement) {
  pen = canvas.get_context("2d") else return
  loop {
    fit_to_screen(canvas)
    scene.paint(pen, game.tank, game.lead)
    if game.phase != :choosing { scene.paint_labels(pen, game.tank, game.followed, game.lead) }
    _ = await Window.next_frame()
  }
}

fn fit_to_screen(canvas: HTMLCanvasElement) {
  across =
    (F64(canvas.client_width) * window.device_pixel_ratio).to_int_clamped(1, most_pixels_across)
  down = (F64(across) * space.height / space.width).to_int_clamped(1, most_pixels_across)
  if canvas.width == across and canvas.height == down { return }
  canvas.width = across
  canvas.height = down
}

// Turns the pointer and the keys into changes to the player's map.
import browser
import page
import ./art/camera { Camera }
import ./game
import ./rules/bounds { Bounds }
import ./rules/desk { Desk, Grip }
import ./rules/landmark { Landmark }
import ./rules/offset { Offset }
import ./rules/point { Point }
import ./rules/sketch { Sketch }
import ./rules/spot { Spot }

pub var work = Desk()

// Where the mouse or the arrow keys would put the next landmark.
var cursor: Spot? = none

// What was chosen in the tray before the first finger landed.
var chosen_before_touch: Landmark? = none

// The map as it was when it last had no room to turn.
var cramped: Sketch? = none
pub live is_cramped = @cramped == @work.sketch

pub live next = @work.next(game.country)

pub live aim: (Landmark, Spot)? = if @next is some(landmark) and @cursor is some(at) {
  (landmark, at)
} else {
  none
}

pub live missing_count = @work.sketch.missing(game.country).size

pub live can_move_all = @next is none and @work.grip is none and not @work.is_pinched

pub fn clear() {
  @work = Desk()
  @cursor = none
  @chosen_before_touch = none
  @cramped = none
}

// Either finger of a pinch may be off the map, so this listens to the whole window. It hears a
// finger land before the map or a tile does.
pub fn watch_fingers() {
  window.on_pointerdown(
    event => if event.pointer_type == "touch" { land_finger(event.is_primary) },
    capture: true,
  )

  // The pointer's events stop once the browser takes over to zoom, but these go on.
  window.on_touchend(event => if event.touches.is_empty() { end_pinch() })
  window.on_touchcancel(event => if event.touches.is_empty() { end_pinch() })
}

fn land_finger(is_first: Bool) {
  if is_first {
    // The window isn't told when a finger lifts from something that has left the page.
    end_pinch()
    @chosen_before_touch = @work.chosen
  } else {
    @work.begin_pinch()
  }
}

fn end_pinch() {
  if @work.is_pinched { @work.chosen = @chosen_before_touch }
  @work.end_pinch()
}

pub fn choose_by_keyboard(landmark: Landmark) {
  @work.chosen = landmark
  @cursor = @work.sketch.spots.get(landmark) else Spot {}
  Window.focus("stage")
}

pub fn press_map(event: PointerEvent) {
  if game.phase is not :mapping or event.button != 0 { return }
  (place, reach) = locate(event) else return
  @work.press(game.country, event.id, place, reach)
  @cursor = none
}

pub fn press_tile(event: PointerEvent, landmark: Landmark) {
  if event.button != 0 or @work.is_pinched { return }
  @work.chosen = landmark
  @work.hold(Grip { pointer: event.id, load: :one(landmark, Point {}, none) })
}

pub fn move(event: PointerEvent) {
  if game.phase is not :mapping { return }
  found = locate(event)
  @work.drag(event.id, found.map(((place, _)) => place))
  @cursor = none
  if found is some((place, reach)) and @work.grip is none and not event.touch {
    if @work.landmark_at(place, reach) is none { @cursor = place.nearest_spot() }
  }
}

pub fn release(event: PointerEvent) {
  if canvas_bounds() is some(bounds) { @work.release(event.id, bounds) }
}

pub fn cancel_drag() { @work.cancel_drag() }

pub fn hide_cursor() { @cursor = none }

// The place under the pointer and the radius of a token, in meters, if it's over the canvas.
fn locate(event: PointerEvent) -> (Point, F64)? {
  box = try page.rect("#stage")
  pixel = Point(event.client_x - box.x, event.client_y - box.y)
  if not (0.0 <= pixel.x < box.width and 0.0 <= pixel.y < box.height) { return none }
  above = Camera { width: box.width, height: box.height }
  (above.place_on_map(pixel), above.token_radius() * camera.rim / above.radius())
}

fn canvas_bounds() -> Bounds? {
  box = try page.rect("#stage")
  Camera { width: box.width, height: box.height }.bounds()
}

pub fn press_key(event: KeyEvent) {
  if game.phase is not :mapping or event.alt or event.ctrl or event.meta { return }
  here = @cursor else Spot {}
  if arrow(event.key, if event.shift { 10 } else { 50 }) is some(step) {
    if @can_move_all { slide(step) } else { aim_at(Point.at(here) + step.point()) }
  } else if event.key is "Enter" | " " {
    if not event.repeat { place_next(here) }
  } else {
    return
  }

  event.prevent_default()
}

fn slide(step: Offset) {
  if canvas_bounds() is some(bounds) { @work.sketch.slide(step, bounds) }
}

// The turn is counterclockwise.
pub fn turn(degrees: F64) {
  bounds = canvas_bounds() else return
  @cramped = if @work.sketch.turn(degrees, bounds) { none } else { @work.sketch }
}

// The keys go as far as a pointer can.
fn aim_at(place: Point) {
  box = page.rect("#stage") else return
  above = Camera { width: box.width, height: box.height }
  if above.radius() > 0.0 and above.nearest_in_view(place).nearest_spot() is some(at) {
    @cursor = at
  }
}

fn place_next(at: Spot) {
  if @work.is_pinched { return }
  landmark = @next else return
  @work.place(landmark, at)
}

table arrow(key: Str, meters: Int) -> Offset? {
  "ArrowLeft"  | _ => Offset(-meters, 0)
  "ArrowRight" | _ => Offset(meters, 0)
  "ArrowUp"    | _ => Offset(0, meters)
  "ArrowDown"  | _ => Offset(0, -meters)
  else             => none
}

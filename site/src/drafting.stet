// Turns the pointer and the keys into changes to the player's map.
import browser
import page
import ./art/camera { Camera }
import ./game
import ./rules/landmark { Landmark }
import ./rules/offset { Offset }
import ./rules/point { Point }
import ./rules/sketch { Sketch }
import ./rules/spot { Spot }
import ./rules/workspace { Workspace }

pub var work = Workspace()

// Where the mouse or the arrow keys would put the next landmark.
var cursor: Spot? = none

// The map as it was when it last had no room to turn.
var cramped: Sketch? = none
pub live is_cramped = @cramped == @work.desk.sketch

pub live next = @work.desk.next(game.country)

pub live aim: (Landmark, Spot)? = if @next is some(landmark) and @cursor is some(at) {
  (landmark, at)
} else {
  none
}

pub live missing_count = @work.desk.sketch.missing(game.country).size

pub live can_move_all = @next is none and @work.is_at_rest()

pub fn clear() {
  @work = Workspace()
  @cursor = none
  @cramped = none
}

// Either finger of a pinch may be off the map, so this listens to the whole window. It hears a
// finger land before the map or a tile does. The listeners last as long as the element whose
// `on.mount` calls this.
pub fn watch_fingers() {
  window.on_pointerdown(
    event => if event.pointer_type == "touch" { @work.land_finger(event.is_primary) },
    capture: true,
  )

  // The pointer's events stop once the browser takes over to zoom, but these go on.
  window.on_touchend(event => if event.touches.is_empty() { @work.lift_fingers() })
  window.on_touchcancel(event => if event.touches.is_empty() { @work.lift_fingers() })
}

pub fn choose_by_keyboard(landmark: Landmark) {
  @work.choose(landmark)
  @cursor = @work.desk.sketch.spots.get(landmark) else Spot {}
  Window.focus("stage")
}

pub fn press_map(event: PointerEvent) {
  if game.phase is not :mapping or event.button != 0 { return }
  (place, reach) = locate(event) else return
  @work.change((edit desk) => desk.press(game.country, event.id, place, reach))
  @cursor = none
}

pub fn press_tile(event: PointerEvent, landmark: Landmark) {
  if event.button == 0 {
    @work.change((edit desk) => desk.press_tile(event.id, landmark))
  }
}

pub fn move(event: PointerEvent) {
  if game.phase is not :mapping { return }
  found = locate(event)
  @work.change((edit desk) => desk.drag(event.id, found.map(((place, _)) => place)))
  @cursor = none
  if found is some((place, reach)) and @work.desk.grip is none and not event.touch {
    if @work.desk.landmark_at(place, reach) is none { @cursor = place.nearest_spot() }
  }
}

pub fn release(event: PointerEvent) {
  (above, _) = measure_canvas() else return
  @work.change((edit desk) => desk.release(event.id, above.bounds()))
}

pub fn cancel_drag() { @work.change((edit desk) => desk.cancel_drag()) }

pub fn hide_cursor() { @cursor = none }

// The camera that shows the map, and where the canvas's top left corner is in the window.
fn measure_canvas() -> (Camera, Point)? {
  box = try page.rect("#stage")
  (Camera { width: box.width, height: box.height }, Point(box.x, box.y))
}

// The place under the pointer and the radius of a token, in meters, if it's over the canvas.
fn locate(event: PointerEvent) -> (Point, F64)? {
  (above, corner) = try measure_canvas()
  pixel = Point(event.client_x, event.client_y) - corner
  if not (0.0 <= pixel.x < above.width and 0.0 <= pixel.y < above.height) { return none }
  (above.place_on_map(pixel), above.token_radius() * camera.rim / above.radius())
}

pub fn press_key(event: KeyEvent) {
  if game.phase is not :mapping or event.alt or event.ctrl or event.meta { return }
  here = @cursor else Spot {}
  if arrow(event.key, if event.shift { 10 } else { 50 }) is some(step) {
    if @can_move_all { slide(step) } else { aim_at(Point.at(here) + step.point()) }
  } else if event.key is "Enter" | " " {
    if not event.repeat { place_next(here) }
  } else {
    return
  }

  event.prevent_default()
}

fn slide(step: Offset) {
  (above, _) = measure_canvas() else return
  @work.change((edit desk) => desk.sketch.slide(step, above.bounds()))
}

// The turn is counterclockwise.
pub fn turn(degrees: F64) {
  (above, _) = measure_canvas() else return
  @work.change((edit desk) => {
    @cramped = if desk.sketch.turn(degrees, above.bounds()) { none } else { desk.sketch }
  })
}

// The keys go as far as a pointer can.
fn aim_at(place: Point) {
  (above, _) = measure_canvas() else return
  if above.radius() > 0.0 and above.nearest_in_view(place).nearest_spot() is some(at) {
    @cursor = at
  }
}

fn place_next(at: Spot) {
  landmark = @next else return
  @work.change((edit desk) => desk.place(landmark, at))
}

table arrow(key: Str, meters: Int) -> Offset? {
  "ArrowLeft"  | _ => Offset(-meters, 0)
  "ArrowRight" | _ => Offset(meters, 0)
  "ArrowUp"    | _ => Offset(0, meters)
  "ArrowDown"  | _ => Offset(0, -meters)
  else             => none
}

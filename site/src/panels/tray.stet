import icons { Icon }
import ../drafting
import ../game
import ../rules/landmark { Landmark }
import ./emblem { Emblem }

const turn_degrees = 2.0

pub view Tray() {
  <h2>"Draw what you saw"</h2>
  <p role="status">
    if drafting.next is some(landmark) {
      "Where was the " <b>{landmark.label.lower_ascii()}</b> "? Mark it on the map."
    } else {
      "That's all of them. Drag any that look wrong."
    }
  </p>

  // The tray is on the page just while a map is being drawn, so the window's listeners hang on it.
  <div class="tray" role="group" aria-label="Landmarks" on.mount={drafting.watch_fingers()}>
    for landmark in game.country.sites.keys() { <Tile landmark={landmark}/> }
  </div>
  <div class="turns">
    <button disabled={not drafting.can_move_all} on.click={drafting.turn(turn_degrees)}>
      <Icon name={icons.rotate_ccw}/>"Turn left"
    </button>
    <button disabled={not drafting.can_move_all} on.click={drafting.turn(-turn_degrees)}>
      <Icon name={icons.rotate_cw}/>"Turn right"
    </button>
  </div>
  if drafting.next is none {
    <p class="hint" aria-live="polite">
      if drafting.is_cramped {
        "No room to turn. Slide the map away from the edge."
      } else {
        "Drag bare paper to move the whole map."
      }
    </p>
  }
  <div class="onward">
    <button class="primary large" disabled={drafting.missing_count > 0} on.click={game.finish()}>
      if drafting.missing_count > 0 {
        "{drafting.missing_count} still to place"
      } else {
        "Compare with the truth"
      }
    </button>
  </div>
  <p class="hint">
    "The ring is the ring of stones, and the tent was nearest to you. Choose the landmarks in any order."
  </p>
  <p class="hint wide-only">
    if drafting.next is none {
      "On the map, the arrow keys slide all the landmarks, and Shift makes them finer."
    } else {
      "On the map, the arrow keys aim, Shift makes them finer, and Enter places."
    }
  </p>
}

view Tile(landmark: Landmark) {
  live is_placed = drafting.work.desk.sketch.spots.has(landmark)

  <button
    class="plain tile"
    class.placed={@is_placed}
    aria-label={if @is_placed { "{landmark.label}, placed" } else { "{landmark.label}" }}
    aria-pressed={drafting.next == landmark}
    on.pointerdown={drafting.press_tile(event, landmark)}
    on.pointermove={drafting.move(event)}
    on.pointerup={drafting.release(event)}
    on.pointercancel={drafting.cancel_drag()}
    on.click={if event.click_count == 0 { drafting.choose_by_keyboard(landmark) }}
  >
    <Emblem landmark={landmark}/>
    <span>{landmark.label}</span>
  </button>
}

// The desk, behind a lock that a pinch closes. A pinch is for zooming the page, and lasts from when
// a second finger lands until they have all lifted. Other files can only read the desk, so no
// control can get round the lock.
import ./desk { Desk }
import ./landmark { Landmark }

pub type Workspace {
  pub readonly desk: Desk = Desk(),
  is_pinched: Bool = false,
  // The first finger of a pinch may land on a tile, before anything shows that it's a pinch.
  chosen_before_touch: Landmark? = none,
}
  // Nothing is held during a pinch, so letting go has nothing to put down.
  claim not @is_pinched or @desk.grip is none

pub fn Workspace.new() -> Workspace { Workspace {} }

// Every change to the map, and to what is held, goes through here.
pub fn Workspace.change(edit self, step: fn(edit Desk)) {
  claim if old @is_pinched { identical(self, old self) }

  if not @is_pinched { step(edit @desk) }
}

// A choice that's made during a pinch lasts only until it ends.
pub fn Workspace.choose(edit self, landmark: Landmark) {
  claim identical(@desk.sketch, old @desk.sketch)

  @desk.chosen = landmark
}

// There's neither a drag nor a pinch.
pub fn Workspace.is_at_rest(self) -> Bool { @desk.grip is none and not @is_pinched }

pub fn Workspace.land_finger(edit self, is_first: Bool) {
  claim @is_pinched == not is_first
  claim identical(@desk.sketch, old @desk.sketch)

  if is_first {
    // The window isn't told when a finger lifts from something that has left the page.
    @lift_fingers()
    @chosen_before_touch = @desk.chosen
  } else {
    @desk.cancel_drag()
    @is_pinched = true
  }
}

pub fn Workspace.lift_fingers(edit self) {
  claim not @is_pinched and identical(@desk.sketch, old @desk.sketch)

  if @is_pinched { @desk.chosen = @chosen_before_touch }
  @is_pinched = false
}

// Turns a finger's drag into a pinch when a second finger lands.
import browser
import ./hand

data Finger { id: Int, landed_on: Element }

// The ring's frame would take a press on a sign or an obstacle for the start of a pan, so it isn't
// told of one. This is the finger that made the latest press, if that was such a one.
var unheard: Finger? = none

// The finger whose drag has become a pinch. It's kept until a new gesture begins.
var pinching: Finger? = none

// Returns whether a press on a sign or an obstacle is for dragging it. A second finger's isn't.
pub fn take_for_drag(press: PointerEvent) -> Bool {
  if is_second_finger(press) { return false }
  press.stop_propagation()
  (@unheard, @pinching) = (finger_of(press), none)
  true
}

// This hears every other press on the page.
pub fn hear(press: PointerEvent) {
  if not is_second_finger(press) {
    (@unheard, @pinching) = (none, none)
  } else if hand.drag.is_pressed {
    @pinching = @unheard
    hand.cancel()
  }
}

fn finger_of(press: PointerEvent) -> Finger? {
  if not press.touch { return none }
  Finger { id: press.id, landed_on: try browser.event_of(press.handle)?.target?.as<Element>() }
}

fn is_second_finger(press: PointerEvent) -> Bool {
  press.touch
    and browser.event_of(press.handle)?.as<browser.PointerEvent>() is some(it)
    and not it.is_primary
}

// To the frame, it's as if the finger had just landed where it is now.
task hand_over {
  run while @pinching is not none

  finger = @pinching else return
  frame = document.query_selector(".zoomable-frame") else return

  // The frame has to hear it lift, wherever that is. This fails if it has lifted already.
  frame.set_pointer_capture(finger.id) catch _ { return }

  // A touch that began with one finger would scroll the page. That finger's moves still go to what
  // it landed on, even if that's a number's copy, which the drag has taken off the map.
  for element in [frame, finger.landed_on] {
    element.on_touchmove(move => move.prevent_default(), passive: false)
  }

  press = browser.PointerEvent(
    "pointerdown",
    pointer_id: finger.id,
    pointer_type: "touch",
    is_primary: true,
    buttons: 1,
    client_x: hand.drag.pointer.x,
    client_y: hand.drag.pointer.y,
  )

  _ = await frame.dispatch_event(press)
}

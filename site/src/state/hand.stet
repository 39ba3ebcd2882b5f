// What's being dragged. A drag only proposes a change, so there's nothing for a cancel to undo.
import page
import extra/sortable/dragging
import ../rules/course { Course }
import ../rules/geometry { Point }
import ../rules/placing
import ./editor
import ./library

// `east` and `south` lead from where the sign was grabbed to its spot, so that it doesn't jump.
pub type Held = placed(id: Int, east: Int, south: Int)

pub var held: Held? = none

// Where the held sign's spot would go.
var aim: Point? = none

pub live drag = dragging.drag<Held>(
  on.lift: lift(value),
  on.follow: take_aim(),
  on.drop: put_down(),
  on.cancel: let_go(),
)

// The open course, as it would be if the sign were dropped now.
pub live preview = previewed(library.open_course, @held, @aim)

fn previewed(take course: Course, holding: Held?, spot: Point?) -> Course {
  at = spot else return course
  match holding else return course {
    :placed(id, _, _) => if course.place_of(id) is some(place) {
      placing.move_near(edit course, place, at)
    }
  }

  course
}

pub fn grab_placed(id: Int, spot: Point, event: PointerEvent) {
  pointer = in_ring(event.client_x, event.client_y) else return
  editor.select(id)
  @drag.begin(:placed(id, spot.x - pointer.x, spot.y - pointer.y), event.handle, on_handle: true)
}

fn lift(thing: Held) {
  @held = thing
  take_aim()
}

fn take_aim() {
  pointer = in_ring(@drag.pointer.x, @drag.pointer.y) else return
  @aim = match @held else return {
    :placed(_, east, south) => on_grid(Point { x: pointer.x + east, y: pointer.y + south })
  }
}

fn put_down() {
  dropped = @preview
  let_go()
  library.change(it => it = dropped)
}

fn let_go() { (@held, @aim) = (none, none) }

pub fn cancel() {
  @drag.stop()
  let_go()
}

fn on_grid(at: Point) -> Point {
  Point { x: editor.units.snap(at.x), y: editor.units.snap(at.y) }
}

// Converts a place in the window to inches from the ring's corner.
fn in_ring(x: F64, y: F64) -> Point? {
  floor = try page.rect(".plan .floor")
  scale = F64(library.open_course.ring.width) / floor.width
  Point {
    x: try ((x - floor.x) * scale).round().to_int(),
    y: try ((y - floor.y) * scale).round().to_int(),
  }
}

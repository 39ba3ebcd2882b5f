// What's being dragged. A drag only proposes a change, so there's nothing for a cancel to undo.
import page
import extra/sortable/dragging
import ../rules/course { Course }
import ../rules/exercise { Exercise }
import ../rules/geometry { Point, foot }
import ../rules/placing
import ./editor
import ./library
import ./movable { Movable, Press }
import ./preferences

// A new sign that's let go farther than this outside the fence goes back in the box.
const verge = 2 * foot

// `east` and `south` lead from where a thing was grabbed to its anchor, so that it doesn't jump.
pub type Held = placed(Movable, east: Int, south: Int) | new(Exercise)

var held: Held? = none

// Where that anchor, or a new sign's spot, would go. It's none while a new sign is outside the
// ring.
var aim: Point? = none
var was_press_dragged = false

pub live drag = dragging.drag<Held>(
  on.lift: lift(value),
  on.follow: take_aim(),
  on.drop: put_down(),
  on.cancel: let_go(),
)

// The open course, as it would be if what's held were dropped now.
pub live preview = previewed(library.open_course, @held, @aim)

pub live carried = if @held is some(:new(exercise)) and @aim is none {
  some(exercise)
} else {
  none
}

fn previewed(take course: Course, holding: Held?, spot: Point?) -> Course {
  at = spot else return course
  match holding else return course {
    :new(exercise) => _ = placing.add_at(edit course, exercise, at)
    :placed(:sign(id), _, _) => if course.place_of(id) is some(place) {
      placing.move_near(edit course, place, at)
    }
    :placed(:obstacle(id), _, _) => if course.obstacle_index(id) is some(index) {
      course.move_obstacle(index, at)
    }
  }

  course
}

pub fn grab(press: Press) {
  Press { thing, anchor, pointer } = press
  at = in_ring(pointer.client_x, pointer.client_y) else return
  editor.select(thing)
  @drag.begin(:placed(thing, anchor.x - at.x, anchor.y - at.y), pointer.handle, on_handle: true)
}

pub fn grab_new(exercise: Exercise, event: PointerEvent) {
  @was_press_dragged = false
  if not editor.is_full { @drag.begin(:new(exercise), event.handle) }
}

// The browser sends a click when a drag ends on the button where it began. A key's has no count.
pub fn is_end_of_drag(click: PointerEvent) -> Bool { @was_press_dragged and click.click_count > 0 }

fn lift(thing: Held) {
  @was_press_dragged = true
  @held = thing
  take_aim()
}

fn take_aim() {
  pointer = in_ring(@drag.pointer.x, @drag.pointer.y) else return
  @aim = match @held else return {
    :placed(_, east, south) => on_grid(Point { x: pointer.x + east, y: pointer.y + south })
    :new(_) => {
      outside = library.open_course.ring.nearest_inside(pointer).distance_to(pointer)
      if outside <= verge and is_over_frame(@drag.pointer) { on_grid(pointer) } else { none }
    }
  }
}

fn put_down() {
  dropped = @preview
  added = dropped.signs.first_where(sign => library.open_course.place_of(sign.id) is none)
  if added is some(sign) { editor.select(:sign(sign.id)) }
  let_go()
  library.change(it => it = dropped)
}

fn let_go() { (@held, @aim) = (none, none) }

pub fn cancel() {
  @drag.stop()
  let_go()
}

fn on_grid(at: Point) -> Point {
  Point { x: preferences.units.snap(at.x), y: preferences.units.snap(at.y) }
}

// Converts a place in the window to inches from the ring's corner.
fn in_ring(x: F64, y: F64) -> Point? {
  floor = try page.rect(".plan .floor")
  scale = F64(library.open_course.ring.width) / floor.width
  Point {
    x: try ((x - floor.x) * scale).round().to_int(),
    y: try ((y - floor.y) * scale).round().to_int(),
  }
}

// A ring that's zoomed in runs on under the panels beside its frame.
fn is_over_frame(pointer: dragging.Point) -> Bool {
  frame = page.rect(".ring-frame") else return false
  0.0 <= pointer.x - frame.x <= frame.width and 0.0 <= pointer.y - frame.y <= frame.height
}

// Proves that the search can pass over the parts of an obstacle that it does.
part of obstacle_room

proof fn leaves_less(less: Int, room: Int, area: Area, stretch: Stretch) {
  require 0 <= less <= room and leaves(room, area, stretch)
  claim leaves(less, area, stretch)

  if less == 0 { return }
  prove every point: Point {
    if is_room_under(less, point, stretch) { is_room_under(room, point, stretch) }
  } by {
    room_is_under_more(less, room, point, stretch)
  }
}

proof fn room_is_under_more(inches: Int, more: Int, point: Point, stretch: Stretch) {
  require 0 < inches <= more and is_room_under(inches, point, stretch)
  claim is_room_under(more, point, stretch)

  if is_passed(point, stretch) {
    geometry.height_is_under_more(inches, more, sweep(point, stretch), squared_length(stretch))
  }
}

spec fn squared_length(stretch: Stretch) -> Int {
  (east, south) = (stretch.to.x - stretch.from.x, stretch.to.y - stretch.from.y)
  east * east + south * south
}

// How far a point is to the left of the line that's walked, multiplied by that line's length.
spec fn sweep(point: Point, stretch: Stretch) -> Int {
  (from, to) = (stretch.from, stretch.to)
  (point.x - from.x) * (to.y - from.y) - (point.y - from.y) * (to.x - from.x)
}

spec fn is_passed(point: Point, stretch: Stretch) -> Bool {
  (from, to) = (stretch.from, stretch.to)
  0
    < (point.x - from.x) * (to.x - from.x) + (point.y - from.y) * (to.y - from.y)
    < squared_length(stretch)
}

spec fn is_too_near(point: Point, stretch: Stretch, limit: Int) -> Bool {
  is_room_under(limit, point, stretch) and not is_room_under(-11, point, stretch)
}

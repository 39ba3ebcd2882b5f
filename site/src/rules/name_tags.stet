// Finds a place on the map for each obstacle's name, where as little as possible will cover it.
import ./area { Area }
import ./geometry { Point }
import ./labels
import ./obstacle { Obstacle }
import ./ring { Ring }
import ./route { Stop }

// These are from the middle of a card, its pointer included, and of a cone.
const card_reach = 24
const cone_reach = 7

// The middle of each obstacle's name, in order. It's on the obstacle if it fits, or else beside it.
pub fn places(ring: Ring, obstacles: [Obstacle], stops: [Stop], scale: F64) -> List<Point> {
  if obstacles.is_empty() { return [] }

  var taken = stops.flat_map(stop => floor_covered(stop, scale)), found = List<Point>()
  for obstacle in obstacles {
    (across, down) = half_size(obstacle.name, scale)
    fits = 2 * across <= obstacle.width and 2 * down <= obstacle.length
    spoiled = obstacles.filter(it => it.id != obstacle.id or not fits).map(it => it.area())
    tags = choices(obstacle.area(), across, down)
      .map(at => around(kept_in(ring, at, across, down), across, down))

    // It's worst to be covered. On an obstacle, a name may hide it or be taken for its own.
    tag = tags.min_by(it => 3 * overlap(it, taken) + overlap(it, spoiled))
      else panic("there are always choices")
    taken.push(tag)
    found.push(middle(tag))
  }

  found
}

fn floor_covered(stop: Stop, scale: F64) -> List<Area> {
  radius = labels.disc_radius(scale)
  [around(stop.sign.at, radius, radius), around(stop.stand(), card_reach, card_reach)]
    + stop.cones().map(cone => around(cone, cone_reach, cone_reach))
}

// This is a guess, since only the browser knows the letters' widths.
fn half_size(name: Str, scale: F64) -> (Int, Int) {
  var ems = 0.4
  for letter in name.chars {
    ems += if letter is 'a'..='l' | 'n'..='v' | 'x'..='z' | '0'..='9' | ' ' { 0.55 } else { 0.95 }
  }

  size = labels.text_size(scale)
  ((ems * size / 2.0).to_int_clamped(), (0.8 * size).to_int_clamped())
}

fn choices(area: Area, across: Int, down: Int) -> List<Point> {
  Point { x, y } = middle(area)
  beside = [y, y + down, y - down].flat_map(level => {
    [Point { x: area.east + across, y: level }, Point { x: area.west - across, y: level }]
  })

  [Point { x, y }, Point { x, y: area.south + down }, Point { x, y: area.north - down }] + beside
}

// The rulers are outside the fence.
fn kept_in(ring: Ring, at: Point, across: Int, down: Int) -> Point {
  Point {
    x: max(across, min(at.x, ring.width - across)),
    y: max(down, min(at.y, ring.length - down)),
  }
}

fn around(at: Point, across: Int, down: Int) -> Area {
  Area { west: at.x - across, east: at.x + across, north: at.y - down, south: at.y + down }
}

fn middle(area: Area) -> Point {
  Point { x: (area.west + area.east) / 2, y: (area.north + area.south) / 2 }
}

// This is in square inches.
fn overlap(tag: Area, areas: [Area]) -> Int {
  areas.sum(other => {
    max(0, min(tag.east, other.east) - max(tag.west, other.west))
      * max(0, min(tag.south, other.south) - max(tag.north, other.north))
  })
}

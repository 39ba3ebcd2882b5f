// Finds a place on the map for each obstacle's name, where as little as possible will cover it.
import ./area { Area }
import ./geometry { Point }
import ./labels
import ./obstacle { Obstacle }
import ./ring { Ring }
import ./route { Stop }

// These are from the middle of a card, its pointer included, and of a cone.
const card_reach = 24
const cone_reach = 7

// How far a name may stand off from its obstacle.
const gaps = [0, 12, 24, 36]

// The middle of each obstacle's name, in order. It's on the obstacle if it fits, or else beside it.
pub fn places(
  ring: Ring,
  obstacles: [Obstacle],
  stops: [Stop],
  paws: [Point],
  scale: F64,
) -> List<Point> {
  if obstacles.is_empty() { return [] }

  marked = paws.map(at => around(at, labels.paw_radius, labels.paw_radius))
  var taken = stops.flat_map(stop => floor_covered(stop, scale)), found = List<Point>()
  for obstacle in obstacles {
    (across, down) = half_size(obstacle.name, scale)
    fits = 2 * across <= obstacle.width and 2 * down <= obstacle.length
    spoiled = obstacles.filter(it => it.id != obstacle.id or not fits).map(it => it.area())
    var tag = clearest(choices(ring, obstacle.area(), across, down, 0), [], taken, spoiled)

    // To get out from under a paw, a name may stand off from its obstacle.
    if overlap(tag, marked) > 0 {
      tags = gaps.flat_map(gap => choices(ring, obstacle.area(), across, down, gap))
      tag = clearest(tags, marked, taken, spoiled)
    }

    taken.push(tag)
    found.push(middle(tag))
  }

  found
}

// It's worst to be covered. On an obstacle, a name may hide it or be taken for its own.
fn clearest(tags: [Area], paws: [Area], taken: [Area], spoiled: [Area]) -> Area {
  tags.min_by(it => (overlap(it, paws), 3 * overlap(it, taken) + overlap(it, spoiled)))
    else panic("there are always choices")
}

fn floor_covered(stop: Stop, scale: F64) -> List<Area> {
  radius = labels.disc_radius(scale)
  [around(stop.sign.at, radius, radius), around(stop.stand(), card_reach, card_reach)]
    + stop.cones().map(cone => around(cone, cone_reach, cone_reach))
}

// This is a guess, since only the browser knows the letters' widths.
fn half_size(name: Str, scale: F64) -> (Int, Int) {
  var ems = 0.4
  for letter in name.chars {
    ems += if letter is 'a'..='l' | 'n'..='v' | 'x'..='z' | '0'..='9' | ' ' { 0.55 } else { 0.95 }
  }

  size = labels.text_size(scale)
  ((ems * size / 2.0).to_int_clamped(), (0.8 * size).to_int_clamped())
}

fn choices(ring: Ring, area: Area, across: Int, down: Int, gap: Int) -> List<Area> {
  Point { x, y } = middle(area)
  (east, west) = (area.east + across + gap, area.west - across - gap)
  (south, north) = (area.south + down + gap, area.north - down - gap)
  beside = [y, y + down, y - down].flat_map(level => {
    [Point { x: east, y: level }, Point { x: west, y: level }]
  })

  middles = [Point { x, y }, Point { x, y: south }, Point { x, y: north }] + beside
  middles.map(at => around(kept_in(ring, at, across, down), across, down))
}

// The rulers are outside the fence.
fn kept_in(ring: Ring, at: Point, across: Int, down: Int) -> Point {
  Point {
    x: max(across, min(at.x, ring.width - across)),
    y: max(down, min(at.y, ring.length - down)),
  }
}

fn around(at: Point, across: Int, down: Int) -> Area {
  Area { west: at.x - across, east: at.x + across, north: at.y - down, south: at.y + down }
}

fn middle(area: Area) -> Point {
  Point { x: (area.west + area.east) / 2, y: (area.north + area.south) / 2 }
}

// This is in square inches.
fn overlap(tag: Area, areas: [Area]) -> Int {
  areas.sum(other => {
    max(0, min(tag.east, other.east) - max(tag.west, other.west))
      * max(0, min(tag.south, other.south) - max(tag.north, other.north))
  })
}

// A part of the hall that stands in the ring, such as a pillar or a stack of chairs.
import ./area { Area }
import ./geometry { Point }
import ./ring { Ring, longest_side }

pub const most_obstacles = 12
pub const longest_name = 20
pub const thinnest = 6

pub type Name = Text where 1 <= it.char_count() <= longest_name and not it.is_blank()
pub type Extent = Int where thinnest <= it <= longest_side

// `at` is its north-west corner. As with the ring, its width runs from west to east.
pub data Obstacle { key id: Int, name: Name, at: Point, width: Extent, length: Extent }

pub fn Obstacle.area(self) -> Area {
  Area { west: @at.x, east: @at.x + @width, north: @at.y, south: @at.y + @length }
}

// Whether it's wholly in the ring. It may touch a fence.
pub fn Obstacle.fits(self, ring: Ring) -> Bool {
  claim result
    == (ring.holds(@at) and @at.x + @width <= ring.width and @at.y + @length <= ring.length)

  0 <= @at.x <= ring.width - @width and 0 <= @at.y <= ring.length - @length
}

// One that a ring of this size would leave partly outside, if there's any.
pub fn first_outside(obstacles: [Obstacle], ring: Ring) -> Obstacle? {
  claim if result is some(found) {
    obstacles.has(found) and not found.fits(ring)
  } else {
    every obstacle in obstacles { obstacle.fits(ring) }
  }

  obstacles.first_where(obstacle => not obstacle.fits(ring))
}

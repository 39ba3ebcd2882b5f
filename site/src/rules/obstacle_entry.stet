// Reads an obstacle from what's typed in its form, or says what's wrong with that.
import unicode
import ./geometry { Heading, Point }
import ./obstacle { Extent, Name, Obstacle, longest_name, thinnest }
import ./ring { Ring, Side }
import ./units { Units }

// The lengths are in the chosen units, and are none if they aren't numbers.
pub data Entry { name: Text, from_west: F64?, from_north: F64?, width: F64?, length: F64? }

pub type Mistake = bad_name | no_place | too_thin | crosses_fence(Heading)

pub fn Entry.of(obstacle: Obstacle, units: Units) -> Entry {
  Entry {
    name: obstacle.name,
    from_west: units.from_inches(obstacle.at.x),
    from_north: units.from_inches(obstacle.at.y),
    width: units.from_inches(obstacle.width),
    length: units.from_inches(obstacle.length),
  }
}

// It's for the course to give the obstacle its id.
pub fn Entry.read(self, ring: Ring, units: Units) -> Obstacle {
  claim if succeeds { result.fits(ring) }

  name = Name.of(unicode.trim(@name)) else fail Mistake.bad_name
  (x, width) = read_span(@from_west, @width, ring.width, units, :west)
  (y, length) = read_span(@from_north, @length, ring.length, units, :north)
  Obstacle { id: 0, name, at: Point { x, y }, width, length }
}

// Where an obstacle begins and how far it runs, in inches from one fence toward the opposite one.
fn read_span(gap: F64?, size: F64?, side: Side, units: Units, fence: Heading) -> (Int, Extent) {
  claim if succeeds { 0 <= result.0 and result.0 + result.1 <= side }

  from = gap else fail Mistake.no_place
  extent = size else fail Mistake.too_thin
  if extent < units.from_inches(thinnest) { fail Mistake.too_thin }
  if from < 0.0 { fail Mistake.crosses_fence(fence) }

  beyond = Mistake.crosses_fence(fence.opposite())
  end = units.to_inches(from + extent) else fail beyond
  start = units.to_inches(from) else fail beyond
  inches = Extent.of(units.to_inches(extent) else fail beyond) else fail beyond
  if 0 <= start <= side - inches { return (start, inches) }

  // If both lengths were rounded up, one that was typed to touch the fence is now an inch over.
  if end > side or inches > side { fail beyond }
  (side - inches, inches)
}

pub fn Mistake.explain(self, ring: Ring, units: Units) -> Text {
  match self {
    :bad_name => "Give it a name of 1 to {longest_name} characters."
    :no_place => "Give its distances from the west and north fences as numbers."
    :too_thin => "Each side has to be a number, and at least {units.show(thinnest)}."
    :crosses_fence(fence) => {
      size = units.show_ring(ring)
      "It would cross the {fence.label} fence. It has to be wholly inside the {size} ring."
    }
  }
}

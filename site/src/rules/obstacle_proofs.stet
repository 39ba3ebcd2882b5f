// Proves that a sign with no fault is clear of the obstacles, and that no crossing is missed.
import ./area { Area }
import ./checks { check }
import ./checks_rule { is_dog_looked_after, is_standing_flagged }
import ./course { Course }
import ./layout { Layout }
import ./dog_room_rule { is_in_lane, is_in_the_way, obstructs }
import ./geometry { Point }
import ./route { Stop }
import ./team_way { Stretch, workings }
import ./verdict { Verdict }

// No point of the area is in the team's lane, on the whole walk to a sign or in its exercise, and
// neither the sign nor a cone stands inside it.
pub spec fn is_clear_of(area: Area, stop: Stop) -> Bool {
  opaque

  walk = Stretch { from: stop.from, to: stop.sign.at, heading: stop.arrival }
  is_out_of_lane = every point: Point {
    if area.holds(point) {
      not is_in_lane(point, walk)
        and every stretch in workings(stop) { not is_in_lane(point, stretch) }
    }
  }

  is_out_of_lane
    and not area.surrounds(stop.stand())
    and every cone in stop.cones() { not area.surrounds(cone) }
}

pub proof fn sound_sign_is_clear_of_obstacles(course: Course, place: Size, index: Size) {
  require place < course.signs.size and index < course.obstacles.size
  claim if check(Layout.of(course)) returns verdicts and not verdicts[place].has_fault() {
    is_clear_of(course.obstacles[index].area(), verdicts[place].stop)
  }

  if check(Layout.of(course)) returns verdicts and not verdicts[place].has_fault() {
    no_finding_means_clear(Layout.of(course), place, verdicts[place], index)
  }
}

proof fn no_finding_means_clear(layout: Layout, place: Size, verdict: Verdict, index: Size) {
  spec obstacles = layout.obstacles
  spec stop = verdict.stop

  require layout.stops.get(place) == stop
  require index < obstacles.size and stop.is_on_course and not verdict.has_fault()
  require is_dog_looked_after(layout, place, verdict.problems)
  require is_standing_flagged(obstacles, stop, verdict.problems)

  claim is_clear_of(obstacles[index].area(), stop)

  prove not is_in_the_way(layout, place, :obstacle(index))
  prove every stretch in workings(stop) { not obstructs(:obstacle(index), obstacles, stretch) }
}

// If any point along a line is inside an area, the line is found to cross it. This one is `share`
// out of `whole` of the way along.
pub proof fn no_crossing_is_missed(area: Area, from: Point, to: Point, share: Int, whole: Int) {
  spec east = to.x - from.x
  spec south = to.y - from.y

  require 0 <= share <= whole and whole > 0
  require (area.west - from.x) * whole < share * east < (area.east - from.x) * whole
  require (area.north - from.y) * whole < share * south < (area.south - from.y) * whole

  claim if area.is_crossed(from, to) returns is_found { is_found }
}

// What's on the floor once a course is set out. The checks go by this alone.
import ./course { Course }
import ./geometry { Point }
import ./obstacle { Obstacle }
import ./ring { Ring }
import ./route { Stop }

// Something that can be in the way. A sign or a cone is known by the place of its sign in the
// course, and an obstacle by its index.
pub type Culprit = fence | sign(Size) | cone(Size) | obstacle(Size)

// Something that stands on the floor, and the place of the sign that it belongs to.
pub data Prop { at: Point, owner: Size, culprit: Culprit }

// `stops` is the handler's route, and `props` has the signs and cones along it.
pub data Layout { ring: Ring, obstacles: List<Obstacle>, stops: List<Stop>, props: List<Prop> }

pub fn Layout.of(course: Course) -> Layout {
  claim result.ring == course.ring and result.obstacles == course.obstacles
  claim result.stops == route.follow(course)
  claim every prop: Prop {
    result.props.has(prop) == is_on_the_floor(prop, result.stops)
  }

  stops = route.follow(course)
  Layout { ring: course.ring, obstacles: course.obstacles, props: props_along(stops), stops }
}

fn props_along(stops: [Stop]) -> List<Prop> {
  claim every prop: Prop { result.has(prop) == is_on_the_floor(prop, stops) }

  var all = List<Prop>()
  for owner, stop in stops {
    all.push(Prop { at: stop.stand(), owner, culprit: :sign(owner) })
    for at in stop.cones() { all.push(Prop { at, owner, culprit: :cone(owner) }) }
  }

  all
}

// Whether this is one of the course's signs or cones, where it really stands.
spec fn is_on_the_floor(prop: Prop, stops: [Stop]) -> Bool {
  stop = stops.get(prop.owner) else return false
  (prop.culprit == :sign(prop.owner) and prop.at == stop.stand())
    or (prop.culprit == :cone(prop.owner) and stop.cones().has(prop.at))
}

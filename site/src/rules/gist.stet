// What a finding says, apart from numbers, names and units. An acceptance is of one gist, so it
// follows its finding through every edit that leaves that the same.
import ./geometry { Heading }
import ./layout { Culprit, Layout }
import ./route { Stop }
import ./verdict { Problem }

// Signs and obstacles are known here by their ids, and lengths are in inches.
pub data Gist { sign: Int, says: Saying }

pub type Saying =
  | off_course(last: Int, heading: Heading, Whereabouts)
  | faces_away(arrival: Heading)
  | at_an_angle(arrival: Heading)
  | too_close(walk: Int)
  | sign_outside
  | cones_outside
  | on_top_of(Thing)
  | sign_on_obstacle(id: Int)
  | cone_on_obstacle(id: Int)
  | dog_squeezed(Thing, room: Int)
  | near_fence
  | hidden_by(id: Int)
  | decoy_ahead(decoy: Int, next: Int)

pub type Thing = fence | sign(id: Int) | cone(id: Int) | obstacle(id: Int)

// Where a sign is for a handler who has been sent past it. Their right is negative.
pub type Whereabouts = behind | aside(left: Int)

pub fn whereabouts(last: Stop, stop: Stop) -> Whereabouts {
  seen = stop.sign.at.seen_from(stop.from, last.departure())
  if -seen.ahead > seen.left.abs() { :behind } else { :aside(seen.left) }
}

// This has to hold just what `wording.explain` puts into words.
pub fn of(layout: Layout, place: Size, problem: Problem) -> Gist {
  Layout { stops, obstacles, .. } = layout
  stop = stops[place]
  says: Saying = match problem {
    :off_course => {
      last = stops[place - 1]
      :off_course(last.sign.id, last.departure(), whereabouts(last, stop))
    }
    :faces_away => :faces_away(stop.arrival)
    :at_an_angle => :at_an_angle(stop.arrival)
    :too_close => :too_close(stop.walk_length())
    :sign_outside => :sign_outside
    :cones_outside => :cones_outside
    :on_top_of(other) => :on_top_of(thing(layout, other))
    :sign_on_obstacle(index) => :sign_on_obstacle(obstacles[index].id)
    :cone_on_obstacle(index) => :cone_on_obstacle(obstacles[index].id)
    :dog_squeezed(pinch) => :dog_squeezed(thing(layout, pinch.culprit), pinch.room)
    :near_fence => :near_fence
    :hidden_by(index) => :hidden_by(obstacles[index].id)
    :decoy_ahead(decoy) => :decoy_ahead(stops[decoy].sign.id, stops[place + 1].sign.id)
  }

  Gist { sign: stop.sign.id, says }
}

fn thing(layout: Layout, culprit: Culprit) -> Thing {
  match culprit {
    :fence => :fence
    :sign(place) => :sign(layout.stops[place].sign.id)
    :cone(place) => :cone(layout.stops[place].sign.id)
    :obstacle(index) => :obstacle(layout.obstacles[index].id)
  }
}

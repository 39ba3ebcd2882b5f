import random
import ./helpers { block, random_course }
import ./layout { Layout, Prop }
import ./obstacle { Obstacle }

// The slow way, which stands a cone on every inch.
fn as_cones(obstacle: Obstacle) -> List<Prop> {
  var cones = List<Prop>()
  for x in 0..=obstacle.width {
    for y in 0..=obstacle.length {
      at = Point { x: obstacle.at.x + x, y: obstacle.at.y + y }
      cones.push(Prop { at, owner: 99, culprit: :cone(99) })
    }
  }

  cones
}

fn least_room(pinches: [Pinch]) -> Int? {
  pinches.filter(pinch => pinch.culprit != :fence).map(pinch => pinch.room).min()
}

test "an obstacle leaves just the room that a cone on each of its points would" (seed: u32) {
  set_time_limit(120s)
  var rng = random.new(seed)
  bare = Layout { ..Layout.of(random_course(edit rng, 4)), props: [] }
  for place, stop in bare.stops {
    // It's put near the end of some stretch, where the lane's shape is most awkward.
    stretches = team_way.workings(stop) + [team_way.approach(stop)]
    stretch = stretches[rng.below(stretches.size)]
    end = if rng.chance(0.5) { stretch.from } else { stretch.to }
    obstacle = Obstacle {
      ..block("Box", 0, 0),
      at: Point { x: end.x + rng.below(110) - 65, y: end.y + rng.below(110) - 65 },
      width: 6 + rng.below(if rng.chance(0.2) { 100 } else { 20 }),
      length: 6 + rng.below(if rng.chance(0.2) { 100 } else { 20 }),
    }

    expect least_room(dog_room.all_pinches(Layout { ..bare, obstacles: [obstacle] }, place))
      == least_room(dog_room.all_pinches(Layout { ..bare, props: as_cones(obstacle) }, place))
  }
}

test "a wall beside the longest walk is measured at its nearest, however the walk drifts" {
  (drift, room) = each((0, 30), (24, 30), (-24, 6))
  (from, to) = (Point { x: 100, y: 1800 }, Point { x: 100 + drift, y: 0 })
  wall = Area { west: 0, east: 70, north: 0, south: 1800 }
  expect tightest_within(wall, :obstacle(0), Stretch { from, to, heading: :north }, needed)?.room
    == room
}

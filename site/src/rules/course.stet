// A course, and every way in which it can be changed.
import json { Json }
import ./exercise { Exercise }
import ./geometry { Heading, Point, foot }
import ./gist { Gist }
import ./obstacle { Obstacle, most_obstacles }
import ./ring { Ring }

// This is over twice what a trial uses. It keeps the checks quick enough to run during a drag.
pub const most_signs = 50

// `at` is the sign's spot, where the handler does the exercise. The printed side points toward
// `facing`, so a handler who's walking north can read a sign that faces south.
pub data Sign { key id: Int, exercise: Exercise, at: Point, facing: Heading }

pub fn Sign.mirrored(self, ring_width: Int) -> Sign {
  claim result.exercise == @exercise.mirrored() and result.facing == @facing.mirrored()
  claim result.at.x + @at.x == ring_width and result.at.y == @at.y
  claim result.id == @id

  Sign {
    id: @id,
    exercise: @exercise.mirrored(),
    at: @at.mirrored(ring_width),
    facing: @facing.mirrored(),
  }
}

// A sign's number is its place in `signs`. It's stored nowhere else, so there's no way to leave a
// gap. Start is at place 0 and Finish is last, and neither shows a number.
pub type Course {
  pub name: Text,
  pub readonly ring: Ring,
  pub readonly signs: List<Sign>,
  pub readonly obstacles: List<Obstacle> = [],
  pub readonly accepted: List<Gist> = [],
}
  claim 2 <= @signs.size <= most_signs + 2
  claim @signs[0].exercise == :start and @signs[@signs.size - 1].exercise == :finish
  claim every number in 1..@signs.size - 1 { @signs[number].exercise.family != :ends }
  claim every sign in @signs { @ring.holds(sign.at) }
  // allow(slow-guard): The first claim limits how many signs there are.
  claim every later in 0..@signs.size {
    every earlier in 0..later { @signs[earlier].id != @signs[later].id }
  }
  claim @obstacles.size <= most_obstacles
  claim every obstacle in @obstacles { obstacle.fits(@ring) }
  // allow(slow-guard): There are only so many obstacles too.
  claim every later in 0..@obstacles.size {
    every earlier in 0..later { @obstacles[earlier].id != @obstacles[later].id }
  }

pub Course is Json

// An empty course. It starts northward from the south-west corner, straight toward its Finish.
pub fn Course.new(name: Str, ring: Ring) -> Course {
  claim result.accepted.is_empty()

  margin = 4 * foot
  start = Point { x: margin, y: ring.length - margin }
  Course {
    name,
    ring,
    signs: [
      Sign { id: 0, exercise: :start, at: start, facing: :south },
      Sign { id: 1, exercise: :finish, at: Point { x: margin, y: margin }, facing: :south },
    ],
  }
}

// An empty course among the obstacles of this one.
pub fn Course.with_same_obstacles(self, name: Str, ring: Ring) -> Course {
  require every obstacle in @obstacles { obstacle.fits(ring) }
  claim result.obstacles == @obstacles and result.name == name and result.ring == ring
  claim result.accepted.is_empty()

  Course { ..Course(name, ring), obstacles: @obstacles }
}

pub fn Course.finish_place(self) -> Size { @signs.size - 1 }
pub fn Course.numbered_count(self) -> Size { @signs.size - 2 }
pub fn Course.is_numbered(self, place: Int) -> Bool { 0 < place < @signs.size - 1 }
pub fn Course.is_full(self) -> Bool { @numbered_count() == most_signs }

pub fn Course.place_of(self, id: Int) -> Size? {
  claim every place, sign in @signs { (sign.id == id) == (result == place) }
  claim if result is some(place) { place < @signs.size }

  @signs.find_where(sign => sign.id == id)
}

spec fn has_same_name_and_hall(after: Course, before: Course) -> Bool {
  after.name == before.name and after.ring == before.ring and after.obstacles == before.obstacles
}

pub spec fn keeps_every_number(after: Course, before: Course) -> Bool {
  after.signs.size == before.signs.size
    and every place, sign in before.signs { after.signs[place].id == sign.id }
}

// Every sign has the number that it had, and all but one are just as they were.
pub spec fn differs_only_at(after: Course, before: Course, place: Size) -> Bool {
  has_same_name_and_hall(after, before)
    and keeps_every_number(after, before)
    and every other, sign in before.signs { other == place or after.signs[other] == sign }
}

fn Course.unused_id(self) -> Int {
  claim every sign in @signs { sign.id != result }

  var id = 0
  while @signs.any(sign => sign.id == id) { id += 1 }
  id
}

// Adds a sign that has this number.
pub fn Course.insert(edit self, number: Size, exercise: Exercise, at: Point, facing: Heading) {
  require 1 <= number <= @finish_place() and exercise.family != :ends and not @is_full()
  claim @signs[number].exercise == exercise and @signs[number].facing == facing
  claim if @ring.holds(at) { @signs[number].at == at }

  // The earlier signs keep their numbers, and each later one goes up by one.
  claim @signs == (old @signs)[..number] + [@signs[number]] + (old @signs)[number..]
  claim has_same_name_and_hall(self, old self)

  sign = Sign { id: @unused_id(), exercise, at: @ring.nearest_inside(at), facing }
  @signs.insert(number, sign)
}

pub fn Course.remove(edit self, number: Size) {
  require @is_numbered(number)
  claim @signs == (old @signs)[..number] + (old @signs)[number + 1..]
  claim has_same_name_and_hall(self, old self)

  _ = @signs.remove(number)
}

// Gives a sign another number. Those in between close up, and stay in their order.
pub fn Course.renumber(edit self, from: Size, to: Size) {
  require @is_numbered(from) and @is_numbered(to)
  claim @signs[to] == (old @signs)[from]
  claim @signs[..to] + @signs[to + 1..] == (old @signs)[..from] + (old @signs)[from + 1..]
  claim has_same_name_and_hall(self, old self)

  sign = @signs.remove(from)
  @signs.insert(to, sign)
}

pub fn Course.set_exercise(edit self, number: Size, exercise: Exercise) {
  require @is_numbered(number) and exercise.family != :ends
  claim @signs[number] == Sign { ..(old @signs)[number], exercise }
  claim differs_only_at(self, old self, number)

  @signs[number].exercise = exercise
}

pub fn Course.move(edit self, place: Size, to: Point) {
  claim @signs[place] == Sign { ..(old @signs)[place], at: @ring.nearest_inside(to) }
  claim differs_only_at(self, old self, place)

  @signs[place].at = @ring.nearest_inside(to)
}

pub fn Course.face(edit self, place: Size, facing: Heading) {
  claim @signs[place] == Sign { ..(old @signs)[place], facing }
  claim differs_only_at(self, old self, place)

  @signs[place].facing = facing
}

// How many signs, counting Start and Finish, would have to move to fit in this ring.
pub fn Course.count_outside(self, ring: Ring) -> Size {
  claim result == @signs.count(sign => ring.nearest_inside(sign.at) != sign.at)

  @signs.count(sign => not ring.holds(sign.at))
}

// A sign that a smaller ring would leave outside is brought in to the fence. No obstacle can be.
pub fn Course.resize(edit self, ring: Ring) {
  require every obstacle in @obstacles { obstacle.fits(ring) }
  claim @obstacles == old @obstacles
  claim @ring == ring and @name == old @name and @signs.size == old @signs.size
  claim every place, sign in old @signs {
    @signs[place] == Sign { ..sign, at: ring.nearest_inside(sign.at) }
  }

  claim every place, sign in old @signs {
    if ring.holds(sign.at) { @signs[place] == sign }
  }

  @signs = @signs.map(sign => Sign { ..sign, at: ring.nearest_inside(sign.at) })
  @ring = ring
}

// Flips the course from west to east. The obstacles belong to the hall, and stay where they are.
pub fn Course.mirrored(self) -> Course {
  claim has_same_name_and_hall(result, self) and result.signs.size == @signs.size
  claim every place, sign in @signs { result.signs[place] == sign.mirrored(@ring.width) }

  Course { ..copy self, signs: @signs.map(sign => sign.mirrored(@ring.width)) }
}

pub proof fn mirroring_twice_changes_nothing(course: Course) {
  claim course.mirrored().mirrored().signs == course.signs
}

pub fn Course.has_most_obstacles(self) -> Bool { @obstacles.size == most_obstacles }

pub fn Course.obstacle_index(self, id: Int) -> Size? {
  claim every index, obstacle in @obstacles { (obstacle.id == id) == (result == index) }
  claim if result is some(index) { index < @obstacles.size }

  @obstacles.find_where(obstacle => obstacle.id == id)
}

spec fn differs_only_in_obstacles(after: Course, before: Course) -> Bool {
  after.name == before.name and after.ring == before.ring and after.signs == before.signs
}

// It goes last, and gets an id of its own.
pub fn Course.add_obstacle(edit self, obstacle: Obstacle) {
  require obstacle.fits(@ring) and not @has_most_obstacles()
  spec last = old @obstacles.size
  claim @obstacles == old @obstacles + [@obstacles[last]]
  claim @obstacles[last] == Obstacle { ..obstacle, id: @obstacles[last].id }
  claim differs_only_in_obstacles(self, old self)

  var id = 0
  while @obstacles.any(other => other.id == id) { id += 1 }
  @obstacles.push(Obstacle { ..obstacle, id })
}

// It takes over the id of the one that was there.
pub fn Course.replace_obstacle(edit self, index: Size, obstacle: Obstacle) {
  require obstacle.fits(@ring)
  spec was = old @obstacles
  claim @obstacles == was.with_item_at(index, Obstacle { ..obstacle, id: was[index].id })
  claim differs_only_in_obstacles(self, old self)

  @obstacles[index] = Obstacle { ..obstacle, id: @obstacles[index].id }
}

// Moves an obstacle's north-west corner as near to this point as the fence allows.
pub fn Course.move_obstacle(edit self, index: Size, to: Point) {
  spec was = (old @obstacles)[index]
  claim @obstacles
    == (old @obstacles).with_item_at(index, Obstacle { ..was, at: @obstacles[index].at })
  claim @obstacles[index].at.x == max(0, min(to.x, @ring.width - was.width))
  claim @obstacles[index].at.y == max(0, min(to.y, @ring.length - was.length))
  claim differs_only_in_obstacles(self, old self)

  (east, south) = (@ring.width - @obstacles[index].width, @ring.length - @obstacles[index].length)
  @obstacles[index].at = Point { x: to.x.clamp(0, east), y: to.y.clamp(0, south) }
}

pub fn Course.remove_obstacle(edit self, index: Size) {
  claim @obstacles == (old @obstacles).without(index)
  claim differs_only_in_obstacles(self, old self)

  _ = @obstacles.remove(index)
}

pub spec fn differs_only_in_acceptances(after: Course, before: Course) -> Bool {
  has_same_name_and_hall(after, before) and after.signs == before.signs
}

pub fn Course.accept(edit self, gist: Gist) {
  claim every other: Gist {
    @accepted.has(other) == (other == gist or (old @accepted).has(other))
  }

  claim differs_only_in_acceptances(self, old self)

  if not @accepted.has(gist) { @accepted.push(gist) }
}

pub fn Course.flag_again(edit self, gist: Gist) {
  claim every other: Gist {
    @accepted.has(other) == (other != gist and (old @accepted).has(other))
  }

  claim differs_only_in_acceptances(self, old self)

  @accepted.retain(other => other != gist)
}

pub fn Course.keep_accepted(edit self, lasting: Set<Gist>) {
  claim every gist: Gist {
    @accepted.has(gist) == (lasting.has(gist) and (old @accepted).has(gist))
  }

  claim differs_only_in_acceptances(self, old self)

  @accepted.retain(gist => lasting.has(gist))
}

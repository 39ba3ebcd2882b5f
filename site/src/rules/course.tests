import ./helpers { among, block, pillar }

const hall = Ring { width: 600, length: 480 }

fn three_halts() -> Course {
  var course = Course("Halts", hall)
  course.insert(1, :sit, Point { x: 100, y: 100 }, :south)
  course.insert(2, :down, Point { x: 200, y: 100 }, :west)
  course.insert(3, :stand, Point { x: 500, y: 400 }, :north_west)
  course
}

fn order(course: Course) -> List<Exercise> { course.signs.map(sign => sign.exercise) }

test "signs close up when one is inserted, renumbered or removed" {
  var course = three_halts()
  course.insert(2, :slow, Point { x: 150, y: 100 }, :west)
  expect order(course) == [:start, :sit, :slow, :down, :stand, :finish]
  course.renumber(1, 3)
  expect order(course) == [:start, :slow, :down, :sit, :stand, :finish]
  course.remove(2)
  expect order(course) == [:start, :slow, :sit, :stand, :finish]
}

test "a smaller ring moves only the signs that it would leave outside" {
  var course = three_halts()
  course.resize(Ring { width: 300, length: 480 })
  expect course.signs[2].at == Point { x: 200, y: 100 }
  expect course.signs[3].at == Point { x: 300, y: 400 }
}

test "a mirrored sign is as far from the east fence as it was from the west" {
  expect three_halts().mirrored().signs[3]
    == Sign { id: 4, exercise: :stand, at: Point { x: 100, y: 400 }, facing: :north_east }
}

test "a saved course reads back, unless it has been edited to break a rule" {
  saved = json.encode(three_halts())
  expect json.try_decode<Course>(saved) == three_halts()

  (good, bad) = each(
    (`"finish"`, `"sit"`),
    (`"down"`, `"start"`),
    (`"x":500`, `"x":601`),
    (`"id":3`, `"id":2`),
    (`"width":600`, `"width":6000`),
  )
  expect json.try_decode<Course>(saved.replace(good, bad)) is none
}

test "a course that the first version saved still reads the same" {
  saved = """
    \{"name":"Halts","ring":\{"width":600,"length":480},"signs":[
    \{"id":0,"exercise":"start","at":\{"x":48,"y":432},"facing":"south"},
    \{"id":2,"exercise":"sit","at":\{"x":100,"y":100},"facing":"south"},
    \{"id":3,"exercise":"down","at":\{"x":200,"y":100},"facing":"west"},
    \{"id":4,"exercise":"stand","at":\{"x":500,"y":400},"facing":"north_west"},
    \{"id":1,"exercise":"finish","at":\{"x":48,"y":48},"facing":"south"}]}
    """
  expect json.try_decode<Course>(saved) == three_halts()
}

fn with_obstacles() -> Course {
  among(three_halts(), [pillar(10, 20), block("Chairs", 44, 37, width: 6, length: 3)])
}

test "an obstacle stops at the fence, and keeps its size" {
  (to, stop) = each(((-5, 470), (0, 456)), ((577, -1), (576, 0)), ((575, 1), (575, 1)))
  var course = with_obstacles()
  course.move_obstacle(0, Point { x: to.0, y: to.1 })
  expect course.obstacles[0] == Obstacle { ..pillar(0, 0), at: Point { x: stop.0, y: stop.1 } }
}

test "an obstacle keeps its id while others come and go" {
  var course = with_obstacles()
  course.remove_obstacle(0)
  course.add_obstacle(pillar(1, 1))
  course.replace_obstacle(0, block("Table", 5, 5))
  expect course.obstacles.map(it => (it.id, it.name)) == [(1, "Table"), (0, "Pillar")]
}

test "a mirror and a change of size leave the obstacles where they are" {
  var course = with_obstacles().mirrored()
  course.resize(Ring { width: 700, length: 480 })
  expect course.obstacles == with_obstacles().obstacles
}

test "saved obstacles read back, unless they've been edited to break a rule" {
  saved = json.encode(with_obstacles())
  expect json.try_decode<Course>(saved) == with_obstacles()

  (good, bad) = each(
    (`"x":528`, `"x":529`),
    (`"y":444`, `"y":445`),
    (`"x":120`, `"x":-1`),
    (`"x":120`, `"x":9007199254740991`),
    (`"width":24`, `"width":5`),
    (`"length":24`, `"length":5`),
    (`"Pillar"`, `""`),
    (`"Pillar"`, `" "`),
    (`"Pillar"`, `"The pillar by the bar"`),
    (`"id":1,"name"`, `"id":0,"name"`),
  )
  expect json.try_decode<Course>(saved.replace(good, bad)) is none
}

test "a saved course may have twelve obstacles, but not thirteen" {
  saved = json.encode(among(three_halts(), List.filled(12, pillar(1, 1))))
  expect json.try_decode<Course>(saved)?.obstacles.size == 12

  extra = `{"id":12,"name":"Post","at":{"x":0,"y":0},"width":6,"length":6},`
  expect json.try_decode<Course>(saved.replace(`"obstacles":[`, `"obstacles":[` + extra)) is none
}

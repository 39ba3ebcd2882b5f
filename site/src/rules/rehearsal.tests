import ./sketch { sketch }

// Start takes 1.25 s. Then each second covers eight feet, or sixteen after Fast.
test "a change of pace lasts until the next one" {
  course = sketch(50, 50, [(:start, 9, 48), (:fast, 9, 40), (:normal, 9, 24), (:finish, 9, 16)])
  poses = script(route.follow(course))
  (seconds, feet_south) = each((1.0, 48), (1.75, 44), (2.75, 32), (3.75, 20), (5.0, 16))
  expect pose_at(poses, seconds)?.at == Dot { x: 108.0, y: F64(feet_south * 12) }
  expect pose_at(poses, 5.5) is none
}

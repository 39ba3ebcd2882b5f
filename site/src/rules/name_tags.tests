import ./helpers { among, block, checked }
import ./sketch { sketch }

test "no paw covers a name, wherever the obstacle stands along a walk in the corner of the ring" {
  (name, side) = (each("Pillar", "Stacked chairs, west"), each(1, 2, 5))
  course = sketch(50, 40, [(:start, 4, 16), (:right_turn, 4, 4), (:finish, 16, 4)])
  (across, down) = half_size(name, 1.0)
  var paws_seen = 0
  for east in 0..18 {
    for south in 0..18 {
      if east > 6 and south > 6 { continue }
      hall = among(course, [block(name, east, south, width: side, length: side)])
      verdicts = checked(hall)
      paws = labels.paws(verdicts)
      at = places(hall.ring, hall.obstacles, verdicts.map(it => it.stop), paws, 1.0)[0]
      expect paws.all(
        paw => (paw.x - at.x).abs() >= across + 11 or (paw.y - at.y).abs() >= down + 11
      )
      paws_seen += paws.size
    }
  }

  expect paws_seen > 100
}

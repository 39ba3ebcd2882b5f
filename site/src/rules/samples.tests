import ./helpers { checked }
import ./verdict { Problem }

fn problems(course: Course) -> List<Problem> {
  checked(course).flat_map(verdict => verdict.problems)
}

expect problems(saturday_novices()) == []
expect problems(saturday_novices().mirrored()) is [:dog_squeezed(_)]
expect problems(cones_and_circles()) == []

expect problems(spot_the_mistakes())
  is [:dog_squeezed(_), :decoy_ahead(7), :faces_away, :off_course]

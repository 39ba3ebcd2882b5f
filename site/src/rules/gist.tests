import random
import ./course { Course }
import ./helpers { checked, edit_at_random, furnished, random_course }
import ./verdict { Verdict }
import ./wording
import ./obstacle { Obstacle }

// A finding's own words, with an id in place of each number and name.
fn words_by_id(verdicts: [Verdict], course: Course, place: Size, problem: Problem) -> Text {
  renamed = course.obstacles.map(it => Obstacle { ..it, name: "obstacle #{it.id}" })
  var words = wording.explain(verdicts, renamed, place, problem, :feet)
  for number in reverse 1..course.finish_place() {
    words = words.replace("sign {number}", "sign #{course.signs[number].id}")
  }

  "#{course.signs[place].id}: {words}"
}

test "two findings have the same gist just when they say the same about the same things" {
  var rng = random.new(each(0..40))
  var course = furnished(edit rng, random_course(edit rng, 10), 3)
  var by_words = Map<Text, Gist>(), by_gist = Map<Gist, Text>()
  for _ in 0..12 {
    verdicts = checked(course)
    for place, verdict in verdicts {
      for problem in verdict.problems {
        gist = of(Layout.of(course), place, problem)
        words = words_by_id(verdicts, course, place, problem)
        expect by_words.get_or_insert(words, gist) == gist
        expect by_gist.get_or_insert(gist, words) == words
      }
    }

    edit_at_random(edit rng, edit course)
  }
}

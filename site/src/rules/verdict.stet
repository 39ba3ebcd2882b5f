// What can be wrong at a sign.
import ./dog_room { Pinch }
import ./layout { Culprit }
import ./route { Stop }

pub type Problem =
  | off_course
  | faces_away
  | at_an_angle
  | too_close
  | sign_outside
  | cones_outside
  | on_top_of(Culprit)
  | sign_on_obstacle(index: Size)
  | cone_on_obstacle(index: Size)
  | dog_squeezed(Pinch)
  | near_fence
  | hidden_by(index: Size)
  | decoy_ahead(place: Size)

// A fault stops a team from doing the course as it's drawn. The rest only make it unfair.
pub fn Problem.is_fault(self) -> Bool {
  self is not (:at_an_angle | :too_close | :hidden_by(_) | :decoy_ahead(_))
}

// One stop, and what's wrong on the way to it, at it, or on looking ahead from it.
pub data Verdict { stop: Stop, problems: List<Problem> }

pub fn Verdict.has_fault(self) -> Bool { @problems.any(problem => problem.is_fault()) }

// Puts the checks' findings into an instructor's words.
import ./acceptance { Bar }
import ./checks
import ./dog_room { Pinch }
import ./gist
import ./layout { Culprit }
import ./obstacle { Obstacle }
import ./remedies { Remedy }
import ./units { Units }
import ./verdict { Problem, Verdict }

// What to call a sign in the middle of a sentence.
pub fn name(verdicts: [Verdict], place: Size) -> Text {
  exercise = verdicts[place].stop.sign.exercise
  if exercise.family == :ends { exercise.label } else { "sign {place}" }
}

// What to call a sign in a heading or a label.
pub fn title(verdicts: [Verdict], place: Size) -> Text {
  exercise = verdicts[place].stop.sign.exercise
  if exercise.family == :ends { exercise.label } else { "Sign {place}, {exercise.label}" }
}

pub fn explain(
  verdicts: [Verdict],
  obstacles: [Obstacle],
  place: Size,
  problem: Problem,
  units: Units,
) -> Text {
  stop = verdicts[place].stop
  match problem {
    :off_course => missed(verdicts, place, units)
    :faces_away =>
      "It faces away from the handler, who comes from the {stop.arrival.opposite().label}."
    :at_an_angle =>
      "It's at an angle to the handler, who comes from the {stop.arrival.opposite().label}."
    :too_close => {
      walk = units.show(stop.walk_length())
      "The walk to it is only {walk}. A team needs {units.show(checks.shortest_walk)} to settle."
    }
    :sign_outside => "The sign would stand outside the ring."
    :cones_outside => "Its cones run out of the ring."
    :on_top_of(other) => "It's on top of {culprit_name(verdicts, obstacles, other)}."
    :sign_on_obstacle(index) => "The sign would stand on {obstacles[index].name}."
    :cone_on_obstacle(index) => "A cone would stand on {obstacles[index].name}."
    :dog_squeezed(pinch) => squeezed(verdicts, obstacles, pinch, units)
    :near_fence => "The handler passes within {units.show(checks.fence_room)} of the fence."
    :hidden_by(index) => "{obstacles[index].name} hides it from the handler."
    :decoy_ahead(decoy) => {
      "On leaving it, the handler may take {name(verdicts, decoy)} for {name(verdicts, place + 1)}."
    }
  }
}

fn missed(verdicts: [Verdict], place: Size, units: Units) -> Text {
  (last, stop) = (verdicts[place - 1].stop, verdicts[place].stop)
  whereabouts = match gist.whereabouts(last, stop) {
    :behind => "behind them"
    :aside(0) => "where they already stand"
    :aside(left) => "{units.show(left.abs())} to their {if left > 0 { "left" } else { "right" }}"
  }

  (last_name, heading) = (name(verdicts, place - 1), last.departure().label)
  "The handler leaves {last_name} heading {heading}, but this is {whereabouts}."
}

fn squeezed(verdicts: [Verdict], obstacles: [Obstacle], pinch: Pinch, units: Units) -> Text {
  culprit = culprit_name(verdicts, obstacles, pinch.culprit)
  if pinch.room == 0 { return "The team runs into {culprit}." }
  (room, needed) = (units.show(pinch.room), units.show(dog_room.needed))
  "The dog has only {room} beside {culprit}, and needs {needed}."
}

fn culprit_name(verdicts: [Verdict], obstacles: [Obstacle], culprit: Culprit) -> Text {
  match culprit {
    :fence => "the fence"
    :sign(place) => name(verdicts, place)
    :cone(place) => "a cone of {name(verdicts, place)}"
    :obstacle(index) => obstacles[index].name
  }
}

// Why a finding has no button to accept it.
pub fn refusal(obstacles: [Obstacle], bar: Bar, units: Units) -> Text {
  match bar {
    :facing => "A sign that faces away can't be accepted."
    :fence => "This can't be accepted while the handler is within {units.show(checks.fence_room)} of the fence."
    :obstacle(index) => "This can't be accepted while {obstacles[index].name} is in the way."
  }
}

// The words on a remedy's button.
pub fn offer(verdicts: [Verdict], place: Size, remedy: Remedy) -> Text {
  match remedy {
    :face_handler => "Turn it to the handler"
    :line_up => "Move it into line"
    :set_off(heading) => "Start off {heading.label}"
    :swap_last(exercise) => "Change sign {place - 1} to {exercise.label}"
    :move_aside(mover, _) => "Move {name(verdicts, mover)} aside"
  }
}

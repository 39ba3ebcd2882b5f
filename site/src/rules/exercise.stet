// What a sign can ask for, and how each one turns the handler.
import ./geometry { Turn }

pub table Family | label: Str {
  ends           | "Start and finish"
  turns          | "Turns"
  halts          | "Halts"
  cones          | "Cones"
  paces          | "Pace"
}

// A 270 goes the long way round, so a 270° Right leaves the handler heading to their left. A spiral
// is left at right angles to its cones, on the side that it winds toward.
pub table Exercise | label: Str     | family: Family | turn: Turn | cones: Size {
  start            | "Start"        | :ends          | 0          | 0
  finish           | "Finish"       | :ends          | 0          | 0
  left_turn        | "Left Turn"    | :turns         | -2         | 0
  right_turn       | "Right Turn"   | :turns         | 2          | 0
  bear_left        | "Bear Left"    | :turns         | -1         | 0
  bear_right       | "Bear Right"   | :turns         | 1          | 0
  about_left       | "About Left"   | :turns         | -4         | 0
  about_right      | "About Right"  | :turns         | 4          | 0
  left_270         | "270° Left"    | :turns         | -6         | 0
  right_270        | "270° Right"   | :turns         | 6          | 0
  left_360         | "360° Left"    | :turns         | -8         | 0
  right_360        | "360° Right"   | :turns         | 8          | 0
  sit              | "Sit"          | :halts         | 0          | 0
  down             | "Down"         | :halts         | 0          | 0
  stand            | "Stand"        | :halts         | 0          | 0
  call_front       | "Call Front"   | :halts         | 0          | 0
  spiral_left      | "Spiral Left"  | :cones         | -2         | 3
  spiral_right     | "Spiral Right" | :cones         | 2          | 3
  weave_once       | "Weave Once"   | :cones         | 0          | 4
  weave_twice      | "Weave Twice"  | :cones         | 4          | 4
  slow             | "Slow"         | :paces         | 0          | 0
  fast             | "Fast"         | :paces         | 0          | 0
  normal           | "Normal"       | :paces         | 0          | 0
}

// The same exercise with left and right swapped.
pub fn Exercise.mirrored(self) -> Exercise {
  // Weave Twice comes straight back, so it has no side to swap.
  claim if self == :weave_twice { result == self } else { result.turn == -@turn }
  claim if @turn == 0 { result == self }
  claim result.family == @family and result.cones == @cones

  match self {
    :left_turn => :right_turn
    :right_turn => :left_turn
    :bear_left => :bear_right
    :bear_right => :bear_left
    :about_left => :about_right
    :about_right => :about_left
    :left_270 => :right_270
    :right_270 => :left_270
    :left_360 => :right_360
    :right_360 => :left_360
    :spiral_left => :spiral_right
    :spiral_right => :spiral_left
    else => self
  }
}

test "a sign's name says which way it turns, and its mirror image has the other name" {
  exercise = each(Exercise.all)
  name = exercise.label
  if name.contains("Left") {
    expect exercise.turn < 0 and exercise.mirrored().label == name.replace("Left", "Right")
  } else if name.contains("Right") {
    expect exercise.turn > 0 and exercise.mirrored().label == name.replace("Right", "Left")
  } else {
    expect exercise.mirrored() == exercise
  }
}

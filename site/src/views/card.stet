// The picture on a sign. It's drawn in SVG, in a square that runs from -20 to 20 each way.
import ../rules/exercise { Exercise }
import ../rules/geometry { Heading }

// A sign by itself, the right way up, for a button or a list.
pub view CardIcon(exercise: Exercise) {
  <svg class="card-icon" viewBox="-21 -21 42 42" aria-hidden="true">
    <Card exercise={exercise} facing={:south}/>
  </svg>
}

// Arrows turn with the sign, so that they point the true way on the map. Words stay upright.
pub view Card(exercise: Exercise, facing: Heading, shows_front: Bool = false) {
  <g class="sign-card family-{exercise.family.name}">
    <g transform="rotate({facing.opposite().degrees()})">
      if shows_front { <path class="front" d="M-9 19L0 28L9 19Z"/> }
      <rect x="-19" y="-19" width="38" height="38" rx="6"/>
      if exercise.family == :halts {
        <path class="octagon" d="M-7-16H7L16-7V7L7 16H-7L-16 7V-7Z"/>
      }
      <Diagram exercise={exercise}/>
    </g>
    <text class.short={word(exercise).size <= 3} class.long={word(exercise).size >= 5}>
      {word(exercise)}
    </text>
  </g>
}

// A sign that turns left is drawn by flipping its twin.
view Diagram(exercise: Exercise) {
  is_flipped = exercise.turn < 0
  twin = if is_flipped { exercise.mirrored() } else { exercise }
  line = arrow(twin) else return

  <g transform="scale({if is_flipped { -1 } else { 1 }} 1)">
    <path class="arrow" d={line}/>
    for cone in 0..exercise.cones {
      <circle
        cx={if exercise.cones == 3 { -3 } else { 0 }}
        cy={exercise.cones * 3 - 1 - cone * 7}
        r="2.2"
      />
    }
  </g>
}

table arrow(exercise: Exercise) -> Literal? {
  :right_turn   => "M-7 12V-1Q-7-5-3-5H11M6-10L11-5L6 0"
  :bear_right   => "M-5 13V2L7-10M0-10H7V-3"
  :about_right  => "M-8 12V-4A7 7 0 0 1 6-4V11M1 6L6 11L11 6"
  :right_270    => "M-12 4V0A12 12 0 1 1 0 12H-6M-2 8L-6 12L-2 16"
  :right_360    => "M-11.3-4A12 12 0 1 1-11.8 2M-14.5 7L-11.8 2L-7.5 6"
  :spiral_right => "M-11 15V-6A8 8 0 0 1 5-6V8A6.3 6.3 0 0 1-7.5 8Q-7.5 4.5-3 4.5H15M12 1.5L15 4.5L12 7.5"
  :weave_once   => "M-2 16Q11 11 0 7.5Q-11 4 0 .5Q11-3 0-6.5Q-11-10 2-15M-1.5-16.5L2-15L.5-12"
  :weave_twice  => "M4 15Q9 10 0 7.5Q-12 4 0 .5Q12-3 0-6.5C-12-10-4-15 0-15S12-10 0-6.5Q-12-3 0 .5Q12 4 0 7.5Q-9 10-5 15M-9 14L-5 15L-4 12"
  else          => none
}

table word(exercise: Exercise) -> Str {
  :start                  => "START"
  :finish                 => "FINISH"
  :left_270 or :right_270 => "270"
  :left_360 or :right_360 => "360"
  :sit                    => "SIT"
  :down                   => "DOWN"
  :stand                  => "STAND"
  :call_front             => "FRONT"
  :slow                   => "SLOW"
  :fast                   => "FAST"
  :normal                 => "NORM"
  else                    => ""
}

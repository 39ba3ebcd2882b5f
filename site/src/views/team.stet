// The handler and the dog, seen from above. They're drawn facing north, with the dog on the left.
import ../state/walkthrough

pub view Team() {
  pose = walkthrough.pose else return

  <g
    class="team"
    aria-hidden="true"
    transform="translate({pose.at.x.to_fixed(1)} {pose.at.y.to_fixed(1)}) rotate({pose.degrees.to_fixed(0)})"
  >
    <path class="lead" d="M-11-9Q-15-17-21-8"/>
    <g class="dog" transform="translate(-22 3)">
      <path class="tail" d="M0 15Q3 21 1 27"/>
      <rect class="coat" x="-6" y="-11" width="12" height="28" rx="6"/>
      <path class="collar" d="M-4.5-9.5Q0-7 4.5-9.5"/>
      <path class="coat" d="M-5-14Q-5-10 0-10T5-14Q5-18 2.5-20V-23Q0-26-2.5-23V-20Q-5-18-5-14Z"/>
      <ellipse class="ear" cx="-5.5" cy="-13.5" rx="2.2" ry="4"/>
      <ellipse class="ear" cx="5.5" cy="-13.5" rx="2.2" ry="4"/>
      <circle class="nose" cy="-24" r="1.5"/>
    </g>
    <ellipse class="shirt" cx="-10" cy="-4" rx="3" ry="6.5"/>
    <ellipse class="shirt" rx="13.5" ry="7"/>
    <circle class="face" cy="-3" r="5"/>
    <circle class="hair" cy="-0.5" r="5.6"/>
  </g>
}

// Proves that accepting one finding takes no other away.
import ./checks { check }
import ./course { Course, differs_only_in_acceptances }
import ./gist
import ./layout { Layout }
import ./verdict { Problem }

pub proof fn checks_ignore_acceptances(before: Course, after: Course, place: Size) {
  require differs_only_in_acceptances(after, before) and place < before.signs.size
  claim if check(Layout.of(before)) returns was and check(Layout.of(after)) returns now {
    now[place] == was[place]
  }
}

// So one acceptance sets aside one finding. That no two of a sign's squeezes say the same is
// tested.
pub proof fn no_two_findings_share_a_gist(course: Course, a: (Size, Problem), b: (Size, Problem)) {
  claim if gist.of(Layout.of(course), a.0, a.1) returns first
      and gist.of(Layout.of(course), b.0, b.1) returns second
      and first == second {
    a.0 == b.0 and (a.1 == b.1 or (a.1 is :dog_squeezed(_) and b.1 is :dog_squeezed(_)))
  }
}

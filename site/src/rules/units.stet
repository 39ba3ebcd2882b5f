// Shows and reads lengths in the units that the instructor works in.
import ./ring { Ring }

// The map has a line for each unit, and a numbered one for every `ruler_step` of them, or every
// `wide_step` in a large ring. Signs are moved in steps of `grid` units.
pub table Units | label: Str | symbol: Str | inches: F64 | ruler_step: Int | wide_step: Int
    | grid: F64 {
  feet   | "Feet"   | "ft" | 12.0      | 5 | 10 | 1.0
  meters | "Meters" | "m"  | 39.370079 | 2 | 5  | 0.2
}

// The grid line that's nearest to a position, or the one that's `steps` on from that.
pub fn Units.snap(self, position: Int, steps: Int = 0) -> Int {
  step = @grid * @inches
  (((F64(position) / step).round() + F64(steps)) * step).round().to_int_clamped()
}

// The checks count single inches, so this goes to hundredths where tenths would be an inch out.
pub fn Units.from_inches(self, length: Int) -> F64 {
  amount = F64(length) / @inches
  amount.round_to(if @to_inches(amount.round_to(1)) == length { 1 } else { 2 })
}

pub fn Units.to_inches(self, amount: F64) -> Int? { (amount * @inches).round().to_int() }

// A length without its unit.
pub fn Units.number(self, length: Int) -> Text {
  text = @from_inches(length).to_fixed(2)
  text.strip_suffix(".00") else text.strip_suffix("0") else text
}

pub fn Units.show(self, length: Int) -> Text { "{@number(length)} {@symbol}" }

pub fn Units.show_short(self, length: Int) -> Text {
  match self {
    :feet => "{length} in"
    :meters => "{(F64(length) * 2.54).to_fixed(0)} cm"
  }
}

pub fn Units.show_ring(self, ring: Ring) -> Text { "{@number(ring.width)} × {@show(ring.length)}" }

expect Units.feet.show(120) == "10 ft" and Units.feet.show(30) == "2.5 ft"
expect Units.meters.show(600) == "15.24 m"
expect Units.meters.to_inches(15.0) == 591 and Units.meters.show(591) == "15 m"
expect Units.feet.snap(29) == 24 and Units.feet.snap(31, steps: -1) == 24
expect Units.meters.snap(42) == 39

// So no two lengths look alike. The longest is from corner to corner of the largest ring.
test "whoever measures out a length as it's shown gets that very length" {
  units = each(Units.all)
  for length in 0..=2546 {
    shown = units.number(length).to_float() else panic("a length is shown as a number")
    expect (shown * units.inches - F64(length)).abs() < 0.5
  }
}

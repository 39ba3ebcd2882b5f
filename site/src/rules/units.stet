// Shows and reads lengths in the units that the instructor works in.

// The map has a line for each unit, and a numbered one for every `ruler_step` of them.
pub table Units | label: Str | symbol: Str | inches: F64 | ruler_step: Int {
  feet          | "Feet"     | "ft"        | 12.0        | 5
  meters        | "Meters"   | "m"         | 39.370079   | 2
}

pub fn Units.from_inches(self, length: Int) -> F64 { (F64(length) / @inches).round_to(1) }

pub fn Units.to_inches(self, amount: F64) -> Int? { (amount * @inches).round().to_int() }

// A length to the nearest tenth, without its unit.
pub fn Units.number(self, length: Int) -> Text {
  text = @from_inches(length).to_fixed(1)
  text.strip_suffix(".0") else text
}

pub fn Units.show(self, length: Int) -> Text { "{@number(length)} {@symbol}" }

expect Units.feet.show(120) == "10 ft" and Units.feet.show(30) == "2.5 ft"
expect Units.meters.show(600) == "15.2 m"
expect Units.meters.to_inches(15.0) == 591 and Units.meters.show(591) == "15 m"

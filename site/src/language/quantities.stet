// The kinds of number that a statement can have. Each has one unit, and a range that's far wider
// than any bridge needs.

pub table Quantity | noun: Str                 | unit: Str | low: F64 | high: F64 {
  span             | "a span"                  | "m"       | 0.1      | 500.0
  position         | "a position"              | "m"       | 0.0      | 12_500.0
  lane_end         | "a position in m"         | "m"       | -1e9     | 1e9
  spacing          | "a spacing"               | "m"       | 0.1      | 100.0
  step             | "a step"                  | "m"       | 0.001    | 10.0
  stiffness        | "a stiffness"             | "kN·m²"   | 1.0      | 1e12
  modulus          | "a modulus"               | "GPa"     | 0.1      | 1000.0
  inertia          | "a second moment of area" | "m⁴"      | 0.000_01 | 1000.0
  spring           | "a spring's rate"         | "kN/m"    | 1.0      | 1e12
  force            | "a load"                  | "kN"      | -1e6     | 1e6
  axle             | "an axle's load"          | "kN"      | 0.001    | 1e6
  intensity        | "a load"                  | "kN/m"    | -1e6     | 1e6
  lane             | "a lane load"             | "kN/m"    | 0.0      | 1e6
  settlement       | "a settlement"            | "mm"      | -1000.0  | 1000.0
  factor           | "a factor"                | ""        | -10.0    | 10.0
  percent          | "a tolerance"             | "%"       | 0.0      | 100.0
  count            | "a count"                 | ""        | 1.0      | 100.0
  figure           | "the designer's figure"   | ""        | -1e12    | 1e12
}

// So that kN·m², kNm2 and kN.m^2 are all the same.
pub fn unit_key(unit: Str) -> Text {
  var key = unit.lower_ascii().replace("²", "2").replace("⁴", "4")
  for joiner in ["·", ".", "^", "-"] { key = key.replace(joiner, "") }
  key
}

const known_units: List<Text> = [
  "mm", "cm", "m", "ft", "n", "kn", "mn", "t", "kg", "kip", "kips", "n/mm", "n/m", "kn/m", "kn/mm",
  "mn/m", "kn/m2", "nm", "knm", "mnm", "nmm2", "nm2", "knm2", "mnm2", "mpa", "gpa", "n/mm2", "mm4",
  "cm4", "m4", "%",
]

pub fn is_unit(word: Str) -> Bool { known_units.has(unit_key(word)) }

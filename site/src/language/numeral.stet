// Adds up numbers just as they were typed. A sum of F64s can differ in its last bit from the same
// sum typed as one number, and at half a millimetre the two would then be rounded apart.
import big { Nat }

// It stands for `digits` × 10 to the power of `exponent`.
pub type Numeral { digits: Nat = Nat.zero(), exponent: Int = 0 }

pub const zero = Numeral {}

// Reads "16.6667" or "1.5e2". Returns none for anything else, or if it has a sign.
pub fn Numeral.read(text: Str) -> Numeral? {
  (mantissa, power) = text.cut('e')
  (whole, after_point) = mantissa.cut('.')
  fraction = after_point else ""
  Numeral {
    digits: try Nat.parse_decimal("{whole}{fraction}", max_digits: text.size),
    exponent: (try (power else "0").to_int()) - fraction.size,
  }
}

pub fn Numeral.plus(self, other: Numeral) -> Numeral {
  exponent = min(@exponent, other.exponent)
  Numeral { digits: @digits_at(exponent).add(other.digits_at(exponent)), exponent }
}

fn Numeral.digits_at(self, exponent: Int) -> Nat {
  @digits.mul(Nat.from_u64(10).pow(@exponent - exponent))
}

// The very F64 that typing it would give.
pub fn Numeral.value(self) -> F64 {
  "{@digits}e{@exponent}".to_float() else panic("it's within a quantity's range")
}

import ../engine/response { is_shown_as_zero, is_uplift }
import ../language/quantities { Quantity }

test "a difference that any tolerance could take in is written in full" {
  expect Quantity.percent.high <= 100.0
  for hundredths in 1..=10_099 {
    digits = "{hundredths / 100}.{(hundredths % 100).zero_pad(2)}%"
    expect difference(F64(hundredths) / 100.0) == "+{digits}"
    expect difference(F64(-hundredths) / 100.0) == "−{digits}"
  }

  expect [0.0, -0.0, 101.0, -250.4].map(it => difference(it))
    == ["0.00%", "0.00%", "+101%", "−250%"]
}

test within {
  2.0         => "within 2%"
  1.9999      => "within 1.9999%"
  0.000_000_1 => "within 0.0000001%"
  -0.0        => "within 0%"
}

test upper_bound {
  0.0         => "0.000000"
  1e-12       => "0.000001"
  0.000_001_1 => "0.000002"
}

test plain {
  1.250_04 => "1.25"
  -3.0     => "−3"
  -0.000_4 => "0"
}

test "a value is taken to be shown as zero, or as uplift, just when its digits are" (drawn: F64) {
  edges = [0.005, 0.05].flat_map(it => [F64.from_bits(it.bits() - 1), it])
  for effect in Effect.all {
    for value in (edges + [drawn]).flat_map(it => [it, -it]) {
      expect is_shown_as_zero(effect, value) == (figure(effect, value) is "0.0" | "0.00")
      expect is_uplift(value) == figure(:reaction, value).starts_with("−")
    }
  }
}

import ../language/quantities { Quantity }

test "a difference that any tolerance could take in is written in full" {
  expect Quantity.percent.high <= 100.0
  for hundredths in 1..=10_099 {
    digits = "{hundredths / 100}.{(hundredths % 100).zero_pad(2)}%"
    expect difference(F64(hundredths) / 100.0) == "+{digits}"
    expect difference(F64(-hundredths) / 100.0) == "−{digits}"
  }

  expect [0.0, -0.0, 101.0, -250.4].map(it => difference(it))
    == ["0.00%", "0.00%", "+101%", "−250%"]
}

test within {
  2.0         => "within 2%"
  1.9999      => "within 1.9999%"
  0.000_000_1 => "within 0.0000001%"
  -0.0        => "within 0%"
}

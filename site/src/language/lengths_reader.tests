import ../engine/samples { beam_of }

// The lengths in millimetres, or the reason that they're refused. The beam is the longest there is.
fn reading_of(text: Str) -> Text {
  beam = beam_of(List.filled(25, 500), List.filled(26, :pin))
  lengths = read_lengths(text, beam) catch mistake { return mistake.message }
  lengths.parts.map(part => "{part.from}..{part.to}").join(" ")
}

test reading_of {
  ""                                => ""
  " No lane load"                   => ""
  "5 to 12, 30 to 40"               => "5000..12000 30000..40000"
  "lane on 0 to 14.907, 20 to 40 m" => "0..14907 20000..40000"
  "30m to 40m and 5 to 12 m"        => "5000..12000 30000..40000"
  "5 to 12, 12 to 15"               => "5000..15000"
  "12000.001 to 12500"              => "12000001..12500000"
  "5 to 12, 10 to 15"               => "5 to 12 m and 10 to 15 m overlap."
  "5 to 12, 5 to 12"                => "5 to 12 m and 5 to 12 m overlap."
  "12 to 5"                         => "“12 to 5” has to run from left to right."
  "5 to 5.0004"                     => "“5 to 5.0004” has to run from left to right."
  "30 to 12500.001"                 => "30 to 12500.001 m leaves the beam, which runs from 0 to 12500 m."
  "−1 to 5"                         => "-1 to 5 m leaves the beam, which runs from 0 to 12500 m."
  "5 to 12 ft"                      => "This has to be in m."
  "5 to"                            => "Expected a position in m after this."
  "5 12"                            => "Expected “to”, but found “12”."
  "all"                             => "Expected a position in m, but found “all”."
  "no lane load 5 to 12"            => "Expected the end of the line, but found “5”."
}

const words: List<Text> = [
  "no", "lane", "load", "on", "to", "and", "m", ",", "#", "0", "7", "-1", "1e99", "1,2", "é",
]

test "any words are read or refused, and never cause a panic" (picks: List<u8>, noise: Text) {
  _ = reading_of(picks.map(pick => words[Int(pick) % words.size]).join(" "))
  _ = reading_of(noise)
  expect reading_of("1 to 2 # {noise}") == "1000..2000"
}

import ./reading { bridge_with, complaints, lorry, unequal_spans }
import ./script { read_script }

test "a case's lane loads add up, and a combination carries them with its factors" {
  cases = bridge_with(
    "lane 4\nlane 6 kN/m\ncase Nil\nlane 0\n{lorry}case ULS = 1.5 Loads + -1 Nil + Lorry\nlane 2\ncase Off = 0 Loads"
  ).cases
  expect cases.map(case => case.lane) == [10.0, 0.0, none, 17.0, 0.0]
  expect cases.all(case => case.loads.is_empty())
}

test "a lane load that's below zero, says where it goes or is a vehicle's is one mistake" {
  stays_put = "A lane load goes wherever it’s worst. For a load that stays put, use “udl”."
  below_zero = "This would make a lane load less than zero."
  (lines, complaint) = each(
    ("lane -5", "5, -5: Expected a lane load from 0 to 1000000 kN/m."),
    ("lane 10\nlane -5", "6, -5: Expected a lane load from 0 to 1000000 kN/m."),
    ("lane 10 on span 1", "5, on span 1: {stays_put}"),
    ("lane 10 kN/m from 2 to B", "5, from 2 to B: {stays_put}"),
    ("lane 10 at 5", "5, at 5: {stays_put}"),
    ("lane 10 5", "5, 5: Expected the end of the line, but found “5”."),
    (
      "lane 10\nvehicle V\naxles 100\nlane 10",
      "8, lane: A vehicle has only axles. Put a “case” line above this load.",
    ),
    ("lane 10\ncase X = -1 Traffic\ncase Y = X", "6, -1 Traffic: {below_zero}"),
    ("lane 10\ncase X = 2 Traffic + -1 Traffic", "6, -1 Traffic: {below_zero}"),
  )
  text = "{unequal_spans}case Traffic\n{lines}"
  expect complaints(text) == [complaint] and read_script(text).bridge is none
}

import random
import ../engine/envelope { Envelope }
import ../engine/beam { Stretch }
import ../engine/peak { severity }
import ./working { report_of }

// Each of the cases C0, C1 and so on is a load, a vehicle, a lane load or a sum. This also gives
// the indexes of the traffic that a sum names, from what's typed and not from what's read.
fn any_cases(seed: u32) -> (Report, List<Size>) {
  var rng = random.new(seed)
  var text = "spans 10 3\nsupports pin roller free\nstiffness 1e5\nstep 1\n"
  var vehicles = List<Size>(), named = List<Size>(), with_lane = Set<Size>(), with_udl = Set<Size>()
  for i in 0..=rng.below(6) {
    match rng.below(if i == 0 { 3 } else { 6 }) {
      0 => {
        text.add("case C{i}\nudl {rng.below(12)}\n")
        with_udl.add(i)
      }
      1 => {
        text.add("vehicle C{i}\naxles {50 + 50 * rng.below(3)}\n")
        vehicles.push(i)
      }
      2 => {
        text.add("case C{i}\nlane {5 * rng.below(3)}\n")
        with_lane.add(i)
      }
      else => {
        (part, own) = (rng.below(i), ["", "udl 10", "lane 3"][rng.below(3)])
        factor = if with_lane.has(part) { rng.below(3) } else { rng.below(4) - 1 }
        text.add("case C{i} = {factor} c{part}\n{own}\n")
        named.push(part)
        if with_udl.has(part) or own == "udl 10" { with_udl.add(i) }
        if with_lane.has(part) or own == "lane 3" { with_lane.add(i) }
      }
    }
  }

  report = report_of(text)
  traffic = List
    .filled_by(report.cases.size, i => Size(i))
    .filter(i => vehicles.has(i) or (with_lane.has(i) and not with_udl.has(i)))
  (report, traffic.filter(it => named.has(it)))
}

test "All cases has the worst of every tab, but for the traffic that a case adds in" (seed: u32) {
  set_time_limit(120s)
  (report, added_in) = any_cases(seed)
  counted = List.filled_by(report.cases.size, i => i).filter(i => not added_in.has(i))
  expect report.names_left_out() == added_in.map(i => "C{i}")
  for query in report.queries {
    extremes = counted.filter_map(i => report.extreme(query, :only(i)))
    worst_first = extremes.sorted_by(it => -severity(query.sense, it.reading.value))
    expect report.extreme(query, :all) == worst_first[0]
  }

  var envelope = Envelope.empty(report.stations.size)
  for i in counted { envelope.merge(report.envelope(:only(i))) }
  expect report.envelope(:all) == envelope
}

test "traffic that's moved by hand is drawn in its own tab, and in All cases if it counts there" (
  seed: u32,
) {
  set_time_limit(120s)
  (report, added_in) = any_cases(seed)
  typed = Lengths.of([Stretch { from: 2000, to: 13_000 }], 13_000)
  for i, case in report.cases {
    if case.vehicle is none and case.lane is none { continue }
    placement = case.vehicle.map(_ => Placement { front: 12_345, heading: :left })
    lengths = case.lane.map(_ => typed)
    focus = Focus.placed(case.name, placement, lengths)
    expect Choice { case: case.name, focus }.scenario(report)
      == Scenario { case: i, placement, lengths }
    shown = Choice { focus }.scenario(report) else panic("there's a loading to show")
    expect not added_in.has(shown.case)
      and (added_in.has(i) or shown == Scenario { case: i, placement, lengths })
  }
}

// The sagging is a quarter of the load, and the hogging is nothing, at A.
test "a sheet opens on its sagging only if that's over 0.05 kN·m" {
  for (load, x) in [(0.19, 0), (0.2, 0), (0.21, 500)] {
    report = report_of("spans 1\nsupports pin roller\nstiffness 1e5\npoint {load} at 0.5")
    expect Choice {}.extreme(report)?.reading.x == x
  }
}

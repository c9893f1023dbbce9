// Takes the words that the sheet prints for each extreme, as a checker would, and tries them.
import random
import ../engine/beam { Beam, Joint, Mm, Stretch }
import ../engine/cases { Axle, Heading }
import ../engine/loads { Load }
import ../engine/macaulay { model_of }
import ../engine/samples { any_axles, any_beam, spread }
import ../language/distances { distance }
import ../language/lengths_reader { read_lengths }
import ./choice { Choice }
import ./driving { Route }
import ./wording { describe, figure }
import ./working { report_of }

// What's typed, kept as numbers too, so that the answers don't depend on the reader.
data Typed { beam: Beam, udl: F64, point: (Mm, F64), axles: List<Axle>, lane: F64? = none }

fn any_typed(edit rng: random.Rng) -> Typed {
  var beam = any_beam(edit rng)

  // This takes the joints off the grid, so that every digit of a position matters.
  stretch = 500 + rng.below(1500)
  joints = beam.joints.map(joint => Joint { ..joint, x: joint.x / 500 * stretch })
  beam = Beam { joints, stiffness: beam.stiffness }

  axles = any_axles(edit rng, most: 4, least_gap: 100, most_gap: 9099)
  point = (rng.below(beam.length() + 1), F64(rng.below(120) - 20))
  Typed { beam, udl: F64(rng.below(30)), point, axles }
}

// The same sheet, without a lane load and then with one.
fn any_sheets(seed: u32) -> List<Typed> {
  var rng = random.new(seed)
  typed = any_typed(edit rng)
  [typed, Typed { ..typed, lane: F64(rng.below(40)) }]
}

fn written(x: Mm) -> Text { "{x / 1000}.{(x % 1000).zero_pad(3)}" }

fn Typed.statements(self) -> Text {
  supports = @beam.joints.filter(joint => joint.name is not none).map(joint => match joint.support {
    :free => "free"
    :roller => "roller"
    :pin => "pin"
    :fixed => "fixed"
    :spring(rate) => "spring {rate}"
  })

  var lines: List<Text> = [
    "spans {@beam.spans().map(span => written(span.length())).join(" ")}",
    "supports {supports.join(" ")}",
    "step 1.7",
    "case Dead load\nudl {@udl}\npoint {@point.1} at {written(@point.0)}",
    "vehicle Lorry\naxles {@axles.map(axle => "{axle.weight}").join(" ")}",
  ]
  for i in 1..@axles.size {
    if i == 1 { lines.push("spacing") }
    lines[lines.size - 1].add(" {written(@axles[i].behind - @axles[i - 1].behind)}")
  }

  lines.push("case ULS = 1.35 Dead load + 1.5 Lorry")
  if @lane is some(intensity) { lines.push("lane {intensity}") }
  for i, stiffness in @beam.stiffness {
    (from, to) = (written(@beam.joints[i].x), written(@beam.joints[i + 1].x))
    lines.push("stiffness {stiffness} from {from} to {to}")
    if @beam.joints[i].is_hinge { lines.push("hinge at {from}") }
  }

  lines.join("\n")
}

fn Typed.loads(self, case: Str, front: Mm?, heading: Heading, lane: Str?) -> List<Load> {
  (dead, moving) = match case {
    "Dead load" => (1.0, 0.0)
    "Lorry" => (0.0, 1.0)
    "ULS" => (1.35, 1.5)
    else => panic("there's no case called {case}")
  }

  var loads: List<Load> = [
    spread(0, @beam.length(), @udl * dead),
    :point(@point.0, @point.1 * dead),
  ]
  if lane?.strip_prefix("lane on ")?.strip_suffix(" m") is some(list) {
    for range in list.split_text(", ") {
      [from, "to", to] = range.words().list() else panic("can't read {range}")
      over = Stretch { from: in_millimetres(pasted(from)), to: in_millimetres(pasted(to)) }
      loads.push(:spread(over, @lane else panic("no lane load was typed")))
    }
  }

  at = front else return loads
  for axle in @axles {
    x = if heading is :right { at - axle.behind } else { at + axle.behind }
    if 0 <= x <= @beam.length() { loads.push(:point(x, axle.weight * moving)) }
  }

  loads
}

// A number field takes nothing but these characters, and silently drops any others from a paste.
fn pasted(number: Str) -> F64 {
  expect number.bytes.all(byte => byte is '0'..='9' | '.' | '-')
  number.to_float() else panic("{number} isn't a number")
}

fn in_millimetres(metres: F64) -> Mm { (metres * 1000.0).round().to_int_clamped() }

// Reads "ULS, front at 8.5 m, going right, no lane load" as a case, a number of metres, a heading
// and any words about a lane load.
fn read_back(words: Str) -> (Text, F64?, Heading, Text?) {
  (case, some(rest)) = words.cut_text(", ") else panic("{words} has no position")
  lane_at = rest.bytes.find_bytes(", lane on ")
    else (rest.bytes.find_bytes(", no lane load") else rest.size)
  position = rest[..lane_at]
  lane: Text? = if lane_at < rest.size { rest[lane_at + 2..] } else { none }
  if position is "no vehicle" | "off the beam" { return (case, none, :right, lane) }
  ["front", "at", front, "m,", "going", way] =
    position.words().list() else panic("can't read {words}")
  (case, pasted(front), Heading.from_name(way) else panic("{way} isn't a heading"), lane)
}

const scopes: List<Scope> = [:all, :only(0), :only(1), :only(2)]

test "any extreme's printed case, position and lengths, typed in again, give its printed value" (
  seed: u32,
) {
  set_time_limit(120s)
  for typed in any_sheets(seed) {
    report = report_of(typed.statements())
    for entry in scopes.flat_map(scope => schedule(report, scope)) {
      (query, reading) = (entry.extreme.query, entry.extreme.reading)
      (name, front, heading, lane) = read_back(describe(report, entry.extreme.scenario))
      var choice = Choice { case: name }
      case = report.cases.first_where(it => it.name == name) else panic("{name} has no tab")
      expect (lane is none) == (case.lane is none)
      if case.vehicle is some(vehicle) {
        route = Route(report.frame.beam, vehicle, heading)
        lengths = lane.map(words => read_lengths(words, report.frame.beam))
        choice.focus = :placed(name, route.typed(front else 99_999.0), lengths)
      }

      scenario = choice.scenario(report) else panic("there's a loading to show")
      response = report.replay(scenario) else panic("it balances")
      expect response.read(query) == reading
    }
  }
}

test "any extreme's printed loading and section give its printed value by Macaulay's method" (
  seed: u32,
) {
  set_time_limit(120s)
  for typed in any_sheets(seed) {
    report = report_of(typed.statements())
    for entry in scopes.flat_map(scope => schedule(report, scope)) {
      (query, reading) = (entry.extreme.query, entry.extreme.reading)
      (case, front, heading, lane) = read_back(describe(report, entry.extreme.scenario))
      model =
        model_of(typed.beam, typed.loads(case, front.map(it => in_millimetres(it)), heading, lane))
      x = in_millimetres(pasted(distance(reading.x).replace(" m", "")))
      printed = pasted(figure(query.effect, reading.value).replace("−", "-"))
      rounding = if query.effect is :deflection { 0.005 } else { 0.05 }
      expect model.values_at(query.effect, x, query.over)
        .any(value => (value - printed).abs() <= rounding + 1e-3 + 1e-7 * value.abs())
    }
  }
}

test "every kind of support has its greatest and its least reaction listed" {
  report = report_of("spans 4 x 5\nsupports fixed pin free spring 900 roller\nstiffness 1e5\nudl 1")
  reactions = schedule(report, :all).filter(entry => entry.extreme.query.effect is :reaction)
  expect reactions.map(entry => "{entry.place}: {entry.name}")
    == ["A", "B", "D", "E"].flat_map(it => [
      "Support {it}: Greatest reaction",
      "Support {it}: Least reaction",
    ])
}

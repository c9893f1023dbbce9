// Sheets to start from. The first is what a new visitor sees.

const overbridge_text: Str = embed "examples/overbridge.txt"
const lane_text: Str = embed "examples/lane.txt"
const girder_text: Str = embed "examples/girder.txt"
const settlement_text: Str = embed "examples/settlement.txt"
const textbook_text: Str = embed "examples/textbook.txt"
const mechanism_text: Str = embed "examples/mechanism.txt"

pub table Example | label: Str                  | text: Str {
  overbridge      | "Three-span overbridge"     | overbridge_text
  lane            | "A lane load and a tandem"  | lane_text
  girder          | "Hinges and a drop-in span" | girder_text
  settlement      | "A pier that settles"       | settlement_text
  textbook        | "A span to check by hand"   | textbook_text
  mechanism       | "One hinge too many"        | mechanism_text
}

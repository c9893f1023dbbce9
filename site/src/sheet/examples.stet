// Sheets to start from. The first is what a new visitor sees.

const overbridge_text: Str = embed "examples/overbridge.txt"

pub table Example | label: Str              | text: Str {
  overbridge      | "Three-span overbridge" | overbridge_text
}

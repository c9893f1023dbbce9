// The statements as they've been typed, which the browser keeps between visits.
import browser
import storage
import extra/code_view
import widgets/dialog
import widgets/toasts
import ./language/script { read_script }
import ./sheet/examples { Example }
import ./viewing

live saved = storage.slot<Text>("statements", Example.overbridge.text)

pub var text: Text = @saved.value

pub live script = read_script(@text)

// Puts the caret at the end of a line.
pub fn go_to_line(number: Size) {
  lines = @text.lines()
  viewing.turn_to(:statements)
  Window.focus("statements")
  Window.place_caret("statements", lines[..min(number, lines.size)].join("\n"))
}

// The text of the file that was last opened or downloaded, which is safe to replace.
var filed = ""

// Asks first, if that would lose something that was typed.
fn replace_with(statements: Str) -> Bool {
  is_kept = @text.is_blank() or @text == @filed or Example.all.any(it => it.text == @text)
  if not is_kept
      and not await dialog.confirm(
        "Replace your statements?",
        detail: "Whatever you haven’t downloaded will be lost.",
        accept: "Replace",
        is_destructive: true,
      ) {
    return false
  }

  @text = statements
  @saved.set(statements)
  viewing.start_over()
  true
}

pub action open_example(example: Example) {
  skip if running

  _ = await replace_with(example.text)
}

// No sheet comes near this, and the editor would stall on a file that's much bigger.
const largest_file = 200_000

pub action open_file(file: File) {
  skip if running

  read = if Files.size(file) > largest_file { none } else { await Files.read_text(file) }
  contents = read else {
    toasts.show("That isn’t a text file of statements.", kind: :error)
    return
  }

  statements = contents.replace("\r\n", "\n")
  if await replace_with(statements) { @filed = statements }
}

pub fn download() {
  name = if @script.title.is_empty() { "Beam" } else { @script.title }
  Files.download(File([@text], "{name}.txt"))
  @filed = @text
}

// It's here, and not with the other views, because only this file can change the text.
pub view Field() {
  live marks =
    @script.mistakes.map(it => code_view.Mark { line: it.line, start: it.start, end: it.end })

  <code_view.CodeField
    id="statements"
    aria-label="Statements"
    language="toml"
    marks={@marks}
    value={edit @text}
    on.input={@saved.set(value)}
  />
}

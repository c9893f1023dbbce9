// The statements as they've been typed, which the browser keeps between visits.
import browser
import json { Json }
import storage
import extra/code_view
import widgets/dialog
import widgets/toasts
import ./language/script { read_script }
import ./sheet/examples { Example }
import ./viewing

data Aside { sheets: List<Text> = [] }
Aside is Json

// Every tab saves to this, and a new one opens on it. A sheet that loses its place there to another
// tab's is set aside.
live saved =
  storage.slot<Text>("statements", Example.overbridge.text, on.outside_change: set_aside(@text))

live aside = storage.slot("set aside", Aside {})

pub var text: Text = @saved.value

// What the text was before its latest change.
var earlier: Text = @saved.value

pub live other_sheets = @aside.value.sheets.filter(sheet => sheet != @text)

pub live script = read_script(@text)

// Puts the caret at the end of a line.
pub fn go_to_line(number: Size) {
  lines = @text.lines()
  viewing.turn_to(:statements)
  Window.focus("statements")
  Window.place_caret("statements", lines[..min(number, lines.size)].join("\n"))
}

// The text of the file that was last opened or downloaded, which is safe to replace.
var filed = ""

fn would_be_missed(sheet: Str) -> Bool {
  not sheet.is_blank() and sheet != @filed and not Example.all.any(it => it.text == sheet)
}

fn set_aside(take sheet: Text) {
  if would_be_missed(sheet) and not @aside.value.sheets.has(sheet) {
    @aside.change(it => it.sheets.push(copy sheet))
  }
}

fn save(take statements: Text) {
  replaced = replace(edit @earlier, statements)
  if @saved.value != replaced { set_aside(@saved.value) }

  // This tab has taken its sheet up again, so the copy that was set aside is out of date.
  if @aside.value.sheets.has(replaced) {
    @aside.change(it => it.sheets.retain(sheet => sheet != replaced))
  }

  @saved.set(statements)
}

fn show(statements: Str) {
  @text = statements
  save(statements)
  viewing.start_over()
}

// The two change places, so there's nothing to ask.
pub fn open_other(sheet: Str) {
  left = copy @text
  show(sheet)
  set_aside(left)
}

// Asks first, if that would lose something that was typed.
fn replace_with(statements: Str) -> Bool {
  if would_be_missed(@text)
      and not await dialog.confirm(
        "Replace your statements?",
        detail: "Whatever you haven’t downloaded will be lost.",
        accept: "Replace",
        is_destructive: true,
      ) {
    return false
  }

  show(statements)
  true
}

pub action open_example(example: Example) {
  skip if running

  _ = await replace_with(example.text)
}

// No sheet comes near this, and the editor would stall on a file that's much bigger.
const largest_file = 200_000

pub action open_file(file: File) {
  skip if running

  read = if Files.size(file) > largest_file { none } else { await Files.read_text(file) }
  contents = read else {
    toasts.show("That isn’t a text file of statements.", kind: :error)
    return
  }

  statements = contents.replace("\r\n", "\n")
  if await replace_with(statements) { @filed = statements }
}

pub fn download() {
  name = if @script.title.is_empty() { "Beam" } else { @script.title }
  Files.download(File([@text], "{name}.txt"))
  @filed = @text
}

// It's here, and not with the other views, because only this file can change the text.
pub view Field() {
  live marks =
    @script.mistakes.map(it => code_view.Mark { line: it.line, start: it.start, end: it.end })

  <code_view.CodeField
    id="statements"
    aria-label="Statements"
    language="toml"
    marks={@marks}
    value={edit @text}
    on.input={save(value)}
  />
}

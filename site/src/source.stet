// The statements as they've been typed, which the browser keeps between visits.
import storage
import extra/code_view
import ./language/script { read_script }
import ./sheet/examples { Example }

live saved = storage.slot<Text>("statements", Example.overbridge.text)

pub var text: Text = @saved.value

pub live script = read_script(@text)

// It's here, and not with the other views, because only this file can change the text.
pub view Field() {
  live marks =
    @script.mistakes.map(it => code_view.Mark { line: it.line, start: it.start, end: it.end })

  <code_view.CodeField
    id="statements"
    aria-label="Statements"
    language="toml"
    marks={@marks}
    value={edit @text}
    on.input={@saved.set(value)}
  />
}

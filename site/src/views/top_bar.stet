// The page's name, and what can be done with a sheet as a whole.
import icons { Icon }
import uploads
import widgets/dialog
import widgets/menus
import ../language/script { read_script }
import ../language/keywords { Keyword, Topic }
import ../sheet/examples { Example }
import ../sheet/wording { title_of }
import ../source

pub view TopBar() {
  var shows_help = false

  <header class="top-bar">
    <h1>
      <img src="/icon.svg" alt="" width="28" height="28"/><span>"Bridge Beam Check Sheet"</span>
    </h1>
    if not source.other_sheets.is_empty() { <OtherSheets/> }
    <menus.Menu class="ghost" aria-label="Examples">
      view label() { <Icon name={icons.library}/><span>"Examples"</span> }
      for example in Example.all {
        <menus.MenuItem on.click={source.open_example(example)}>{example.label}</menus.MenuItem>
      }
    </menus.Menu>
    <uploads.FileButton
      class="ghost"
      aria-label="Open"
      multiple={false}
      on.files={for file in value { source.open_file(file) }}
    >
      <Icon name={icons.folder_open}/><span>"Open"</span>
    </uploads.FileButton>
    <button class="ghost" aria-label="Download" on.click={source.download()}>
      <Icon name={icons.download}/><span>"Download"</span>
    </button>
    <button class="ghost" aria-label="Print" on.click={Window.print()}>
      <Icon name={icons.printer}/><span>"Print"</span>
    </button>
    <button aria-label="How to write it" on.click={@shows_help = true}>
      <Icon name={icons.book_open}/><span>"How to write it"</span>
    </button>
  </header>
  if @shows_help { <Help on.close={@shows_help = false}/> }
}

view OtherSheets() {
  <menus.Menu class="ghost" aria-label="Other sheets" popup_class="other-sheets">
    view label() { <Icon name={icons.files}/><span>"Other sheets"</span> }
    for i, sheet in source.other_sheets key i {
      <menus.MenuItem on.click={source.open_other(sheet)}>
        "{title_of(read_script(sheet))}, {sheet.lines().size.with_noun("line", "lines")}"
      </menus.MenuItem>
    }
  </menus.Menu>
}

view Help(on.close) {
  <dialog.Sheet side={:right} class="help" aria-label="How to write it" on.close={on.close()}>
    <header>
      <h2>"How to write it"</h2>
      <button class="ghost icon" aria-label="Close" on.click={on.close()}>
        <Icon name={icons.x}/>
      </button>
    </header>
    <p>
      "Write one statement on each line. You can leave out the units, and a # starts a comment. On a title, case or vehicle line, put a space after the #. One that’s straight before a letter or digit, as in “case ULS #1”, is a mistake there."
    </p>
    for topic in Topic.all {
      <h3>{topic.heading}</h3>
      <dl>
        for keyword in Keyword.all {
          if keyword.topic != topic { continue }
          <dt><code>{keyword.example}</code></dt>
          <dd>{keyword.meaning}</dd>
        }
      </dl>
      if topic is :checks {
        <p>
          "A total adds up the reactions in a length, with those at its ends, as in “check total reaction from B to C = 260”. With no length, it’s the whole beam’s. Its row gives each support’s share of it, and it’s judged as a reaction is."
        </p>
        <p>
          "A figure’s sign is ignored, except for a reaction, since designers’ conventions differ. To check the direction, write “sagging” or “hogging” in place of “moment”, and “sag” or “lift” in place of “deflection”."
        </p>
        <p>
          "A quoted zero agrees only where the sheet’s value is shown as zero, or the beam never goes that way."
        </p>
      }
    }
  </dialog.Sheet>
}

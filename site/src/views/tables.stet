// What the sheet's tables share.
import extra/data_table { Column, Query }
import ../engine/report { Extreme }
import ../language/distances { distance }
import ../sheet/wording { with_unit }

// A calculation sheet shows all of its rows, and this is the largest page that a table takes.
pub const one_page = Query { page_size: 0xffff_ffff }

// The cells are text in mixed units, so there's no sorting by them.
pub fn words(field: Str, label: Str) -> Column {
  data_table.column(field, label, sortable: false, cell_class: "wrap")
}

pub fn numbers(field: Str, label: Str) -> Column {
  data_table.column(field, label, sortable: false, numeric: true)
}

// An extreme's value, as a button that shows what caused it.
pub view ExtremeButton(extreme: Extreme, ...button) {
  over = extreme.query.over
  place = if extreme.query.adds_up {
    "from {distance(over.from)} to {distance(over.to)}"
  } else {
    "at {distance(extreme.reading.x)}"
  }

  <button class="link" data-tip="Show this, {place}" ...>
    {with_unit(extreme.query.effect, extreme.reading.value)}
  </button>
}

// Words that may have a long list in them. In a total's shares, and on a sheet with a lane load,
// lines break at their commas, so that a share or a length is never split.
pub view Phrases(text: Str) {
  phrases = text.split_text(", ").list()

  for i, phrase in phrases key i {
    if i > 0 { " " }
    <span class="phrase">"{phrase}{if i < phrases.size - 1 { "," } else { "" }}"</span>
  }
}

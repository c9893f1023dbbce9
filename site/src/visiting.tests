// Helpers for the page's tests.
import test_tabs { BrowserTab, open_tab, wait }

// Types the statements, and waits for the sheet to catch up.
pub fn retype(tab: BrowserTab, statements: Str) {
  tab.type("Statements", statements)
  wait(1s)
}

pub fn open_with(statements: Str) -> BrowserTab {
  tab = open_tab("/")
  retype(tab, statements)
  tab
}

pub const simple_span = "spans 10\nsupports pin roller\nstiffness 1e5\n"

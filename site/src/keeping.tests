// Several tabs share the browser's storage, and none may lose what was typed in another.
import random
import test_tabs { BrowserTab, open_tab, wait }
import ./app
import ./visiting { open_with, retype }

with test_tabs

fn is_in_storage(tab: BrowserTab, words: Str) -> Bool {
  tab.stored_keys(:local).any(key => (tab.stored(:local, key) else "").contains(words))
}

test "a tab that was left open doesn't wipe out what a closed one saved" {
  idle = open_with("")
  busy = open_tab("/")
  retype(busy, "title Tern Creek")
  busy.close()
  idle.click("Examples")
  idle.click("One hinge too many")
  wait(1s)
  expect is_in_storage(idle, "Tern Creek")
}

test "a reload doesn't lose a sheet because another tab was typed in since" {
  first = open_with("title Tern Creek")
  retype(open_tab("/"), "title Mill Lane")
  first.reload()
  wait(1s)
  expect is_in_storage(first, "Tern Creek") and is_in_storage(first, "Mill Lane")
}

// Only typing over a sheet gives it up, and not even that if another tab is still showing it.
test "however tabs are opened, typed in, reloaded and closed, each sheet is kept" {
  set_time_limit(120s)
  var rng = random.new(each(0..4))
  var tabs: List<BrowserTab> = [open_with("")], owed = Set<Text>()
  for count in 0..14 {
    at = rng.below(tabs.size)
    match rng.below(6) {
      0 | 1 if tabs.size < 3 => tabs.push(open_tab("/"))
      2 => tabs[at].reload()
      3 if tabs.size > 1 => tabs.remove(at).close()
      else => {
        before = tabs[at].value("Statements")
        sheet = "title No. {count}."
        retype(tabs[at], sheet)
        if not tabs.any(tab => tab.value("Statements") == before) { _ = owed.swap_remove(before) }
        owed.add(sheet)
      }
    }

    wait(1s)
    for sheet in owed { expect is_in_storage(tabs[0], sheet) }
  }
}

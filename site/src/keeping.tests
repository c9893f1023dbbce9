// Several tabs share the browser's storage, and none may lose what was typed in another.
import test_tabs { BrowserTab, open_tab, wait }
import ./app
import ./visiting { open_with, retype }

with test_tabs

fn is_in_storage(tab: BrowserTab, words: Str) -> Bool {
  tab.stored_keys(:local).any(key => (tab.stored(:local, key) else "").contains(words))
}

test "a tab that was left open doesn't wipe out what a closed one saved" {
  idle = open_with("")
  busy = open_tab("/")
  retype(busy, "title Tern Creek")
  busy.close()
  idle.click("Examples")
  idle.click("One hinge too many")
  wait(1s)
  expect is_in_storage(idle, "Tern Creek")
}

test "a reload doesn't lose a sheet because another tab was typed in since" {
  first = open_with("title Tern Creek")
  retype(open_tab("/"), "title Mill Lane")
  first.reload()
  wait(1s)
  expect is_in_storage(first, "Tern Creek") and is_in_storage(first, "Mill Lane")
}

// The browser keeps the statements. Several tabs share its storage, and none may lose what was
// typed in another.
import random
import test_tabs { BrowserTab, css, open_tab, role, wait }
import ./app
import ./sheets { simple_span }
import ./visiting { open_with, retype }

with test_tabs

test "the statements are still there after a reload" {
  tab = open_with("")
  retype(tab, "title Kept\n{simple_span}")
  tab.reload()
  wait(1s)
  expect tab.value("Statements") == "title Kept\n{simple_span}" and tab.texts(css("h2")) == ["Kept"]
}

test "two tabs each keep their own bridge, and the last edit is the one that's saved" {
  first = open_with("title One\n{simple_span}")
  second = open_tab("/")
  retype(second, "title Two\n{simple_span}")
  expect first.texts(css("h2")) == ["One"] and second.texts(css("h2")) == ["Two"]
  first.reload()
  wait(1s)
  expect first.texts(css("h2")) == ["Two"]
}

fn is_in_storage(tab: BrowserTab, words: Str) -> Bool {
  tab.stored_keys(:local).any(key => (tab.stored(:local, key) else "").contains(words))
}

test "a tab that was left open doesn't wipe out what a closed one saved" {
  idle = open_with("")
  busy = open_tab("/")
  retype(busy, "title Tern Creek")
  busy.close()
  idle.click("Examples")
  idle.click("One hinge too many")
  wait(1s)
  expect is_in_storage(idle, "Tern Creek")
}

test "a reload doesn't lose a sheet because another tab was typed in since" {
  first = open_with("title Tern Creek")
  retype(open_tab("/"), "title Mill Lane")
  first.reload()
  wait(1s)
  expect is_in_storage(first, "Tern Creek") and is_in_storage(first, "Mill Lane")
}

fn others(tab: BrowserTab) -> List<Text> {
  if not tab.is_visible("Other sheets") { return [] }
  tab.click("Other sheets")
  labels = tab.texts(role(:menuitem))
  tab.press("escape")
  labels
}

test "two tabs that are typed in by turns each set aside only their latest sheet" {
  first = open_with("title One")
  second = open_tab("/")
  for turn in 1..=2 {
    retype(second, "title Two, turn {turn}")
    retype(first, "title One, turn {turn}\n# A note")
  }

  expect others(first) == ["Two, turn 2, 1 line"] and others(second).is_empty()
}

test "another sheet changes places with the open one, and goes once it's cleared" {
  tab = open_with("title One")
  expect others(tab).is_empty()
  second = open_tab("/")
  retype(second, "title Two")
  second.close()
  tab.reload()
  for width in [360, 860] {
    tab.resize(width, 800)
    expect not tab.overflows_horizontally(css("html"))
  }

  tab.click("Other sheets")
  tab.click("One, 1 line")
  expect tab.value("Statements") == "title One" and others(tab) == ["Two, 1 line"]
  tab.click("Other sheets")
  tab.click("Two, 1 line")
  retype(tab, "")
  expect others(tab) == ["One, 1 line"]
}

// Only typing over a sheet gives it up, and not even that if another tab is still showing it.
test "however tabs are opened, typed in, reloaded and closed, each sheet is kept" {
  set_time_limit(120s)
  var rng = random.new(each(0..4))
  var tabs: List<BrowserTab> = [open_with("")], owed = Set<Text>()
  for count in 0..14 {
    at = rng.below(tabs.size)
    match rng.below(6) {
      0 | 1 if tabs.size < 3 => tabs.push(open_tab("/"))
      2 => tabs[at].reload()
      3 if tabs.size > 1 => tabs.remove(at).close()
      else => {
        before = tabs[at].value("Statements")
        sheet = "title No. {count}."
        retype(tabs[at], sheet)
        if not tabs.any(tab => tab.value("Statements") == before) { _ = owed.swap_remove(before) }
        owed.add(sheet)
      }
    }

    wait(1s)
    for sheet in owed { expect is_in_storage(tabs[0], sheet) }
  }
}

// The examples, and opening and downloading a sheet.
import test_tabs { BrowserTab, css, open_tab, role, wait }
import ./app
import ./language/keywords { Keyword }
import ./sheet/examples { Example }
import ./sheets { carted_span }
import ./visiting { open_with, retype }

with test_tabs

fn choose(tab: BrowserTab, example: Example) {
  tab.click("Examples")
  tab.click(example.label)
  wait(1s)
}

test "every example opens without a question or a mistake, and only the last can't stand" {
  set_time_limit(120s)
  tab = open_tab("/")
  for example in Example.all {
    choose(tab, example)
    expect tab.value("Statements") == example.text and tab.count(css(".first-mistake")) == 0
    expect tab.count(css(".diagram")) == if example is :mechanism { 0 } else { 3 }
    if example is :textbook {
      expect tab.texts(css(".margin button")) == List.filled(5, "0.00%")
    }
  }

  expect tab.count(css(".movement")) == 4
  retype(tab, Example.mechanism.text.replace("at 8 21", "at 21"))
  expect tab.count(css(".diagram")) == 3
}

test "typed statements are replaced only if the checker agrees" {
  tab = open_with(carted_span)
  choose(tab, :textbook)
  tab.click("Cancel")
  expect tab.value("Statements") == carted_span
  choose(tab, :textbook)
  tab.click("Replace")
  tab.reload()
  expect tab.value("Statements") == Example.textbook.text
}

test "a download has the statements, and they can then be replaced" {
  tab = open_with("title Tern Creek\n{carted_span}")
  tab.click("Download")
  expect tab.downloads().map(file => (file.name, file.text()))
    == [("Tern Creek.txt", "title Tern Creek\n{carted_span}")]
  choose(tab, :textbook)
  expect tab.value("Statements") == Example.textbook.text
}

test "a file of statements opens, and any other file changes nothing" {
  tab = open_tab("/")
  tab.add_file("span.txt", "text/plain", carted_span.replace("\n", "\r\n").bytes)
  tab.add_file("photo.jpg", "image/jpeg", [0xff, 0xd8, 0xff])
  tab.type("Open", "span.txt")
  wait(1s)
  expect tab.texts(css(".moment .peak")) == ["405.0"]
  tab.type("Open", "photo.jpg")
  wait(1s)
  expect tab.is_visible("That isn’t a text file of statements.")
    and tab.value("Statements") == carted_span
}

test "the help's examples make a sheet that can be read" {
  set_time_limit(120s)
  tab = open_tab("/")
  tab.click("How to write it")
  lines = tab.texts(css(".help dt"))
  expect lines.size == Keyword.all.size
  tab.press("escape")
  (combinations, rest) =
    (lines.filter(it => it.starts_with("case")), lines.filter(it => not it.starts_with("case")))
  retype(tab, (["case Dead", "stiffness 1e6"] + rest + combinations).join("\n"))
  expect tab.count(css(".first-mistake")) == 0 and tab.count(css(".margin button")) == 1
}

test "another sheet opens on all cases, even if it has a case of the same name" {
  tab = open_with(Example.settlement.text)
  tab.click(role(:tab, "Dead"))
  choose(tab, :overbridge)
  expect tab.texts(css("[role=tab][aria-selected=true]")) == ["All cases"]
}

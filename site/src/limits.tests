// The most that a sheet can have, and one more.
import test_tabs { css, open_tab, wait }
import ./app
import ./sheets { simple_span }
import ./visiting { open_with, retype, rows_of }

with test_tabs

fn train(axles: Int) -> Text {
  "{simple_span}vehicle Train\naxles {axles} x 10\nspacing {axles - 1} x 2\ncheck reaction at A = 30"
}

test "a vehicle can have 40 axles" {
  set_time_limit(120s)
  tab = open_with(train(40))
  expect tab.texts(css("#checks td button, #checks .verdict")) == ["30.0 kN", "Agrees"]
  retype(tab, train(41))
  expect tab.texts(css(".mistakes li")) == ["Line 5 A vehicle can have up to 40 axles."]
}

fn sheet_of_cases(count: Int) -> Text {
  cases = List.filled_by(count, i => "case C{i + 1}\nudl {i + 1}\n")
  "{simple_span}{cases.join("")}check sagging = 500"
}

test "a sheet can have 40 cases" {
  set_time_limit(120s)
  tab = open_with(sheet_of_cases(40))
  expect rows_of(tab, "#checks") == ["sagging|500 kN·m|500.0 kN·m|0.00%|Agrees|C40, no vehicle"]
  retype(tab, sheet_of_cases(41))
  expect tab.texts(css(".mistakes li")) == ["Line 84 A sheet can have up to 40 cases."]
}

test "a file can have 200,000 bytes" {
  set_time_limit(120s)
  largest = "{simple_span}udl 10\n# ".pad_end(200_000, 'x')
  tab = open_tab("/")
  tab.add_file("largest.txt", "text/plain", largest.bytes)
  tab.add_file("larger.txt", "text/plain", "{largest}x".bytes)
  tab.type("Open", "largest.txt")
  wait(1s)
  expect tab.value("Statements") == largest and tab.texts(css(".moment .peak")) == ["125.0"]
  tab.type("Open", "larger.txt")
  wait(1s)
  expect tab.is_visible("That isn’t a text file of statements.")
  expect tab.value("Statements") == largest
}

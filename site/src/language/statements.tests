// The keyword of each statement that's read, and the number of mistakes.
fn reading_of(text: Str) -> (List<Keyword>, Int) {
  var mistakes = List<Mistake>()
  keywords = statements_in(text, edit mistakes).map(statement => statement.keyword)
  (keywords, mistakes.size)
}

test "each keyword does in the singular and the plural, but for lanes" {
  keyword = each(Keyword.all)
  singular = keyword.name.trim_suffix("s")
  expect reading_of("{singular} 2") == ([keyword], 0)
  for plural in ["{singular}s", "{singular}s".upper_ascii()] {
    expect reading_of("{plural} 2") == if keyword is :lane { ([], 1) } else { ([keyword], 0) }
  }
}

test "only a line that gives a name minds how its comment starts" {
  keyword = each(Keyword.all)
  expect reading_of("{keyword.example} #2")
    == ([keyword], if keyword is :title | :case | :vehicle { 1 } else { 0 })
}

fn found_in(text: Str) -> List<(Int, Found)> {
  var reader = RowReader(text), all = List<(Int, Found)>()
  while reader.next() is some(found) { all.push((reader.number, found)) }
  all
}

test "rows, blank lines and damaged rows each have a number" {
  expect found_in("a,b\n\n\"c\nd\",e\nf\",g\n\"h") == [
    (1, :row), (2, :blank_line), (3, :row), (4, :damaged(:stray_quote)),
    (5, :damaged(:unclosed_quote)),
  ]
}

test "a quote with text after it closes a cell, unless its own line is sound by itself" {
  saw = `1/2/2026,"Saw,1,1` + "\n"
  expect found_in(saw + `1/3/2026,"Tea, green",1,1`) == [(1, :damaged(:stray_quote)), (2, :row)]
  expect found_in(saw + `blade" 3,1,1`) == [(1, :damaged(:stray_quote))]
}

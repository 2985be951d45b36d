test "names that differ only in capitals are one, spelled as first met" {
  expect Names(["west", "ÉCOSSE", "West", "écosse", "Ecosse", "WEST"])
    == Names { list: ["Ecosse", "ÉCOSSE", "west"], places: [2, 1, 2, 1, 0, 2] }
}

expect Names(["Zinc", "store 10", "apple", "Store 9", "(none)", "Éclair"]).list
  == ["(none)", "apple", "Éclair", "Store 9", "store 10", "Zinc"]

test "each cell is given its own name, which is listed once" (cells: List<Text>) {
  Names { list, places } = Names(cells)
  expect list.size == Set.of(cells.map(it => unicode.name_key(it))).size
  for at, cell in cells {
    expect list[places[at]]
      == cells.first_where(it => unicode.name_key(it) == unicode.name_key(cell))
  }
}

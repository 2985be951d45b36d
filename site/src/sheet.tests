import ./helpers { bad_shop, file_of, shop }
import ./periods { date_of }

fn rows_in(text: Str) -> List<Text> {
  read_rows(text).map(it => {
    names = [it.region, it.channel, it.category, it.product].join("|")
    "{date_of(it.day)}|{names}|{it.units}|{it.revenue}"
  })
}

// Gives what the page would say of a file, which is nothing if its rows are all read.
fn refusal_of(text: Str) -> List<Text> {
  _ = read_rows(text) catch e { return [e.reason()] + e.details() }
  []
}

test "the shop's file reads alike with any line ending, and with or without a byte order mark" {
  text =
    each("", "\u{feff}") + (shop + each("", "\n", "\n\n")).replace("\n", each("\n", "\r\n", "\r"))
  expect rows_in(text) == [
    "2023-01-01|East|Web|Tools|Hammer|10|10000",
    `2023-02-15|North_West & Isles|Store|Tools|Saw, 20"|5|15000`,
    "2023-03-10|East|Store|Paint|Primer|4|4800",
    "2023-03-20|East|Web|Tools|Hammer|100|100000",
    "2024-01-05|east|Web|Tools|hammer|3|3500",
    `2024-02-29|North_West & Isles|Store|Garden|Saw, 20"|8|23200`,
    "2024-03-10|(none)|Web|Garden|Hose|2|5050",
  ]
}

test "a price is for one unit, and is ignored beside revenue" {
  tea: List<Text> = ["2026-05-05|(none)|(none)|(none)|Tea|1000|250000"]
  expect rows_in(file_of([`2.50,"1,000",Tea,2026-05-05`], columns: "PRICE,units,product,date"))
    == tea
  both = "price,units,product,date,Revenue,price"
  expect rows_in(file_of(["free,1000.00,Tea,5/5/2026,2500,-1"], columns: both)) == tea
}

test "other columns, empty rows and spaces are ignored, and a blank name is (none)" {
  rows = [" ,\t,,,,,,,,,,,,", " 1/2/2026\u{a0}, \" Tea, green \" , 1 , $2 ,,,,, ", ""]
  text = each("", "\u{feff}", "\n,,\n")
    + file_of(rows, columns: `"Date" , product,units,revenue,note,note,,,region`)
  expect rows_in(text) == ["2026-01-02|(none)|(none)|(none)|Tea, green|1|200"]
}

test "each bad row is given with its number, and what's wrong where" {
  expect refusal_of(bad_shop) == [
    "It has 4 bad rows.",
    "Row 3: date “15/2/2023” isn't a date like 2026-03-09, or 3/9/2026 with the month first.",
    "Row 5: too many cells (9, where the first row has 8).",
    "Row 7: units “-3” is negative, and returns are refused.",
    "Row 9: product is blank.",
  ]
}

test "each kind of fault has its own words, and a row can have several" {
  for (row, faults) in [
    (",Tea,,", "date is blank; units is blank; revenue is blank"),
    (",Tea", "too few cells (2, where the first row has 4)"),
    (
      "1/2/2026,Tea,0,1.005",
      "units “0” is less than 1; revenue “1.005” has more than two decimals",
    ),
    ("1/2/2026,Tea,2.5,free", "units “2.5” isn't a whole number; revenue “free” isn't a number"),
    ("1/2/2026,Tea,1,-$5", "revenue “-$5” is negative, and returns are refused"),
    ("1/2/2026,Tea,2,200000.01", "revenue “200000.01” is over the limit of $100,000 a unit"),
    ("1/2/2026,Tea,100000001,1", "units “100000001” is over the limit of 100 million units in all"),
    ("1/2/2026,Tea,1,1,", "too many cells (5, where the first row has 4)"),
    (`1/2/2026,Saw 20",1,1`, "a cell has a stray quote"),
    (`1/2/2026,"Saw,1,1`, "a cell's quote is never closed"),
  ] {
    expect refusal_of(file_of([row, "1/3/2026,Tea,2,200000"]))
      == ["It has 1 bad row.", "Row 2: {faults}."]
  }

  rows = ["1/2/2026,Tea,2,100000", "1/2/2026,Tea,2,100000.01"]
  expect refusal_of(file_of(rows, columns: "date,product,units,price"))[1]
    == "Row 3: price “100000.01” is over the limit of $100,000 a unit."
}

test "a blank date, product or amount is named in turn, and a long cell is cut short" {
  expect refusal_of(file_of([",,1,", "1/2/2026,,{"x".repeat(40)},999999999"]))[1..] == [
    "Row 2: date is blank; product is blank; revenue is blank.",
    "Row 3: product is blank; units “{"x".repeat(29)}…” isn't a number.",
  ]
}

test "an unquoted thousands comma doesn't pass among rows that leave off their last cell" {
  rows = ["2026-05-01,Tea,10,900", "2026-05-02,Tea,10,1,200.00"]
  expect refusal_of(file_of(rows, columns: "date,product,units,revenue,note"))
    == ["It has 1 bad row.", "Row 2: too few cells (4, where the first row has 5)."]
}

type Width = Int where 1 <= it <= 9

test "the bad rows are just those that aren't empty, and aren't as long as the first" (
  drawn: List<(Width, Bool)>,
) {
  names = ["date", "product", "units", "revenue", "region", "note", "", "channel"]
  (columns, sound) = (each(4..=8), ["1/2/2026", "Tea", "1", "2", "West", "", "", "Web", ""])
  var rows = List<Text>(), bad = List<Text>()
  for at, (width, is_empty) in drawn {
    rows.push(if is_empty { ",".repeat(width - 1) } else { sound[..width].join(",") })
    if is_empty or width == columns { continue }
    amount = if width < columns { "few" } else { "many" }
    bad.push("Row {at + 2}: too {amount} cells ({width}, where the first row has {columns}).")
  }

  rows.push("")
  expect_bad_rows(file_of(rows, columns: names[..columns].join(",")), bad)
}

fn expect_bad_rows(text: Str, bad: [Text]) {
  said = refusal_of(text)
  expect said.is_empty() == bad.is_empty()
  if bad.is_empty() { return }
  expect said[0].starts_with("It has {bad.size.with_noun("bad row")}.")
  expect said[1..] == bad[..min(bad.size, 10)]
}

test "wherever a file is cut off before a row's last cell, it's refused or its rows are intact" {
  text = shop.lines().map(it => "{it},").join("\n")
  whole = rows_in(text)
  for size in 0..=text.size {
    kept = rows_in(text.first_bytes(size)) catch _ { continue }
    expect kept == whole[..kept.size]
  }
}

test "rows are numbered as in a spreadsheet, past blank lines, stray quotes and breaks in cells" {
  text = file_of([
    "",
    "1/2/2026,\"Tea\n\nbags\",1,1",
    `1/2/2026,5" pot,1,1`,
    "",
    "1/2/2026,,1,1",
    `1/2/2026,6" pot,1,1`,
  ])
  expect refusal_of(text.replace("\n", each("\n", "\r\n")))[1..] == [
    "Row 4: a cell has a stray quote.",
    "Row 6: product is blank.",
    "Row 7: a cell has a stray quote.",
  ]
}

test "a row with a stray quote is one bad row, even if one of its cells has a line break" {
  (product, is_note_first) = (each(`Nail 3"`, `"Nail" 3`, "Nail"), each(false, true))
  rows = [
    ("date,product,units,revenue", "note"),
    ("2026-05-01,{product},1,5", "\"Call first\nBack door\""),
    ("2026-05-02,Tea,10,100", ""),
    ("2026-05-02,Mug,x,12", ""),
  ].map(((cells, note)) => if is_note_first { "{note},{cells}" } else { "{cells},{note}" })
  mug = "Row 4: units “x” isn't a number."
  expect refusal_of(file_of(rows[1..], columns: rows[0]))
    == if product == "Nail" {
      ["It has 1 bad row.", mug]
    } else {
      ["It has 2 bad rows.", "Row 2: a cell has a stray quote.", mug]
    }
}

// Each is one cell to a spreadsheet, though some have a line that would pass for a row.
table Note      | is_stray: Bool | text: Str {
  blank         | false          | ""
  quoted        | false          | `"Saw, 20"""`
  two_lines     | false          | "\"Call first\nBack door\""
  padded        | false          | " \"Call \"\"Al\"\",\n\nfirst\" "
  ends_in_break | false          | "\"Call first\n\""
  like_a_row    | false          | "\"\n,1/2/2026,Tea,x,1,\n,\""
  inches        | true           | `Nail 3"`
  both_sides    | true           | `3" x 4"`
  text_after    | true           | `"Nail" 3`
  late          | true           | "\"Call first\nBack door\" please"
  padded_late   | true           | " \"Call\nfirst\" \"Al\""
  undoubled     | true           | "\"Call first\n\"Back door\" please\""
}

type Drawn = empty | order(before: Note, has_units: Bool, after: Note)

test "each bad row is counted once under its own number, whatever quotes and breaks it has" (
  drawn: List<Drawn>,
) {
  var rows = List<Text>(), bad = List<Text>()
  for at, row in drawn {
    :order(before, has_units, after) = row else {
      rows.push("")
      continue
    }

    rows.push("{before.text},1/2/2026,Tea,{if has_units { "1" } else { "" }},1,{after.text}")
    if before.is_stray or after.is_stray {
      bad.push("Row {at + 2}: a cell has a stray quote.")
    } else if not has_units {
      bad.push("Row {at + 2}: units is blank.")
    }
  }

  rows.push("")
  text = file_of(rows, columns: "note,date,product,units,revenue,note")
  expect_bad_rows(text.replace("\n", each("\n", "\r\n", "\r")), bad)
}

test "a quote that's never closed costs only its own row, even if later rows have quotes" {
  (unclosed, stray) = ("a cell's quote is never closed", "a cell has a stray quote")
  rows = file_of([`1/2/2026,"Saw,1,1`, "1/2/2026,,1,1", "1/2/2026,Tea,1,1", ",Mug,1,1"])
  (blank, last) = ("Row 3: product is blank.", "Row 5: date is blank.")
  expect_bad_rows(rows, ["Row 2: {unclosed}.", blank, last])
  for quoted in [`"Tea, green"`, `"""Best"" tea"`, "\"Tea\nbags\""] {
    expect_bad_rows(rows.replace("Tea", quoted), ["Row 2: {stray}.", blank, last])
  }

  expect_bad_rows(rows.replace("Tea", `"Tea`), [
    "Row 2: {stray}.",
    blank,
    "Row 4: {unclosed}.",
    last,
  ])
}

test "nor does other damage in a row with a line break make it count twice" {
  (row, fault) = each(
    ("1/2/2026,\"Saw\nblade\",1,\"1", "a cell's quote is never closed"),
    ("1/2/2026,\"Saw\nblade\" 3,1,\"1", "a cell has a stray quote"),
    ("1/2/2026,Saw\r3,1,\"1\n\"", "a cell has a line break, but isn't in quotes"),
  )
  expect_bad_rows(file_of([row, ",Mug,1,1"]), ["Row 2: {fault}.", "Row 3: date is blank."])
}

test "all the bad rows are counted, and the first ten are shown" {
  said = refusal_of(file_of(List.filled(1200, "1/2/2026,,1,1")))
  expect said[0] == "It has 1,200 bad rows. These are the first 10."
  expect said[1..] == List.filled_by(10, at => "Row {at + 2}: product is blank.")
}

test "a first row that won't do is refused, with the column's name" {
  for (text, reason) in [
    ("", "It's empty."),
    ("\u{feff}\n,,\n", "It's empty."),
    (shop.replace("Units", "Count"), "Its first row has no units column."),
    ("product,units", "Its first row has no date column and no revenue or price column."),
    (shop.replace("Order", " REGION"), "Its first row has more than one region column."),
    ("date,product,units,price,Price", "Its first row has more than one price column."),
    (shop.replace("Order", `Order"`), "It has 1 bad row."),
  ] {
    expect refusal_of(text)[0] == reason
  }
}

const pieces = [",", "\n", "\r", "\"", " ", "1/2/2026", "é", "99999999999", "1", ".", "$", "-"]

test "whatever is spliced into a file, it's read or refused with a reason" (
  drawn: List<u8>,
  at: u8,
) {
  (start, spliced) = (shop.first_bytes(at), drawn.map(it => pieces[it % pieces.size]).join(""))
  expect refusal_of(shop.replace(start, start + spliced)).all(it => it.ends_with("."))
}

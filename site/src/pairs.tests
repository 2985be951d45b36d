import ./helpers { book_of }

expect Preset.all.all(preset => preset.base.days() == preset.comparison.days())

fn opening_for(first: Str, last: Str) -> Text {
  question = opening(during(first, last))
  "{question.base.label()} | {question.comparison.label()}"
}

test "the last three calendar months open against the same dates a year earlier" {
  expect opening_for("2025-01-01", "2026-12-31") == "Oct 1 – Dec 31, 2025 | Oct 1 – Dec 31, 2026"
  expect opening_for("2023-01-01", "2024-03-10") == "Jan 1 – Mar 10, 2023 | Jan 1 – Mar 10, 2024"
  expect opening_for("2022-01-01", "2024-02-29")
    == "Dec 1, 2022 – Feb 28, 2023 | Dec 1, 2023 – Feb 29, 2024"
  expect opening_for("2022-01-01", "2025-02-28")
    == "Dec 1, 2023 – Feb 28, 2024 | Dec 1, 2024 – Feb 28, 2025"
}

test "where that doesn't fit, even by a day, the halves open, without an odd middle day" {
  expect opening_for("2023-01-02", "2024-03-10")
    == "Jan 2 – Aug 6, 2023 | Aug 7, 2023 – Mar 10, 2024"
  expect opening_for("2026-05-01", "2026-05-05") == "May 1 – May 2, 2026 | May 4 – May 5, 2026"
  expect opening_for("0000-01-01", "0000-01-02") == "Jan 1, 0 | Jan 2, 0"
}

test "the opening periods never overlap" (timeline: Period) {
  if timeline.days() > 1 {
    expect opening(timeline).base.last < opening(timeline).comparison.first
  }
}

test "a file is offered one, three and twelve months, each only where it fits" {
  all: List<Text> = [
    "Mar 1 – Mar 10, 2023 | Mar 1 – Mar 10, 2024",
    "Jan 1 – Mar 10, 2023 | Jan 1 – Mar 10, 2024",
    "Apr 1, 2022 – Mar 10, 2023 | Apr 1, 2023 – Mar 10, 2024",
  ]
  for (first, count) in [
    ("2023-03-02", 0), ("2023-03-01", 1), ("2023-01-02", 1), ("2023-01-01", 2), ("2022-04-02", 2),
    ("2022-04-01", 3),
  ] {
    book = Book { ..book_of([]), file: "a.csv", timeline: during(first, "2024-03-10") }
    expect offered(book).map(it => "{it.base.label()} | {it.comparison.label()}") == all[..count]
  }
}

import test_tabs { open_tab }

with test_tabs

const unequal = "/?base=2025-04-01_2025-06-30&comparison=2026-05-01_2026-06-30"

test "the summary that's copied has the result, its periods and the leading products" {
  tab = open_tab("/")
  tab.click("Copy summary")
  copied = tab.copied() else ""
  lines = copied.lines()
  expect lines[0].starts_with("Revenue fell $29,945.49: $485,956.77 → $456,011.28. We lost")
  expect lines[2] == "Base period: Oct 1 – Dec 31, 2025"
  expect lines[3] == "Comparison period: Oct 1 – Dec 31, 2026"
  expect lines[10]
    == "Dropped: −$22,313.34, led by Panama Geisha (−$11,835.36), "
      + "Moka Pot (−$6,588.82), Vanilla Rooibos (−$3,889.16)"
  expect tab.is_visible("The summary is copied.")
}

test "the spreadsheet's rows add up to the waterfall's steps" {
  tab = open_tab("/")
  tab.click("Download CSV")
  sheet = tab.downloads()[0].text()
  rows = sheet.lines().map(line => line.replace("\"", "").split(',').list().map(it => "{it}"))
  totals = Step.all.map(
    step => rows
      .filter(row => row[0] == step.label)
      .sum(row => Dollars.read(row[3])?.units else panic("{row[3]} isn't an amount"))
  )
  expect totals == [485956_77, 17746_55, -19603_70, -28737_53, 22962_53, -22313_34, 456011_28]
}

test "the flag on unequal periods goes with whatever is taken away" {
  tab = open_tab(unequal)
  tab.click("Copy summary")
  tab.click("Download CSV")
  expect (tab.copied() else "").contains("Unequal periods: 91 days against 61.")
  expect tab.downloads()[0].text().contains("Unequal periods: 91 days against 61.")
}

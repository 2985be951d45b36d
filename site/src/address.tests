import test_tabs { BrowserTab, css, open_tab }
import ./catalog { Catalog }
import ./kestrel
import ./names { Names }
import ./helpers {
  book_of, filter_of, brush_over, click_segment, copy_summary, download_sheet, shown_dates,
}

test "periods and filters read back as they were written" (
  period: Period,
  regions: List<kestrel.Region>,
  channels: List<kestrel.Channel>,
  categories: List<kestrel.Category>,
) {
  book = book_of([])
  filter = filter_of(regions: regions, channels: channels, categories: categories)
  expect read_period(period_text(period), period) == period
  found = read_filter(filter_text(filter, book), book)
  expect all_segments(book).all(it => is_chosen(found, it) == is_chosen(filter, it))
}

test "each of a file's names reads back as itself alone, whatever is in it" (extra: Text) {
  list = Names([
    "a",
    "b",
    "a_b",
    "a~1b",
    "a~b",
    "_",
    "(none)",
    "regions.a",
    "50% + #1 & é",
    "<{extra}>",
  ]).list
  catalog = Catalog { regions: list, channels: list, categories: list, products: [] }
  book = Book { ..book_of([]), origin: :file("a.csv"), catalog }
  for segment in all_segments(book) {
    filter = toggled(Filter {}, segment)
    for text in [filter_text(filter, book), filter_text(filter, book).upper_ascii()] {
      expect read_filter(text, book) == filter and not Part.only.is_damaged(text, book)
    }
  }
}

// Links that were already sent have these forms.
test "the sample's address and a file's are written just so, and read back" with test_tabs {
  set_time_limit(120s)
  tab = open_tab(
    "/?base=2025-01-01_2025-01-31&comparison=2026-01-01_2026-01-31&only=northeast_south_midwest_west"
      + "_online_shops_grocery_wholesale_origins_blends_tea_cold_gear&rounding=cents&step=mix"
  )
  sent = tab.address()
  expect tab.count(css(".segment[aria-pressed=true]")) == 13
  tab.click(css(".step.price"))
  expect tab.address() == sent.replace("mix", "price")
  helpers.open_file(tab, "my shop.csv", helpers.shop)
  for name in ["North_West & Isles", "Store"] { click_segment(tab, name) }
  expect tab.address()
    == "/?file=my%20shop.csv&base=2023-01-01_2023-03-10&comparison=2024-01-01_2024-03-10"
      + "&only=regions.North~1West%20%26%20Isles_channels.Store&rounding=cents&step=mix"
}

test "each of the sample's names has its own word in a link" {
  book = book_of([])
  words = [
    ("northeast", "Northeast"), ("south", "South"), ("midwest", "Midwest"), ("west", "West"),
    ("online", "Online"), ("shops", "Own shops"), ("grocery", "Grocery"),
    ("wholesale", "Wholesale"), ("origins", "Single origins"), ("blends", "Blends"), ("tea", "Tea"),
    ("cold", "Cold brew"), ("gear", "Brewing gear"),
  ]
  for (word, label) in words {
    expect named_in(word, book).map(it => it.label(book.catalog)) == [label]
  }
}

test "the address shows someone else the same page" with test_tabs {
  set_time_limit(120s)
  tab = open_tab("/")
  tab.press_in("Comparison period", "left")
  click_segment(tab, "Tea")
  tab.click(css(".step.dropped"))
  if each(false, true) { tab.click("Whole dollars") }
  other = open_tab(tab.address(), browser: "colleague")
  expect other.is_visible("Products dropped") and other.screen() == tab.screen()
}

test "Back undoes a click or a whole drag, and a drag that changed nothing isn't a step"
    with test_tabs {
  tab = open_tab("/")
  click_segment(tab, "Tea")
  brush_over(tab, "Base period", "2025-02-10", "2025-06-10")
  brush_over(tab, "Base period", "2025-04-10", "2025-04-12")
  tab.back()
  expect shown_dates(tab)[0] == "Oct 1 – Dec 31, 2025" and tab.has_text(css(".scope"), "Tea")
  tab.back()
  expect tab.has_text(css(".scope"), "All categories")
}

test "the parts of an address that make no sense are passed over" with test_tabs {
  tab = open_tab(
    "/?base=2025-03-01_2025-02-01&comparison=2026-12-01_2027-01-31&only=mars_west_west&step=luck"
  )
  expect shown_dates(tab) == ["Oct 1 – Dec 31, 2025", "Oct 1 – Dec 31, 2026"]
  expect tab.texts(css(".scope")) == ["West · All channels · All categories"]
  expect tab.is_visible("Products behind the mix step")
}

const damaged_link =
  "/?base=2026-02-01_2026-02-30&comparison=2026-03-01_2026-03-31&only=wes_grocery"

// The parts of the link that the notice beside the result names.
fn named_parts(tab: BrowserTab) -> List<Text> {
  notices = tab.texts(css(".result .damaged-link"))
  parts: List<Text> = ["base period", "comparison period", "filter", "step", "rounding"]
  named = parts.filter(part => notices.any(it => it.contains(part)))
  expect notices.size == min(named.size, 1)
  expect notices.all(it => it.starts_with("Part of this link couldn't be read"))
  named
}

test "a damaged link falls back, and says which of its parts couldn't be read" with test_tabs {
  tab = open_tab(damaged_link)
  expect shown_dates(tab) == ["Oct 1 – Dec 31, 2025", "Mar 1 – Mar 31, 2026"]
  expect tab.texts(css(".scope")) == ["All regions · Grocery · All categories"]
  expect named_parts(tab) == ["base period", "filter"]
  click_segment(tab, "West")
  expect named_parts(tab).is_empty()
}

// What each part of a link may be. A part that's empty, or under another name, isn't damaged.
table Piece  | called: Str         | sound: [Str; 3]                                    | damaged: [Str; 4] {
  base       | "base period"       | ["base=2025-03-01_2025-03-31", "base=", "bass=1"]  | ["2025-03-01", "2025-03-02_2025-03-01", "2024-12-31_2025-01-31", "%E0%A4%A"]
  comparison | "comparison period" | ["comparison=2026-03-01_2026-03-01", "comparison", "compare=1"] | ["2026-03-01_2026-03-3", "2026-12-01_2027-01-01", "_", "2026-03-01_2026-03-31."]
  only       | "filter"            | ["only=tea_west_west", "only=", "utm_source=mail"] | ["mars", "west_groc", "West", "west_"]
  step       | "step"              | ["step=price", "step=", "steps=2"]                 | ["luck", "pric", "price.", "%20"]
  rounding   | "rounding"          | ["rounding=dollars", "rounding=", "round=1"]       | ["nonsense", "dollar", "Dollars", "dollars."]
}

test "whichever parts of a link are damaged, and however, just those are named" with test_tabs {
  set_time_limit(120s)
  tab = open_tab("/?only=&utm_source=mail")
  expect named_parts(tab).is_empty()

  // Each bit says whether a part is damaged, and each part goes through its forms in turn.
  var turns = [0; 5]
  for bits in 0..32 {
    var parameters = List<Text>(), expected = List<Text>()
    for at, piece in Piece.all {
      if (bits >> at) & 1 == 0 {
        parameters.push(piece.sound[bits % 3])
      } else {
        parameters.push("{piece.name}={piece.damaged[turns[at] % 4]}")
        expected.push(piece.called)
        turns[at] += 1
      }
    }

    tab.visit("/?{parameters.join("&")}")
    expect named_parts(tab) == expected
  }
}

test "the notice goes at a change of period, filter, step or rounding, and not before"
    with test_tabs {
  set_time_limit(120s)
  tab = open_tab(damaged_link)
  tab.click(css(".step.mix"))
  brush_over(tab, "Base period", "2025-11-10", "2025-11-12")
  tab.click("Weeks")
  expect named_parts(tab) == ["base period", "filter"]
  match each(Part.base, :comparison, :only, :step, :rounding) {
    :base => tab.press_in("Base period", "left")
    :comparison => brush_over(tab, "Comparison period", "2026-06-10", "2026-08-10")
    :only => tab.click("All channels")
    :step => tab.click(css(".step.price"))
    :rounding => tab.click("Whole dollars")
  }

  expect named_parts(tab).is_empty()
}

test "the notice stays out of the summary and the spreadsheet" with test_tabs {
  set_time_limit(120s)
  tab = open_tab(damaged_link)
  other = open_tab("/?comparison=2026-03-01_2026-03-31&only=grocery", browser: "colleague")
  copied = copy_summary(tab)
  expect copied == copy_summary(other) and not copied.any(it => it.contains("link"))
  expect download_sheet(tab) == download_sheet(other)
  expect named_parts(tab) == ["base period", "filter"]
}

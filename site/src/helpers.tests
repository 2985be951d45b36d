// What the tests share. The amounts that the page tests expect were checked against a separate
// working of the same order lines, in exact fractions, and agree with it apart from rounding.
import test_tabs { BrowserTab, css }
import ./catalog { Channel, Product }
import ./orders { OrderLine, Paid, Question, Units }
import ./periods { Day, Period, day_count, on }

pub const two_days = Question {
  base: Period { first: 0, last: 0 },
  comparison: Period { first: 1, last: 1 },
}

pub fn sold(
  day: Day,
  product: Product,
  units: Units,
  price: Paid,
  channel: Channel = :online,
) -> OrderLine {
  OrderLine { day, region: :west, channel, product, units, revenue: units * price }
}

pub fn point_at_date(tab: BrowserTab, lane: Str, date: Str) {
  width = tab.bounding_box(lane).width
  tab.point_at(lane, (F64(on(date)) + 0.5) * width / F64(day_count), 20.0)
}

// Presses on one date and moves to another, without letting go.
pub fn start_brushing(tab: BrowserTab, lane: Str, from: Str, to: Str) {
  point_at_date(tab, lane, from)
  tab.pointer_down()
  point_at_date(tab, lane, to)
}

pub fn brush_over(tab: BrowserTab, lane: Str, from: Str, to: Str) {
  start_brushing(tab, lane, from, to)
  tab.pointer_up()
}

pub fn shown_dates(tab: BrowserTab) -> List<Text> { tab.texts(css(".dates")) }

pub fn shown_amounts(tab: BrowserTab) -> List<Text> { tab.texts(css(".step .amount")) }

pub fn click_segment(tab: BrowserTab, name: Str) { tab.click(css(".segment .name", text: name)) }

pub fn cents(shown: Str) -> Int {
  digits = shown.replace("−", "-").replace("$", "").replace(",", "").replace(".", "")
  digits.to_int() else panic("{shown} isn't an amount")
}

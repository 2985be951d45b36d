// The "Whole dollars" switch, as it shows on the page and in what's taken away.
import test_tabs { BrowserTab, css, open_tab, wait }
import ./helpers {
  cents, click_segment, copy_summary, download_sheet, file_of, line_for, open_file, shop,
  shown_amounts, shown_chart, tab_with,
}
import ./steps { Step }

with test_tabs

const switch = "Whole dollars"

const grocery_chart: List<Text> = [
  "$148,829", "+$5,298", "$0", "−$29,870", "−$7,056", "+$6,259", "−$6,855", "$116,605",
]

fn grocery_in_dollars() -> BrowserTab {
  tab = open_tab("/")
  click_segment(tab, "Grocery")
  tab.click(switch)
  tab
}

fn file_in_dollars(rows: [Str]) -> BrowserTab {
  tab = tab_with("a.csv", file_of(rows))
  tab.click(switch)
  tab
}

fn headline(tab: BrowserTab) -> List<Text> { tab.texts(css(".result header > *")) }

test "the switch rounds the result, and leaves the lists, the ranking and the spreadsheet" {
  set_time_limit(120s)
  tab = open_tab("/")
  click_segment(tab, "Grocery")
  unrounded = css(".filters, .ranking, .percent, .tick")
  before = tab.texts(unrounded)
  sheet = download_sheet(tab)
  expect not tab.is_checked(switch)
  tab.click(switch)
  expect headline(tab) == ["Revenue fell $32,224", "−21.7%"] and shown_amounts(tab) == grocery_chart
  expect tab.is_visible("The six steps add up to −$32,224.")
  expect tab.texts(unrounded) == before
  expect tab.texts(css(".channels .segment")).has("Grocery −$32,224.06")
  expect tab.texts(css(".ranking .product"))[0].starts_with("Ethiopia Guji")
  expect tab.texts(css(".ranking td .amount"))[0] == "−$1,595.59"
  expect download_sheet(tab) == sheet
}

test "the summary is in whole dollars too, with its leading products" {
  set_time_limit(120s)
  lines = copy_summary(grocery_in_dollars())
  expect lines[0].starts_with(
    "Revenue fell $32,224: $148,829 → $116,605. We lost $29,870 to fewer units, $7,056 to a shift "
      + "toward cheaper products and $6,855 to products sold only in the base period."
  )
  expect line_for(:channel, lines) == "Channel: $0"
  expect line_for(:volume, lines)
    == "Volume: −$29,870, led by Ethiopia Guji (−$7,699), Colombia Huila (−$6,435), "
      + "Kenya Nyeri (−$4,922)"
}

test "the choice lasts through a reload, and a change of step, period or filter" {
  set_time_limit(120s)
  tab = grocery_in_dollars()
  tab.click(css(".step.volume"))
  tab.reload()
  expect tab.is_checked(switch) and shown_amounts(tab) == grocery_chart
  tab.click(switch)
  expect headline(tab)[0] == "Revenue fell $32,224.06"
  expect tab.is_visible("Products behind the volume step")
  tab.click(switch)
  tab.press_in("Base period", "left")
  click_segment(tab, "West")
  expect tab.is_checked(switch) and shown_amounts(tab).all(it => not it.has('.'))
}

test "as with the step, Back passes over the switch, which follows the address" {
  set_time_limit(120s)
  tab = grocery_in_dollars()
  tab.back()
  expect headline(tab)[0] == "Revenue fell $29,945.49" and not tab.is_checked(switch)
  tab.forward()
  expect headline(tab)[0] == "Revenue fell $32,224" and tab.is_checked(switch)
}

test "a link with no rounding shows cents, and so does a damaged one, with a notice" {
  set_time_limit(120s)
  tab = grocery_in_dollars()
  tab.visit(tab.address().replace("dollars", "nonsense"))
  expect headline(tab)[0] == "Revenue fell $32,224.06" and not tab.is_checked(switch)
  expect tab.texts(css(".damaged-link b")) == ["Part of this link couldn't be read: the rounding."]
  tab.visit(
    "/?base=2025-10-01_2025-12-31&comparison=2026-10-01_2026-12-31&only=grocery&step=volume"
  )
  expect headline(tab)[0] == "Revenue fell $32,224.06" and tab.count(css(".damaged-link")) == 0
}

test "a file starts afresh in cents, and keeps whole dollars when it's opened again" {
  set_time_limit(120s)
  tab = grocery_in_dollars()
  open_file(tab, "shop.csv", shop)
  expect headline(tab)[0] == "Revenue rose $19.50" and not tab.is_checked(switch)
  tab.click(switch)
  expect headline(tab)[0] == "Revenue rose $20"
  expect shown_amounts(tab) == ["$298", "−$3", "$0", "−$67", "+$87", "+$51", "−$48", "$318"]
  expect tab.has_text(css(".caution"), "Per day, revenue went from $4.32 to $4.54.")
  expect copy_summary(tab).has(tab.texts(css(".caution p"))[0])
  click_segment(tab, "Garden")
  expect shown_amounts(tab) == ["$150", "−$8", "$0", "+$90", "$0", "+$51", "$0", "$283"]
  tab.reload()
  open_file(tab, "shop.csv", shop)
  expect headline(tab)[0] == "Revenue rose $133"
}

test "a step that shows as $0 has no sign, color or sentence, but still ranks its products" {
  tab = file_in_dollars([
    "2026-05-01,Tea,10,100", "2026-05-01,Mug,1,12.50", "2026-05-02,Tea,8,79.80",
  ])
  lines = copy_summary(tab)
  expect lines[0]
    == "Revenue fell $33: $113 → $80. We lost $20 to fewer units and $13 to products sold only in the base period."
  expect lines.has("Price: $0")
  expect tab.texts(css(".step.price:has(.bar.flat) .amount.flat")) == ["$0"]
  expect tab.texts(css(".step:has(.up, .down)")) == ["Volume −$20", "Dropped −$13"]
  tab.click(css(".step.price"))
  expect tab.texts(css(".ranking .product"))[0].starts_with("Tea")
  expect tab.texts(css(".ranking td .amount")) == ["−$0.20"]
}

test "a change of thirty cents is less than $1, and keeps its percentage" {
  tab = file_in_dollars(["2026-05-01,Tea,4,10.10", "2026-05-02,Tea,4,10.40"])
  expect headline(tab) == ["Revenue changed by less than $1", "+3.0%"]
  expect tab.count(css(".percent.up")) == 1
  expect shown_amounts(tab) == ["$10", "$0", "$0", "$0", "$0", "$0", "$0", "$10"]
  expect tab.texts(css(".reasons")).join("") == "" and tab.is_visible("The six steps add up to $0.")
}

test "a total that shows as $0 has no color either" {
  tab = file_in_dollars(["2026-05-01,Tea,4,0.20", "2026-05-02,Tea,4,5.20"])
  expect tab.texts(css(".step:is(.base, .comparison):has(.amount.flat)")) == ["Base $0"]
}

// At their nearest dollars, the steps and the totals would both make it $29,946.
test "the opening screen adds up, with Mix and Comparison rounded the other way" {
  tab = open_tab("/?rounding=dollars")
  expect headline(tab) == ["Revenue fell $29,945", "−6.2%"]
  expect shown_amounts(tab) == [
    "$485,957", "+$14,760", "+$2,986", "−$19,604", "−$28,737", "+$22,963", "−$22,313", "$456,012",
  ]
  expect tab.is_visible("The six steps add up to −$29,945.")
  tab.click("Method")
  expect tab.has_text(css("dialog"), "a step or a total is rounded the other way")
}

test "under each filter the figures add up, stay near their cents, and are the summary's" {
  set_time_limit(120s)
  tab = open_tab("/")
  for name in tab.texts(css(".segment .name")) {
    click_segment(tab, name)
    exact = shown_chart(tab)
    tab.click(switch)
    shown = shown_chart(tab)
    expect shown.sum_of_causes() == shown.change()
    (said, lines) = (headline(tab)[0], copy_summary(tab))
    expect cents(said.cut('$').1 else "") == shown.change().abs()
    reasons = tab.texts(css(".reasons"))[0]
    expect lines[0] == "{said}: {shown.text(:base)} → {shown.text(:comparison)}. {reasons}"
    expect tab.texts(css(".step .name")) == Step.all.map(it => "{it.label}")
    for step in Step.all {
      dollars = shown.amount(step)
      expect (100 * dollars - exact.amount(step)).abs() < 100
      if step.is_total { continue }
      expect line_for(step, lines).cut_text(", led").0 == "{step.label}: {shown.text(step)}"
      expect dollars == 0 or reasons.contains(" ${dollars.abs().with_commas()} ")
    }

    tab.click(switch)
    click_segment(tab, name)
  }
}

test "the bars and the axis stay as they are, even where cents are all that they show" {
  set_time_limit(120s)
  tab = tab_with(
    "a.csv",
    each(file_of(["1/1/2026,A,4,10.10", "1/2/2026,A,4,10.40"]), helpers.extreme),
  )
  before = placing(tab)
  tab.click(switch)
  expect placing(tab) == before
}

fn placing(tab: BrowserTab) -> List<Text?> {
  var found =
    ["base", "price", "volume", "comparison"].map(it => tab.attribute(css(".step.{it}"), "style"))
  found.push(tab.attribute(css(".waterfall"), "class"))
  found.push(tab.texts(css(".tick")).join(" "))
  found
}

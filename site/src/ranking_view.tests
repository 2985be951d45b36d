import test_tabs { BrowserTab, css, open_tab }
import ./helpers { cents, file_of, shown_chart, tab_with }

with test_tabs

fn first_row(tab: BrowserTab) -> Text {
  tab.texts(css(".ranking tbody td:has(*)"))[..3].join(" | ")
}

const price_leader = "1 | House Blend Online $13.6063 → $13.8407 on 1,704 units "
  + "Own shops $14.00 → $14.84 on 1,016 units "
  + "Grocery $11.48 → $12.16 on 1,378 units "
  + "Wholesale $10.08 → $10.68 on 1,035 units | +$2,810.90"

const channel_leader = "1 | House Blend Online 30.2% → 33.2%, 1,704 units at $13.6063 "
  + "Own shops 18.2% → 19.8%, 1,016 units at $14.00 "
  + "Grocery 32.9% → 26.8%, 1,378 units at $11.48 "
  + "Wholesale 18.8% → 20.2%, 1,035 units at $10.08 "
  + "against a base average of $12.3158 | +$444.38"

table leader(step: Step) -> (Str, Int) {
  :base       => ("1 | Ethiopia Guji 2,919 units at $21.15 | $61,727.52", 25)
  :price      => (price_leader, 22)
  :channel    => (channel_leader, 22)
  :volume     => ("1 | Ethiopia Guji 2,919 → 1,581 units | −$21,153.03", 22)
  :mix        => ("1 | Ethiopia Guji Share 10.0% → 5.6%, at $21.15 | −$6,482.65", 22)
  :added      => ("1 | Everyday Ground 1,198 units at $9.20 | +$11,018.29", 3)
  :dropped    => ("1 | Panama Geisha 281 units at $42.12 | −$11,835.36", 3)
  :comparison => ("1 | House Blend 5,133 units at $12.95 | $66,472.19", 25)
}

test "clicking any step ranks its products, which add up to it" {
  set_time_limit(120s)
  tab = open_tab("/")
  for step in Step.all {
    tab.click(css(".step.{step.name}"))
    (row, count) = leader(step)
    expect first_row(tab) == row
    expect tab.count(css(".ranking .product")) == count
    expect tab.texts(css(".ranking footer"))
      == ["{count} products in all {shown_chart(tab).text(step)}"]
    expect tab.texts(css(".step[aria-pressed=true] .name")) == [step.label]
  }
}

test "the volume step gives the figures that it was worked out from" {
  tab = open_tab("/")
  tab.click(css(".step.volume"))
  expect tab.has_text(css(".ranking"), "from 29,327 to 28,087 units")
  expect tab.has_text(css(".ranking"), "base average of $15.81.")
}

test "a table that was sorted by name is back in rank order for the next step" {
  tab = open_tab("/")
  tab.click(css(".step.dropped"))
  tab.click(css("th button", text: "Product"))
  expect first_row(tab).starts_with("2 | Moka Pot")
  tab.click(css(".step.price"))
  expect first_row(tab) == leader(:price).0
}

test "it's back in rank order for another file too" {
  tab = open_tab("/")
  tab.click(css("th button", text: "Product"))
  helpers.open_file(tab, "shop.csv", helpers.shop)
  expect first_row(tab).starts_with("1 | Saw")
}

test "a step with no products says so" {
  tab = open_tab("/?base=2026-10-01_2026-12-31")
  expect tab.is_visible("No product adds to this step.")
}

test "the products' bars share a scale, with losses left of zero and gains right of it" {
  set_time_limit(120s)
  tab = open_tab("/")
  amounts = tab.texts(css(".ranking td .amount")).map(it => F64(cents(it)))
  (loss, gain) = (amounts[0], amounts[amounts.size - 1])
  expect loss < 0.0 < gain

  track = tab.bounding_boxes(css(".ranking .meter"))[0]
  bars = tab.bounding_boxes(css(".ranking .meter span"))
  scale = track.width / (gain - loss)
  for at, amount in amounts {
    expect (bars[at].x - track.x - (min(amount, 0.0) - loss) * scale).abs() < 0.25
    expect (bars[at].width - amount.abs() * scale).abs() < 0.25
  }
}

test "evidence for many channels is folded away until it's asked for" {
  var rows = List<Text>()
  for at in 0..60 {
    rows.extend(["1/1/2026,Tea,1,1,Shop {at}", "1/2/2026,Tea,1,2,Shop {at}"])
  }

  tab = tab_with("a.csv", file_of(rows, columns: "date,product,units,price,channel"))
  tab.click(css(".step.price"))
  expect tab.count(css(".product small")) == 0
  tab.click("Show its channels")
  expect tab.texts(css(".product small"))
    == List.filled_by(60, at => "Shop {at} $1.00 → $2.00 on 1 unit")
}

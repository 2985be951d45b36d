import fields
import extra/data_table
import ./bridge { Bridge }
import ./catalog { Catalog, Product }
import ./dashboard
import ./figures { direction, money, signed_money }
import ./meter { Meter }
import ./orders { Cents }
import ./ranking
import ./steps { Step }

// Longer evidence is folded away, or one product would fill the table.
const most_lines_unfolded = 6

// `place` is the product's place in the catalog.
pub data Row { rank: Int, product: Text, place: Size, amount: Cents }
pub Row is fields.Fields

fn rows_for(bridge: Bridge, step: Step, catalog: Catalog) -> List<Row> {
  var rows = List<Row>()
  for at, entry in ranking.rank(bridge, step) {
    rows.push(Row {
      rank: at + 1,
      product: catalog.products[entry.product].name,
      place: entry.product,
      amount: entry.amount,
    })
  }

  rows
}

pub view Ranking() {
  <section
    class="panel ranking"
    class.by-channel={dashboard.step is :price | :channel}
    aria-label="Products"
  >
    <hgroup>
      <h2>{ranking.title(dashboard.step)}</h2>
      <p>{ranking.meaning(dashboard.answer, dashboard.step)}</p>
    </hgroup>
    // The key puts each file's and step's table back in the order of rank, and at its top.
    <Products key={(dashboard.book.origin, dashboard.step)} step={dashboard.step}/>
  </section>
}

view Products(step: Step) {
  live rows = rows_for(dashboard.answer, step, dashboard.book.catalog)
  live amounts = @rows.map(it => it.amount)
  live longest = signed_money(@amounts.map(it => it.abs()).max() else 0).size
  live columns = [
    data_table.column("rank", "#", width: 48),
    data_table.column("product", "Product", cell_class: "wrap"),
    data_table.column(
      "amount",
      if step.is_total { "Revenue" } else { "Effect" },
      width: max(112, 7 * @longest + 8),
    ),
  ]
  live table =
    data_table.table(@rows, row => row.product, @columns, default_sort: "rank", is_paged: false)

  if @rows.is_empty() {
    <p class="empty">"No product adds to this step."</p>
  } else {
    <data_table.Table
      table={@table}
      label="Ranked products"
      cards={false}
      class="products"
      class.long-amounts={@longest > 12}
    >
      view cell(row, field) {
        match field {
          "rank" => <span class="muted">"{row.rank}"</span>
          "product" => <div class="product">
            "{row.product} "
            <Evidence step={step} product={row.place}/>
          </div>
          else => <Amount step={step} amount={row.amount}>
            <Meter amount={row.amount} among={@amounts}/>
          </Amount>
        }
      }
    </data_table.Table>
    <footer>
      "{@rows.size.with_noun("product")} in all "
      <Amount step={step} amount={@amounts.sum()}/>
    </footer>
  }
}

// This is worked out only for the rows that are drawn, since there may be thousands.
view Evidence(step: Step, product: Product) {
  var is_unfolded = false
  live lines = ranking.evidence(dashboard.answer, step, product, dashboard.book.catalog)

  if @lines.size > most_lines_unfolded {
    <button class="link" aria-expanded={@is_unfolded} on.click={@is_unfolded = not @is_unfolded}>
      if @is_unfolded { "Hide its channels" } else { "Show its channels" }
    </button>
  }
  if @is_unfolded or @lines.size <= most_lines_unfolded {
    for at, line in @lines key at { <small>"{line} "</small> }
  }
}

view Amount(step: Step, amount: Cents, children: view()) {
  if step.is_total {
    <div class="amount {step.name}">{money(amount)} children()</div>
  } else {
    <div class="amount {direction(amount)}">{signed_money(amount)} children()</div>
  }
}

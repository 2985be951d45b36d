import fields
import extra/data_table
import ./bridge { Bridge }
import ./catalog { Catalog }
import ./dashboard
import ./figures { direction, money, signed_money }
import ./meter { Meter }
import ./orders { Cents }
import ./ranking
import ./steps { Step }

pub data Row { rank: Int, product: Text, evidence: List<Text>, amount: Cents }
pub Row is fields.Fields

fn rows_for(bridge: Bridge, step: Step, catalog: Catalog) -> List<Row> {
  var rows = List<Row>()
  for at, entry in ranking.rank(bridge, step) {
    evidence = ranking.evidence(bridge, step, entry.product, catalog)
    rows.push(Row {
      rank: at + 1,
      product: catalog.products[entry.product].name,
      evidence,
      amount: entry.amount,
    })
  }

  rows
}

pub view Ranking() {
  <section
    class="panel ranking"
    class.by-channel={dashboard.step is :price | :channel}
    aria-label="Products"
  >
    <hgroup>
      <h2>{ranking.title(dashboard.step)}</h2>
      <p>{ranking.meaning(dashboard.answer, dashboard.step)}</p>
    </hgroup>
    // The key puts each step's table back in the order of rank, and scrolled to its top.
    <Products key={dashboard.step} step={dashboard.step}/>
  </section>
}

view Products(step: Step) {
  live rows = rows_for(dashboard.answer, step, dashboard.book.catalog)
  live amounts = @rows.map(it => it.amount)
  live columns = [
    data_table.column("rank", "#", width: 48),
    data_table.column("product", "Product", cell_class: "wrap"),
    data_table.column("amount", if step.is_total { "Revenue" } else { "Effect" }, width: 112),
  ]
  live table =
    data_table.table(@rows, row => row.product, @columns, default_sort: "rank", is_paged: false)

  if @rows.is_empty() {
    <p class="empty">"No product adds to this step."</p>
  } else {
    <data_table.Table table={@table} label="Ranked products" cards={false} class="products">
      view cell(row, field) {
        match field {
          "rank" => <span class="muted">"{row.rank}"</span>
          "product" => <div class="product">
            "{row.product} "
            for line in row.evidence { <small>"{line} "</small> }
          </div>
          else => <Amount step={step} amount={row.amount}>
            <Meter amount={row.amount} among={@amounts}/>
          </Amount>
        }
      }
    </data_table.Table>
    <footer>
      "{@rows.size.with_noun("product")} in all "
      <Amount step={step} amount={@amounts.sum()}/>
    </footer>
  }
}

view Amount(step: Step, amount: Cents, children: view()) {
  if step.is_total {
    <div class="amount {step.name}">{money(amount)} children()</div>
  } else {
    <div class="amount {direction(amount)}">{signed_money(amount)} children()</div>
  }
}

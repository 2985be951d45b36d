// The answer as something to take away: a note for an email, or a spreadsheet. Both carry the same
// cautions as the page.
import csv
import ./bridge { Bridge }
import ./orders { Book, Question, Side }
import ./origin
import ./periods
import ./ranking { Entry, rank }
import ./rounding { Rounded }
import ./segments
import ./steps { Step, causes }
import ./verdict

const products_named = 3

// Excel needs this mark to read a file as UTF-8.
const utf8_mark = "\u{feff}"

type Dollars = Decimal(2)

fn context(book: Book, question: Question, bridge: Bridge) -> List<Text> {
  var lines = Side.all.map(side => "{side.label} period: {question.period(side).label()}")
  if origin.report_title(book) is some(title) { lines.insert(0, title) }
  lines.push(segments.scope(question.filter, book.catalog))
  for caution in verdict.cautions(question) {
    lines.push("{caution.title(question)} {caution.detail(question, bridge)}")
  }

  lines
}

pub fn summary(book: Book, question: Question, bridge: Bridge, shown: Rounded) -> Text {
  (before, after) = (shown.figure(:base), shown.figure(:comparison))
  paragraphs = [
    "{verdict.headline(shown)}: {before} → {after}. {verdict.reasons(shown)}",
    context(book, question, bridge).join("\n"),
    causes.map(step => step_line(book, bridge, shown, step)).join("\n"),
  ]

  paragraphs.join("\n\n")
}

fn step_line(book: Book, bridge: Bridge, shown: Rounded, step: Step) -> Text {
  // The ranking also has the products that pushed against the step, and those didn't lead it.
  var leaders = rank(bridge, step)
    .map(it => Entry { ..it, amount: shown.rounding.nearest(it.amount) })
    .filter(it => it.amount != 0 and it.amount.sign() == shown.amount(step).sign())
    .map(it => "{book.catalog.products[it.product].name} ({shown.signed_money(it.amount)})")
  leaders.truncate(products_named)
  total = "{step.label}: {shown.figure(step)}"
  if leaders.is_empty() { total } else { "{total}, led by {leaders.join(", ")}" }
}

// The order lines themselves, oldest first, as a file that the page can open.
pub fn order_file(book: Book) -> Text {
  names = book.catalog
  var sheet = csv.Writer.for_people(',')
  sheet.write_row(["Date", "Region", "Channel", "Category", "Product", "Units", "Revenue"])
  for line in book.lines.sorted_by(it => it.day) {
    sheet.write_row([
      "{periods.date_of(line.day)}",
      names.regions[line.region],
      names.channels[line.channel],
      names.categories[line.category],
      names.products[line.product].name,
      "{line.units}",
      "{Dollars.units(line.revenue)}",
    ])
  }

  "{utf8_mark}{sheet.take_text()}"
}

pub fn spreadsheet(book: Book, question: Question, bridge: Bridge) -> Text {
  var sheet = csv.Writer.for_people(',')
  for line in context(book, question, bridge) { sheet.write_row([line, "", "", "", ""]) }
  sheet.write_row(["Step", "Product", "Category", "Amount", "Evidence"])
  for step in Step.all {
    for entry in rank(bridge, step) {
      product = book.catalog.products[entry.product]
      evidence = ranking.evidence(bridge, step, entry.product, book.catalog).join("; ")
      sheet.write_row([
        step.label,
        product.name,
        book.catalog.categories[product.category],
        "{Dollars.units(entry.amount)}",
        evidence,
      ])
    }
  }

  "{utf8_mark}{sheet.take_text()}"
}

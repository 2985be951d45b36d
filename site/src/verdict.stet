// The answer in words, and what a reader should be warned of.
import ./bridge { Bridge }
import ./division { divide_half_up }
import ./figures { money }
import ./orders { Cents, Question }
import ./rounding { Rounded }
import ./steps { Step, causes }
import ./wording { listed }

pub type Caution = unequal_lengths | overlap

pub fn cautions(question: Question) -> List<Caution> {
  spec base = question.base
  spec comparison = question.comparison
  claim result.has(:unequal_lengths)
    == (base.last - base.first != comparison.last - comparison.first)
  claim result.has(:overlap) == (base.first <= comparison.last and comparison.first <= base.last)

  var found = List<Caution>()
  if question.base.days() != question.comparison.days() { found.push(:unequal_lengths) }
  if question.base.days_shared_with(question.comparison) > 0 { found.push(:overlap) }
  found
}

pub fn Caution.title(self, question: Question) -> Text {
  Question { base, comparison, .. } = question
  match self {
    :unequal_lengths =>
      "Unequal periods: {base.days().with_noun("day")} against {comparison.days()}."
    :overlap => "The periods share {base.days_shared_with(comparison).with_noun("day")}."
  }
}

pub fn Caution.detail(self, question: Question, bridge: Bridge) -> Text {
  if self == :overlap { return "Orders in that time count in both." }
  before = divide_half_up(bridge.amount(:base), question.base.days())
  after = divide_half_up(bridge.amount(:comparison), question.comparison.days())
  "Length alone moves volume. Per day, revenue went from {money(before)} to {money(after)}."
}

pub fn has_orders(shown: Rounded) -> Bool {
  shown.exact.sales.base.units > 0 or shown.exact.sales.comparison.units > 0
}

pub fn headline(shown: Rounded) -> Text {
  if not has_orders(shown) { return "No orders in either period" }
  if shown.exact.sales.change() == 0 { return "Revenue didn't change" }
  change = shown.change()
  if change == 0 { return "Revenue changed by less than $1" }
  "Revenue {if change < 0 { "fell" } else { "rose" }} {shown.money(change.abs())}"
}

// There's no percentage of nothing.
pub fn percent_change(bridge: Bridge) -> Text? {
  if bridge.amount(:base) == 0 or bridge.change() == 0 { return none }
  figures.signed_percent(bridge.change(), bridge.amount(:base))
}

// Names the causes, largest first, beginning with those that pushed the way that revenue went.
pub fn reasons(shown: Rounded) -> Text {
  if not has_orders(shown) { return "Try longer periods, or fewer filters." }
  signs = if shown.exact.sales.change() > 0 { [1, -1] } else { [-1, 1] }
  signs.filter_map(sign => sentence(shown, sign)).join(" ")
}

fn sentence(shown: Rounded, sign: Int) -> Text? {
  found = causes
    .filter(step => shown.amount(step).sign() == sign)
    .sorted_by(step => (-shown.amount(step).abs(), -shown.exact.amount(step).abs()))
  if found.is_empty() { return none }

  (opening, link) = if sign < 0 { ("We lost", "to") } else { ("We gained", "from") }
  parts =
    found.map(step => "{shown.money(shown.amount(step).abs())} {link} {cause_name(step, sign > 0)}")
  "{opening} {listed(parts)}."
}

table cause_name(step: Step, is_gain: Bool) -> Str {
  :price               | true  => "higher prices"
  :price               | false => "lower prices"
  :channel             | true  => "a shift toward dearer channels"
  :channel             | false => "a shift toward cheaper channels"
  :volume              | true  => "more units"
  :volume              | false => "fewer units"
  :mix                 | true  => "a shift toward dearer products"
  :mix                 | false => "a shift toward cheaper products"
  :added               | _     => "products sold only in the comparison period"
  :dropped             | _     => "products sold only in the base period"
  :base or :comparison | _     => panic("a total isn't a cause")
}

// The page keeps its choices in its address, so a link shows the same answer and Back undoes.
import time { Date }
import ./orders { Filter, Question }
import ./periods { Period, date_of, day_of }
import ./segments { Dimension, Segment, is_chosen, toggled }
import ./steps { Step }

const all_segments: List<Segment> = Dimension.all.flat_map(it => it.segments())

pub fn of(question: Question, step: Step) -> Href {
  (base, comparison) = (period_text(question.base), period_text(question.comparison))
  "?base={base}&comparison={comparison}&only={filter_text(question.filter)}&step={step.name}"
}

fn period_text(period: Period) -> Text { "{date_of(period.first)}_{date_of(period.last)}" }

pub fn read_period(text: Str) -> Period? {
  (from, some(to)) = text.cut('_') else return none
  (first, last) = (try day_of(try Date.parse(from)), try day_of(try Date.parse(to)))
  if first <= last { Period { first, last } } else { none }
}

fn name_of(segment: Segment) -> Str {
  match segment {
    :region(region) => region.name
    :channel(channel) => channel.name
    :category(category) => category.name
  }
}

fn filter_text(filter: Filter) -> Text {
  all_segments.filter(it => is_chosen(filter, it)).map(it => name_of(it)).join("_")
}

// Names that aren't known are left out.
pub fn read_filter(text: Str) -> Filter {
  names = text.split('_').list()
  var filter = Filter {}
  for segment in all_segments {
    if names.has(name_of(segment)) { filter = toggled(filter, segment) }
  }

  filter
}

// The regions, channels and categories that can be clicked, and how each one's revenue changed.
import ./catalog { Category, Channel, Region }
import ./orders { Cents, Filter, OrderLine, Question }

pub table Dimension | label: Str {
  regions           | "Regions"
  channels          | "Channels"
  categories        | "Categories"
}

pub type Segment = region(Region) | channel(Channel) | category(Category)

pub fn Segment.label(self) -> Str {
  match self {
    :region(region) => region.label
    :channel(channel) => channel.label
    :category(category) => category.label
  }
}

pub fn Dimension.segments(self) -> List<Segment> {
  match self {
    :regions => Region.all.map(it => Segment.region(it))
    :channels => Channel.all.map(it => Segment.channel(it))
    :categories => Category.all.map(it => Segment.category(it))
  }
}

// Where a line's segment comes in `segments()`.
fn Dimension.place_of(self, line: OrderLine) -> Int {
  match self {
    :regions => Int(line.region)
    :channels => Int(line.channel)
    :categories => Int(line.product.category)
  }
}

pub fn is_chosen(filter: Filter, segment: Segment) -> Bool {
  match segment {
    :region(region) => filter.regions.has(region)
    :channel(channel) => filter.channels.has(channel)
    :category(category) => filter.categories.has(category)
  }
}

pub fn toggled(take filter: Filter, segment: Segment) -> Filter {
  claim every other: Segment {
    (is_chosen(result, other) != is_chosen(old filter, other)) == (other == segment)
  }

  match segment {
    :region(region) => toggle(edit filter.regions, region)
    :channel(channel) => toggle(edit filter.channels, channel)
    :category(category) => toggle(edit filter.categories, category)
  }

  filter
}

fn toggle<T: Equal + Copy + Owned>(edit chosen: List<T>, item: T) {
  from item

  if chosen.has(item) { chosen.retain(other => other != item) } else { chosen.push(item) }
}

pub fn cleared(filter: Filter, dimension: Dimension) -> Filter {
  match dimension {
    :regions => Filter { ..filter, regions: [] }
    :channels => Filter { ..filter, channels: [] }
    :categories => Filter { ..filter, categories: [] }
  }
}

// The change in each of a dimension's segments, under the other two dimensions' filters. Its own is
// left off, so that the segments that aren't chosen can still be compared.
pub fn changes(lines: [OrderLine], question: Question, dimension: Dimension) -> List<Cents> {
  filter = cleared(question.filter, dimension)
  var amounts = List.filled(dimension.segments().size, 0)
  for line in lines {
    if not filter.admits(line) { continue }
    edit amount = amounts[dimension.place_of(line)]
    if question.base.has(line.day) { amount -= line.units * line.price }
    if question.comparison.has(line.day) { amount += line.units * line.price }
  }

  amounts
}

// Says what a filter covers, as in "South, West · All channels · Tea".
pub fn scope(filter: Filter) -> Text {
  parts = Dimension.all.map(dimension => {
    chosen = dimension.segments().filter(it => is_chosen(filter, it))
    if chosen.is_empty() { "All {dimension.name}" } else { chosen.map(it => it.label()).join(", ") }
  })

  parts.join(" · ")
}

// The two years that the orders cover, and the periods that can be picked from them.
import time { Date }

pub const day_count = 730
const opening_date = Date { year: 2025, month: 1, day: 1 }

// Days are counted from the opening date.
pub type Day = Int where 0 <= it < day_count

// A period includes both of its ends, so it's never empty.
pub data Period { first: Day, last: Day } where first <= last

pub const all_days = Period { first: 0, last: day_count - 1 }

pub fn date_of(day: Day) -> Date { Date.from_day_number(opening_date.day_number() + day) }

// Returns none for a date outside the two years.
pub fn day_of(date: Date) -> Day? { Day.of(time.days_between(opening_date, date)) }

pub fn nearest_day(day: Int) -> Day { day.clamp(0, day_count - 1) }

// This is for dates that are written in the source, such as "2026-03-01".
pub fn on(date: Str) -> Day {
  day_of(Date.parse(date) else panic("{date} isn't a date")) else panic("{date} has no orders")
}

pub fn during(first: Str, last: Str) -> Period { Period { first: on(first), last: on(last) } }

pub fn Period.days(self) -> Int { @last - @first + 1 }

pub fn Period.has(self, day: Day) -> Bool { @first <= day <= @last }

pub fn Period.days_shared_with(self, other: Period) -> Int {
  max(0, min(@last, other.last) - max(@first, other.first) + 1)
}

// Moves the period, and stops it at either end of the two years.
pub fn Period.shifted(self, days: Int) -> Period {
  claim result.days() == @days()
  claim if @first + days < 0 {
    result.first == 0
  } else if @last + days >= day_count {
    result.last == day_count - 1
  } else {
    result.first == @first + days
  }

  shift = days.clamp(-@first, day_count - 1 - @last)
  Period { first: @first + shift, last: @last + shift }
}

// Keeps the first day, unless the period would then grow into the other one and has room to grow
// backward, or would run past the end of the two years.
pub fn Period.as_long_as(self, other: Period) -> Period {
  claim result.days() == other.days()
  claim if @last < other.first < @first + other.days() and other.days() <= other.first {
    result.last == other.first - 1
  } else if @first + other.days() > day_count {
    result.last == day_count - 1
  } else {
    result.first == @first
  }

  // A period that ended before the other began still does, if there are enough days for that.
  claim if @last < other.first and other.days() <= other.first { result.last < other.first }

  can_stay_before = @last < other.first and other.days() <= other.first
  end = if can_stay_before { other.first } else { day_count }
  first = min(@first, end - other.days())
  Period { first, last: first + other.days() - 1 }
}

pub fn month_name(date: Date) -> Str { time.month_names[date.month - 1].first_bytes(3) }

pub fn day_label(day: Day) -> Text {
  date = date_of(day)
  "{month_name(date)} {date.day}, {date.year}"
}

// Gives the dates without repeating the year, as in "Oct 1 – Dec 31, 2025".
pub fn Period.label(self) -> Text {
  if @first == @last { return day_label(@first) }
  start = date_of(@first)
  if start.year != date_of(@last).year { return "{day_label(@first)} – {day_label(@last)}" }
  "{month_name(start)} {start.day} – {day_label(@last)}"
}

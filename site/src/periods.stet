// Days and periods. The *timeline* is the period that the orders cover, and others are picked in
// it.
import time { Date }

pub type Day = time.DayNumber

// A period includes both of its ends, so it's never empty.
pub data Period { first: Day, last: Day } where first <= last

pub fn date_of(day: Day) -> Date { Date.from_day_number(day) }

pub fn month_of(day: Day) -> time.YearMonth { date_of(day).year_month() }

// Returns none for a date outside the period.
pub fn Period.day_of(self, date: Date) -> Day? {
  if @has(date.day_number()) { date.day_number() } else { none }
}

pub fn Period.nearest_day(self, day: Int) -> Day { day.clamp(@first, @last) }

// This is for dates that are written in the source, such as "2026-03-01".
pub fn on(date: Str) -> Day {
  (Date.parse(date) else panic("{date} isn't a date")).day_number()
}

pub fn during(first: Str, last: Str) -> Period { Period { first: on(first), last: on(last) } }

pub fn Period.days(self) -> Int { @last - @first + 1 }

pub fn Period.has(self, day: Day) -> Bool { @first <= day <= @last }

pub fn Period.covers(self, other: Period) -> Bool { @first <= other.first and other.last <= @last }

pub fn Period.days_shared_with(self, other: Period) -> Int {
  max(0, min(@last, other.last) - max(@first, other.first) + 1)
}

// Moves the period, and stops it at either end of the timeline.
pub fn Period.shifted(self, days: Int, timeline: Period) -> Period {
  require timeline.covers(self)
  claim result.days() == @days()
  claim if @first + days < timeline.first {
    result.first == timeline.first
  } else if @last + days > timeline.last {
    result.last == timeline.last
  } else {
    result.first == @first + days
  }

  shift = days.clamp(timeline.first - @first, timeline.last - @last)
  Period { first: @first + shift, last: @last + shift }
}

// Keeps the first day, unless the period would then grow into the other one and has room to grow
// backward, or would run past the end of the timeline.
pub fn Period.as_long_as(self, other: Period, timeline: Period) -> Period {
  require timeline.covers(self) and timeline.covers(other)

  spec has_room = other.days() <= other.first - timeline.first
  claim result.days() == other.days() and timeline.covers(result)
  claim if @last < other.first < @first + other.days() and has_room {
    result.last == other.first - 1
  } else if @first + other.days() - 1 > timeline.last {
    result.last == timeline.last
  } else {
    result.first == @first
  }

  // A period that ended before the other began still does, if there are enough days for that.
  claim if @last < other.first and has_room { result.last < other.first }

  can_stay_before = @last < other.first and other.days() <= other.first - timeline.first
  end = if can_stay_before { other.first } else { timeline.last + 1 }
  first = min(@first, end - other.days())
  Period { first, last: first + other.days() - 1 }
}

pub fn month_name(date: Date) -> Str { time.month_names[date.month - 1].first_bytes(3) }

pub fn day_label(day: Day) -> Text {
  date = date_of(day)
  "{month_name(date)} {date.day}, {date.year}"
}

// Gives the dates without repeating the year, as in "Oct 1 – Dec 31, 2025".
pub fn Period.label(self) -> Text {
  if @first == @last { return day_label(@first) }
  start = date_of(@first)
  if start.year != date_of(@last).year { return "{day_label(@first)} – {day_label(@last)}" }
  "{month_name(start)} {start.day} – {day_label(@last)}"
}

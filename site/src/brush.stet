// How dragging along the timeline changes a period.
import time
import ./periods { Day, Period, date_of, day_count, nearest_day }

// What a drag snaps to.
pub table Snap | label: Str {
  month        | "Months"
  week         | "Weeks"
  day          | "Days"
}

// The month, the week from Monday, or the day that has this day in it.
pub fn Snap.around(self, day: Day) -> Period {
  claim result.has(day)

  date = date_of(day)
  (before, length) = match self {
    :month => (date.day - 1, time.days_in_month(date.year, date.month))
    :week => (date.weekday() - 1, 7)
    :day => (0, 1)
  }

  Period { first: nearest_day(day - before), last: nearest_day(day - before + length - 1) }
}

pub const months: List<Period> = List.filled_by(day_count, nearest_day)
  .filter(day => date_of(day).day == 1)
  .map(day => Snap.month.around(day))

fn month_of(day: Day) -> Int { months.partition_point(month => month.last < day) }

// The part of the period that was pressed. A press outside it draws a new one.
pub type Grip = start | end | middle | outside

// `reach` is how many days away from an edge still counts as that edge. Inside the period it's at
// most a quarter of the length, so that a short period can still be moved.
pub fn grip_at(period: Period, day: Day, reach: Int) -> Grip {
  inward = min(reach, period.days() / 4)
  if period.first - reach <= day < period.first + inward { return :start }
  if period.last - inward < day <= period.last + reach { return :end }

  // The whole two years can't be moved, and leave no room outside them to draw in.
  if period.has(day) and period != periods.all_days { :middle } else { :outside }
}

// `period` is as it was when the pointer went down on the day `from`.
pub data Drag { period: Period, grip: Grip, from: Day, snap: Snap }

// The pointer may have left the lane, so `day` can be outside the two years.
pub fn Drag.to(self, day: Int) -> Period {
  // Unless it goes by whole months, moving a period never changes its length.
  claim if @grip == :middle and @snap != :month { result.days() == @period.days() }

  // The edge that isn't held stays where it is.
  claim if @grip == :start { result.last == @period.last }
  claim if @grip == :end { result.first == @period.first }
  claim if @grip == :outside { result.has(@from) and result.has(nearest_day(day)) }

  // The one that's held goes where the pointer takes it. By days, that's exact.
  claim if @grip == :start { follows(result.first - @period.first, day - @from) }
  claim if @grip == :end { follows(result.last - @period.last, day - @from) }
  claim if @grip == :start and @snap == :day {
    result.first == max(0, min(@period.first + day - @from, @period.last))
  }

  claim if @grip == :end and @snap == :day {
    result.last == max(@period.first, min(@period.last + day - @from, day_count - 1))
  }

  (travel, pointed_at) = (day - @from, nearest_day(day))
  match @grip {
    :start => Period { ..@period, first: @snap.first_near(@period.first + travel, @period) }
    :end => Period { ..@period, last: @snap.last_near(@period.last + travel, @period) }
    :middle => moved(@period, @snap, @snap.count_between(@from, pointed_at))
    :outside => Period {
      first: @snap.around(min(@from, pointed_at)).first,
      last: @snap.around(max(@from, pointed_at)).last,
    }
  }
}

// An edge snaps to where it began as well as to the boundaries, so that a slip of the hand doesn't
// lose exact dates.
fn Snap.first_near(self, wanted: Int, period: Period) -> Day {
  unit = @around(wanted.clamp(0, period.last))
  best = nearer(wanted, period.first, unit.first)
  if unit.last < period.last { nearer(wanted, best, unit.last + 1) } else { best }
}

fn Snap.last_near(self, wanted: Int, period: Period) -> Day {
  unit = @around(wanted.clamp(period.first, day_count - 1))
  best = nearer(wanted, period.last, unit.last)
  if unit.first > period.first { nearer(wanted, best, unit.first - 1) } else { best }
}

fn nearer(wanted: Int, favorite: Day, other: Day) -> Day {
  if (other - wanted).abs() < (favorite - wanted).abs() { other } else { favorite }
}

// An edge stays put, or else ends up nearer to where it was dragged than it began. So it never goes
// against the pointer, or twice as far.
spec fn follows(edge_move: Int, pointer_move: Int) -> Bool {
  edge_move == 0 or 0 < edge_move < 2 * pointer_move or 2 * pointer_move < edge_move < 0
}

fn Snap.count_between(self, from: Day, to: Day) -> Int {
  match self {
    :month => month_of(to) - month_of(from)
    :week => (to - from + 3).floor_div(7)
    :day => to - from
  }
}

// Moves a period by so many months, weeks or days. Whole months stay whole months, and any other
// period keeps its length.
pub fn moved(period: Period, snap: Snap, count: Int) -> Period {
  match snap {
    :month => moved_by_months(period, count)
    :week => period.shifted(7 * count)
    :day => period.shifted(count)
  }
}

fn moved_by_months(period: Period, count: Int) -> Period {
  (first, last) = (month_of(period.first), month_of(period.last))
  shift = count.clamp(-first, months.size - 1 - last)
  if period.first == months[first].first and period.last == months[last].last {
    return Period { first: months[first + shift].first, last: months[last + shift].last }
  }

  period.shifted(months[first + shift].first - months[first].first)
}

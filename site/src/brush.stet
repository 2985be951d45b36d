// How dragging along the timeline changes a period.
import time
import ./periods { Day, Period, date_of, month_of }

// What a drag snaps to.
pub table Snap | label: Str {
  month        | "Months"
  week         | "Weeks"
  day          | "Days"
}

// The month, the week from Monday, or the day that has this day in it. One that's cut off by an end
// of the timeline is just shorter.
pub fn Snap.around(self, day: Day, timeline: Period) -> Period {
  require timeline.has(day)
  claim result.has(day) and timeline.covers(result)

  date = date_of(day)
  (before, length) = match self {
    :month => (date.day - 1, time.days_in_month(date.year, date.month))
    :week => (date.weekday() - 1, 7)
    :day => (0, 1)
  }

  Period {
    first: timeline.nearest_day(day - before),
    last: timeline.nearest_day(day - before + length - 1),
  }
}

pub fn months(timeline: Period) -> List<Period> {
  month_of(timeline.first)
    .through(month_of(timeline.last))
    .map(it => Snap.month.around(timeline.nearest_day(it.first_day().day_number()), timeline))
}

// The part of the period that was pressed. A press outside it draws a new one.
pub type Grip = start | end | middle | outside

// `at` is in days, so the middle of a day is half past it, and a day may be far wider than the
// `reach`, which is how far from an edge still counts as that edge. Inside the period it's at
// most a quarter of the length, so that a short period can still be moved.
pub fn grip_at(period: Period, at: F64, reach: F64, timeline: Period) -> Grip {
  (start, end) = (F64(period.first), F64(period.last + 1))
  inward = min(reach, F64(period.days()) / 4.0)
  if start - reach <= at < start + inward { return :start }
  if end - inward <= at < end + reach { return :end }

  // The whole timeline can't be moved, and leaves no room outside it to draw in.
  if start <= at < end and period != timeline { :middle } else { :outside }
}

// `period` is as it was when the pointer went down on the day `from`.
pub data Drag { period: Period, grip: Grip, from: Day, snap: Snap, timeline: Period }
  where timeline.covers(period) and timeline.has(from)

// The pointer may have left the lane, so `day` can be outside the timeline.
pub fn Drag.to(self, day: Int) -> Period {
  claim @timeline.covers(result)

  // Unless it goes by whole months, moving a period never changes its length.
  claim if @grip == :middle and @snap != :month { result.days() == @period.days() }

  // The edge that isn't held stays where it is.
  claim if @grip == :start { result.last == @period.last }
  claim if @grip == :end { result.first == @period.first }
  claim if @grip == :outside { result.has(@from) and result.has(@timeline.nearest_day(day)) }

  // The one that's held goes where the pointer takes it. By days, that's exact.
  claim if @grip == :start { follows(result.first - @period.first, day - @from) }
  claim if @grip == :end { follows(result.last - @period.last, day - @from) }
  claim if @grip == :start and @snap == :day {
    result.first == max(@timeline.first, min(@period.first + day - @from, @period.last))
  }

  claim if @grip == :end and @snap == :day {
    result.last == max(@period.first, min(@period.last + day - @from, @timeline.last))
  }

  (travel, pointed_at) = (day - @from, @timeline.nearest_day(day))
  match @grip {
    :start => Period { ..@period, first: @first_near(@period.first + travel) }
    :end => Period { ..@period, last: @last_near(@period.last + travel) }
    :middle => moved(@period, @snap, @snap.count_between(@from, pointed_at), @timeline)
    :outside => Period {
      first: @snap.around(min(@from, pointed_at), @timeline).first,
      last: @snap.around(max(@from, pointed_at), @timeline).last,
    }
  }
}

// An edge snaps to where it began as well as to the boundaries, so that a slip of the hand doesn't
// lose exact dates.
fn Drag.first_near(self, wanted: Int) -> Day {
  unit = @snap.around(wanted.clamp(@timeline.first, @period.last), @timeline)
  best = nearer(wanted, @period.first, unit.first)
  if unit.last < @period.last { nearer(wanted, best, unit.last + 1) } else { best }
}

fn Drag.last_near(self, wanted: Int) -> Day {
  unit = @snap.around(wanted.clamp(@period.first, @timeline.last), @timeline)
  best = nearer(wanted, @period.last, unit.last)
  if unit.first > @period.first { nearer(wanted, best, unit.first - 1) } else { best }
}

fn nearer(wanted: Int, favorite: Day, other: Day) -> Day {
  if (other - wanted).abs() < (favorite - wanted).abs() { other } else { favorite }
}

// An edge stays put, or else ends up nearer to where it was dragged than it began. So it never goes
// against the pointer, or twice as far.
spec fn follows(edge_move: Int, pointer_move: Int) -> Bool {
  edge_move == 0 or 0 < edge_move < 2 * pointer_move or 2 * pointer_move < edge_move < 0
}

fn Snap.count_between(self, from: Day, to: Day) -> Int {
  match self {
    :month => month_of(from).months_until(month_of(to))
    :week => (to - from + 3).floor_div(7)
    :day => to - from
  }
}

// Moves a period by so many months, weeks or days. Whole months stay whole months, and any other
// period keeps its length.
pub fn moved(period: Period, snap: Snap, count: Int, timeline: Period) -> Period {
  require timeline.covers(period)
  claim timeline.covers(result)

  match snap {
    :month => moved_by_months(period, count, timeline)
    :week => period.shifted(7 * count, timeline)
    :day => period.shifted(count, timeline)
  }
}

fn moved_by_months(period: Period, count: Int, timeline: Period) -> Period {
  all = months(timeline)
  first = Snap.month.count_between(timeline.first, period.first)
  last = Snap.month.count_between(timeline.first, period.last)
  shift = count.clamp(-first, all.size - 1 - last)
  if period.first == all[first].first and period.last == all[last].last {
    return Period { first: all[first + shift].first, last: all[last + shift].last }
  }

  // This goes by the calendar, so a month that's cut off doesn't change the day of the month.
  (from, to) = (month_of(period.first), month_of(all[first + shift].first))
  period.shifted(time.days_between(from.first_day(), to.first_day()), timeline)
}

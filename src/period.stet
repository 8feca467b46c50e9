// Days, and runs of them.
import time

pub type Day = time.DayNumber

// This is 0000-01-01.
pub const start_of_time: Day = -719_528

// This is 9999-12-31, the last day of a period that hasn't ended.
pub const end_of_time: Day = 2_932_896

// Both ends are included.
pub data Period { first: Day, last: Day } where first <= last

pub fn Period.covers(self, day: Day) -> Bool { @first <= day <= @last }

pub fn Period.overlap(self, other: Period) -> Period? {
  claim every day: Day {
    (result is some(both) and both.covers(day)) == (@covers(day) and other.covers(day))
  }

  first = max(@first, other.first)
  last = min(@last, other.last)
  if first <= last { Period { first, last } } else { none }
}

// Returns the last day before this period next begins or ends, looking on from `day`.
pub fn Period.steady_until(self, day: Day) -> Day {
  claim result >= day
  claim every later: Day {
    if day <= later <= result { @covers(later) == @covers(day) }
  }

  if day < @first { @first - 1 } else if day <= @last { @last } else { end_of_time }
}

pub data Dated<T> { period: Period, value: T }

// Adds the next period to a history, joined to the one before if nothing changed between them.
pub fn record<T: Equal + Copy>(edit history: List<Dated<T>>, period: Period, take value: T) {
  if edit history.last() is some(latest)
      and latest.period.last + 1 == period.first
      and latest.value == value {
    latest.period = Period { first: latest.period.first, last: period.last }
    return
  }

  history.push(Dated { period, value })
}

// Returns the part of a history that falls within a period.
pub fn during<T: Copy>(history: [Dated<T>], period: Period) -> List<Dated<T>> {
  start = history.partition_point(run => run.period.last < period.first)
  var runs = List<Dated<T>>()
  for run in history[start..] {
    both = run.period.overlap(period) else break
    runs.push(Dated { period: both, value: run.value })
  }

  runs
}

pub fn day_text(day: Day) -> Text { "{time.Date.from_day_number(day)}" }

pub fn Period.text(self) -> Text {
  if @first == @last { return "on {day_text(@first)}" }
  if @last == end_of_time { return "from {day_text(@first)} onward" }
  "from {day_text(@first)} to {day_text(@last)}"
}

expect day_text(start_of_time) == "0000-01-01"
expect day_text(end_of_time) == "9999-12-31"
expect Period { first: 0, last: 0 }.text() == "on 1970-01-01"
expect Period { first: 0, last: 31 }.text() == "from 1970-01-01 to 1970-02-01"
expect Period { first: 0, last: end_of_time }.text() == "from 1970-01-01 onward"

test "a history joins equal values, but not across a gap" {
  var history = List<Dated<Int>>()
  for (day, value) in [(0, 7), (1, 7), (2, 8), (4, 8)] {
    record(edit history, Period { first: day, last: day }, value)
  }

  expect history.map(run => (run.period.first, run.period.last)) == [(0, 1), (2, 2), (4, 4)]
}

test "part of a history has the runs that touch the period, cut to fit" {
  history = [(0, 3), (4, 4), (7, 9)].map(((first, last)) => Dated {
    period: Period { first, last },
    value: first,
  })

  (first, last, expected) = each(
    (2, 8, "0: 2-3, 4: 4-4, 7: 7-8"),
    (3, 4, "0: 3-3, 4: 4-4"),
    (5, 6, ""),
    (9, 20, "7: 9-9"),
    (10, 20, ""),
  )

  runs = during(history, Period { first, last })
  expect runs.map(run => "{run.value}: {run.period.first}-{run.period.last}").join(", ") == expected
}

import time
import ./rejection { Rejection }

// A week goes by the date of its Monday.
pub type Week = time.Date where it.weekday() == 1

// A run of weeks, with both ends included.
pub data Period { first: Week, last: Week } where first <= last

pub fn Period.has(self, week: Week) -> Bool {
  claim result == (@first.day_number() <= week.day_number() <= @last.day_number())

  @first <= week <= @last
}

// Returns none if the calendar ends first.
pub fn consecutive(first: Week, count: Size) -> List<Week>? {
  var found = List<Week>()
  for i in 0..count { found.push(try first.plus_days(7 * i)) }
  found
}

pub fn is_over(week: Week, today: time.Date) -> Bool { time.days_between(week, today) >= 7 }

pub fn check_not_over(week: Week, today: time.Date) {
  if is_over(week, today) { fail Rejection(:past, "the week of {week} is over") }
}

// Runs of days, such as a week or the last three months.
import time { Date }

// Both ends are included.
pub data Period { first: Date, last: Date }

pub fn Period.has(self, day: Date) -> Bool { @first <= day <= @last }

// On March 15, these are December 16 to March 15.
pub fn three_months_to(last: Date) -> Period {
  same_day = last.plus_months(-3) else panic("the clock is past the year 0")
  Period { first: days_after(same_day, 1), last }
}

// The count may be negative.
pub fn days_after(day: Date, count: Int) -> Date {
  day.plus_days(count) else panic("the days that we count from are near the present")
}

// From Monday to Sunday.
pub fn week_of(day: Date) -> Period {
  Period { first: day.monday(), last: days_after(day.monday(), 6) }
}

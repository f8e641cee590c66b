// Runs of days, such as a week or the last three months.
import time { Date }

// Both ends are included.
pub data Period { first: Date, last: Date }

pub fn Period.has(self, day: Date) -> Bool { @first <= day <= @last }

// Says which days count without any arithmetic on dates, so a short month needs no special case. On
// May 31, no day of February is after the 31st, and so the three months begin on March 1.
pub spec fn is_in_three_months_to(last: Date, day: Date) -> Bool {
  months_back = (last.year - day.year) * 12 + last.month - day.month
  (months_back == 0 and day.day <= last.day)
    or 1 <= months_back <= 2
    or (months_back == 3 and day.day > last.day)
}

// On March 15, these are December 16 to March 15.
pub fn three_months_to(last: Date) -> Period {
  claim result.last == last
  claim every day: Date { result.has(day) == is_in_three_months_to(last, day) }

  same_day = last.plus_months(-3) else panic("the clock is past the year 0")
  Period { first: days_after(same_day, 1), last }
}

// The count may be negative.
pub fn days_after(day: Date, count: Int) -> Date {
  claim result.day_number() == day.day_number() + count

  day.plus_days(count) else panic("the days that we count from are near the present")
}

// From Monday to Sunday.
pub fn week_of(day: Date) -> Period {
  claim result.has(day) and result.last.day_number() == result.first.day_number() + 6
  claim result.first == day.monday()

  Period { first: day.monday(), last: days_after(day.monday(), 6) }
}

// Hours would vanish from the chart too soon, or stay too long, if some date had an odd period.
pub proof fn three_months_are_about_ninety_days(last: Date) {
  require last.year > 0  // There are no dates before the year 0 to begin on.
  claim 89 <= last.day_number() - three_months_to(last).first.day_number() + 1 <= 92
}

// As the days pass, hours that have left the chart never come back to it.
pub proof fn three_months_never_move_back(today: Date, later: Date) {
  require today.year > 0 and today <= later
  claim three_months_to(today).first <= three_months_to(later).first
}

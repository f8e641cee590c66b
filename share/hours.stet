// Hours of work. They're exact decimals, so rounding never decides whether work is fragile.

pub type Hours = Decimal(2)

pub const hours_in_a_day: Hours = 24

// Reports are held in memory, and nobody can delete another's. So this keeps one member from
// filling the server. It's enough for a report every half hour, round the clock.
pub const max_reports_a_day = 50

pub type ReportedHours = Hours
  where 0 < it <= hours_in_a_day, "Enter more than 0 hours and at most 24, such as 1.5."

// As in "1,200" or "1.5".
pub fn figure(hours: Hours) -> Text { hours.text().without_trailing_zeros().with_commas() }

// As in "1 hour" or "1.5 hours".
pub fn in_words(hours: Hours) -> Text {
  if hours == 1 { "1 hour" } else { "{figure(hours)} hours" }
}

expect figure(1200) == "1,200" and figure(10.5) == "10.5" and figure(0) == "0"
expect in_words(1) == "1 hour" and in_words(0.25) == "0.25 hours"

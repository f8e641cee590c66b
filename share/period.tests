pub fn date(text: Str) -> Date { Date.parse(text) else panic("that isn't a date") }

fn first_of_three_months(last: Str) -> Text { "{three_months_to(date(last)).first}" }

test "three months begin on the day after the same date three months ago" {
  expect first_of_three_months("2027-03-15") == "2026-12-16"
  expect first_of_three_months("2027-03-31") == "2027-01-01"
  expect first_of_three_months("2027-05-31") == "2027-03-01"
  expect first_of_three_months("2028-05-28") == "2028-02-29"
}

test "the last days of a month begin together if the earlier month was shorter" {
  expect first_of_three_months("2027-05-27") == "2027-02-28"
  expect first_of_three_months("2027-05-{each(28..=31)}") == "2027-03-01"
  expect first_of_three_months("2028-05-{each(29..=31)}") == "2028-03-01"
  expect first_of_three_months("2027-07-{each(30..=31)}") == "2027-05-01"
}

test "a short month's last day reaches back to the same date, and not to a month's end" {
  expect first_of_three_months("2027-02-28") == "2026-11-29"
  expect first_of_three_months("2027-04-30") == "2027-01-31"
}

test "a period has both of its ends, and nothing beyond them" {
  months = three_months_to(date("2027-03-15"))
  expect months.has(date(each("2026-12-16", "2027-01-01", "2027-03-15")))
  expect not months.has(date(each("2026-12-15", "2027-03-16")))
}

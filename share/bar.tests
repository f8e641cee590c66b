pub fn bar_of(reports: [(Str, ReportedHours)]) -> Bar {
  Bar.of(reports.map(((member_id, hours)) => Stint { member_id, hours }))
}

test "exactly half isn't fragile, and the least bit more is" {
  expect not bar_of([("ann", 10), ("bo", 6), ("cy", 4)]).is_fragile()
  expect not bar_of([("ann", 10), ("bo", 10)]).is_fragile()
  expect bar_of([("bo", 6), ("ann", 10.01), ("cy", 4)]).rests_on() == "ann"
}

test "a member's reports are added up before they're compared" {
  bar = bar_of([("bo", 5), ("ann", 2), ("ann", 2), ("ann", 2)])
  expect bar.rests_on() == "ann" and bar.hours_of("ann") == 6 and bar.total() == 11
}

test "a bar doesn't keep the order of its reports" {
  expect bar_of([("cy", 1), ("ann", 2), ("bo", 3), ("ann", 1)]).hours.keys() == ["ann", "bo", "cy"]
}

test "work that nobody did isn't fragile" { expect not Bar.of([]).is_fragile() }

test "what's uncovered and what's left make up the whole bar" {
  bar = bar_of([("ann", 5), ("bo", 3), ("ann", 1), ("cy", 2)])
  away = Set.of([Text("ann"), Text("nobody")])
  expect bar.uncovered(away) == 6 and bar.without(away) == bar_of([("bo", 3), ("cy", 2)])
  expect bar.uncovered(Set()) == 0 and bar.without(Set()) == bar
}

test "the hours over half are just enough to bring a member down to it" {
  expect bar_of([("ann", 15), ("bo", 5)]).hours_over_half("ann") == 5
  expect bar_of([("ann", 15), ("bo", 5)]).hours_over_half("bo") == 0
  expect bar_of([("ann", 10.01), ("bo", 10)]).hours_over_half("ann") == 0.01
}

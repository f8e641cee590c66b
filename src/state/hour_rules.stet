// The rules on members' reports of their hours.
part of state

fn keep_hour_rules(before: State, after: State, edit tx: saved_state.Tx) {
  State { reports, .. } = after

  only_own_hours = reports.all_old_rows(before.reports, row => row.owner == tx.user_id)
    and reports.all_new_values(before.reports, row => row.owner, owner => owner == tx.user_id)
  kept_own_hours = tx.keeps_rule("only a member can change their own hours", only_own_hours)
  proved require kept_own_hours

  are_days_past = reports.all_new_values(
    before.reports,
    row => opened(row).day,
    day => day <= after.today(tx.now),
  )
  kept_days_past = tx.keeps_rule("nobody reports hours for a day that hasn't come", are_days_past)
  proved require kept_days_past

  do_days_fit = reports.all_changes(before.reports, (_, _, new_row) => {
    row = new_row else return true
    after.hours_on(row.owner, opened(row).day) <= hours_in_a_day
  })

  kept_days_fit = tx.keeps_rule("nobody reports more than 24 hours for one day", do_days_fit)
  proved require kept_days_fit

  // This tests only the days that gain a report, so one that's already over can be tidied up.
  are_reports_few = reports.all_new_values(
    before.reports,
    row => (copy row.owner, opened(row).day),
    ((member_id, day)) => after.report_count_on(member_id, day) <= max_reports_a_day,
  )
  kept_reports_few = tx.keeps_rule("nobody saves too many reports for one day", are_reports_few)
  proved require kept_reports_few
}

// A member's own labor sheet, a week at a time.
import icons { Icon }
import locale
import router
import time { Date }
import ../../share/hours { figure, Hours, in_words }
import ../../share/period { days_after, Period }
import ../../src/account
import ../../src/coverage
import ../../src/kinds { Kind }
import ../../src/reports { OwnReport, Week }
import ./copy_week { CopyWeekButton }
import ./layout { Shell }
import ./my_apprenticeships { MyApprenticeships }
import ./my_part { MyPart }
import ./report_dialogs { EditReport, NewReport }
import ./week_chart { WeekChart }
import ./words

view HoursScreen(week: Date? = none) at "/hours" in Shell {
  live sheet = await Server.reports.week(week)
  live all_kinds = await Server.kinds.list()
  live chart = await Server.coverage.chart()
  live my_id = await Server.account.my_id()
  var adding_on: Date? = none
  var editing_id: Text? = none

  // Closes the dialog, and turns to the week that the report is now in.
  fn show_saved(day: Date) {
    @adding_on = none
    @editing_id = none
    if not @sheet.days.has(day) { router.push("/hours?week={day.monday()}") }
  }

  <title>"My hours"</title>
  <header>
    <hgroup>
      <h1>"My hours"</h1>
      <p>"Only you can change these. Others see your totals, and never your notes."</p>
    </hgroup>
    <button class="primary" on.click={@adding_on = min(@sheet.today, @sheet.days.last)}>
      <Icon name={icons.plus}/>
      "Report hours"
    </button>
  </header>
  <MyApprenticeships chart={@chart} my_id={@my_id}/>
  <div class="sheet">
    <div class="card">
      <WeekHeading sheet={@sheet}/>
      for day in @sheet.days.first.through(@sheet.days.last) key day {
        <Day
          day={day}
          sheet={@sheet}
          all_kinds={@all_kinds}
          on.add={@adding_on = day}
          on.edit={@editing_id = value}
        />
      }
    </div>
    <aside class="stack">
      <WeekChart totals={@sheet.recent_weeks} chosen={@sheet.days.first}/>
      <MyPart chart={@chart} my_id={@my_id}/>
    </aside>
  </div>
  if @adding_on is some(day) {
    <NewReport
      day={day}
      all_kinds={@all_kinds}
      on.close={@adding_on = none}
      on.save={show_saved(value)}
    />
  }
  if @sheet.reports.first_where(report => @editing_id == report.id) is some(report) {
    <EditReport
      report={report}
      all_kinds={@all_kinds}
      on.close={@editing_id = none}
      on.save={show_saved(value)}
    />
  }
}

view WeekHeading(sheet: Week) {
  <div class="week-heading">
    <hgroup>
      <h2>{words.span(sheet.days)}</h2>
      <p class="week-total">{in_words(sheet.reports.sum(report => Hours(report.entry.hours)))}</p>
    </hgroup>
    if sheet.days.first.plus_days(-7) is some(previous) {
      <a class="button icon" href="/hours?week={previous}" aria-label="Previous week">
        <Icon name={icons.chevron_left}/>
      </a>
    }
    if sheet.days.last < sheet.today {
      <a
        class="button icon"
        href="/hours?week={days_after(sheet.days.last, 1)}"
        aria-label="Next week"
      >
        <Icon name={icons.chevron_right}/>
      </a>
    } else {
      <button class="icon" aria-label="Next week" disabled>
        <Icon name={icons.chevron_right}/>
      </button>
    }
    <div class="copying"><CopyWeekButton sheet={sheet}/></div>
  </div>
}

view Day(day: Date, sheet: Week, all_kinds: [Kind], on.add, on.edit: Text) {
  live weekday = locale.date(day, :weekday)

  <div class="day" class.today={day == sheet.today} class.ahead={day > sheet.today}>
    <h3>{locale.date(day, :short_weekday)} <small>"{day.day}"</small></h3>
    <div class="reports">
      for report in sheet.reports if report.entry.day == day {
        name =
          all_kinds.first_where(kind => kind.id == report.entry.kind_id)?.details.name else continue
        <button
          class="plain report"
          aria-label="Edit {name} on {@weekday}"
          on.click={on.edit(report.id)}
        >
          <span class="what">{name} <small class="muted">{report.entry.note}</small></span>
          <span class="amount number">"{figure(report.entry.hours)} h"</span>
          <Icon name={icons.pencil}/>
        </button>
      }
    </div>
    if day <= sheet.today {
      <button class="ghost icon" aria-label="Report hours for {@weekday}" on.click={on.add()}>
        <Icon name={icons.plus}/>
      </button>
    }
  </div>
}

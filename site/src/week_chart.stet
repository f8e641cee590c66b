// A column for each of a member's recent weeks, which is also a link to that week.
import locale
import time { Date }
import ../../share/hours { Hours, in_words }
import ../../src/reports { WeekTotal }

pub view WeekChart(totals: [WeekTotal], chosen: Date) {
  live tallest = max(1, totals.map(week => week.hours.units).max() else 0)

  <div class="card stack">
    <h2>"Week by week"</h2>
    <div class="weeks">
      for week in totals key week.monday {
        label = "Week of {locale.date(week.monday, :month_and_day)}: {in_words(week.hours)}"
        <a
          href="/hours?week={week.monday}"
          aria-label={label}
          data-tip="{label}"
          aria-current={if week.monday == chosen { "true" }}
        >
          <span class="column" style.height="{week.hours.units * 100 / @tallest}%"></span>
        </a>
      }
    </div>
    if totals.first() is some(oldest) {
      <p class="axis muted">
        <span>{locale.date(oldest.monday, :month_and_day)}</span>
        <span>"This week"</span>
      </p>
    }
  </div>
}

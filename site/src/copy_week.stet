// The button that copies the week before onto a member's sheet.
import icons { Icon }
import locale
import widgets/dialog
import widgets/toasts
import ../../share/hours { hours_in_a_day, in_words, max_reports_a_day }
import ../../share/period { Period }
import ../../src/copying { Outcome, Reason }
import ../../src/reports { Week }
import ./words

pub view CopyWeekButton(sheet: Week) {
  <button
    disabled={not sheet.has_reports_the_week_before}
    on.click={await ask_and_copy(sheet.days)}
  >
    <Icon name={icons.copy_plus}/>
    "Copy the week before"
  </button>
}

// This copies onto the week that it asked about, even if a new one has begun meanwhile.
fn ask_and_copy(days: Period) {
  if await dialog.confirm(
    "Copy the week before?",
    detail: "Your reports from that week will be copied to the same weekdays of {words.span(days)}, without their notes.",
    accept: "Copy them",
  ) {
    outcome = await Server.copying.copy_week_before(days.first)
    if outcome.left_out.is_empty() {
      toasts.show(summary(outcome), kind: :success)
    } else {
      toasts.show(summary(outcome), duration: 20s)  // There's more to read.
    }
  }
}

fn summary(outcome: Outcome) -> Text {
  copied = if outcome.copied == 0 {
    "Nothing was copied."
  } else {
    "Copied {outcome.copied.with_noun("report", "reports")} ({in_words(outcome.hours)})."
  }

  if outcome.left_out.is_empty() { copied } else { "{copied} {omissions(outcome.left_out)}" }
}

fn omissions(left_out: [Reason]) -> Text {
  total = "{left_out.size.with_noun("was", "were")} left out"
  reasons = Reason.all.filter(reason => left_out.has(reason))
  if reasons is [only] { return "{total} because {why(only, left_out.size)}." }
  parts = reasons.map(reason => {
    count = left_out.count(it => it == reason)
    "{count} because {why(reason, count)}"
  })

  "{total}: {locale.list(parts)}."
}

table why(reason: Reason, count: Int) -> Text {
  :retired          | 1 => "its work is retired"
  :retired          | _ => "their work is retired"
  :already_there    | 1 => "its day already had that work"
  :already_there    | _ => "their days already had that work"
  :not_yet          | 1 => "its day hasn't come yet"
  :not_yet          | _ => "their days haven't come yet"
  :too_old          | 1 => "its day is a year or more ago"
  :too_old          | _ => "their days are a year or more ago"
  :too_many_reports | _ => "a day takes only {max_reports_a_day} reports"
  :too_many_hours   | _ => "a day has only {in_words(hours_in_a_day)}"
}

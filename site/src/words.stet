// Wording that several screens share.
import locale
import ../../share/period { Period }

// As in "Dec 2 – Mar 1, 2027".
pub fn span(period: Period) -> Text {
  "{locale.date(period.first, :month_and_day)} – {locale.date(period.last)}"
}

// Wording that several screens share.
import locale
import ../../share/chart { Member }
import ../../share/period { Period }

// As in "Feb 22 – Feb 28, 2027". The first day has its year too if that's different.
pub fn span(period: Period) -> Text {
  is_one_year = period.first.year == period.last.year
  first = locale.date(period.first, if is_one_year { :month_and_day } else { :medium })
  "{first} – {locale.date(period.last)}"
}

pub fn by_name(take members: List<Member>) -> List<Member> {
  locale.sort_by(edit members, member => copy member.name)
  members
}

pub fn with_standing(member: Member) -> Text {
  if member.has_left { "{member.name} (has left)" } else { member.name }
}

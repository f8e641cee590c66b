// What every member may see of an apprenticeship. A form shows the message that follows each
// `where`.
import time { Date }
import ./hours { figure, Hours, in_words }
import ./period { days_after }

pub type Goal = Hours
  where 0 < it <= 500, "Enter more than 0 hours and at most 500, with up to two decimals."

pub type Weeks = Int where 1 <= it <= 52, "Enter from 1 to 52 whole weeks."

// What a planner proposes.
pub data Terms { learner_id: Text, teacher_id: Text, goal: Goal, weeks: Weeks }

pub fn Terms.involves(self, member_id: Str) -> Bool {
  member_id == @learner_id or member_id == @teacher_id
}

// `hours` are the learner's, from the starting day through today.
pub data Progress { hours: Hours, due: Date, is_overdue: Bool }

pub fn Progress.of(terms: Terms, started: Date, today: Date, hours: Hours) -> Progress {
  claim result.hours == hours and result.due.day_number() == started.day_number() + 7 * terms.weeks
  claim result.is_overdue == (today.day_number() > result.due.day_number() and hours < terms.goal)

  due = days_after(started, 7 * terms.weeks)
  Progress { hours, due, is_overdue: today > due and hours < terms.goal }
}

// As in "6.5 of 10 hours".
pub fn Progress.toward(self, goal: Goal) -> Text { "{figure(@hours)} of {in_words(goal)}" }

// `waiting_for` has the ids of those who have yet to agree. There's progress once both have.
pub data Apprenticeship { key id: Text, terms: Terms, waiting_for: List<Text>, progress: Progress? }

// Someone whom their teacher signed off on this day.
pub data Trained { key member_id: Text, teacher_id: Text, day: Date }

// What every member may see of an apprenticeship. A form shows the message that follows each
// `where`.
import ./hours { Hours }

pub type Goal = Hours
  where 0 < it <= 500, "Enter more than 0 hours and at most 500, with up to two decimals."

pub type Weeks = Int where 1 <= it <= 52, "Enter from 1 to 52 whole weeks."

// What a planner proposes.
pub data Terms { learner_id: Text, teacher_id: Text, goal: Goal, weeks: Weeks }

pub data Apprenticeship { key id: Text, terms: Terms }

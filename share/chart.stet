// What every member may see of the community's work.
import ./bar { Bar }
import ./hours { Hours }
import ./period { Period }
import ./work { KindDetails }

// Someone who has left still has their hours, but is always away.
pub data Member { key id: Text, name: Text, has_left: Bool = false }

pub data Work { key id: Text, details: KindDetails, bar: Bar, learner_ids: List<Text> }

// The learners who have done the most come first. The person on whom the work rests isn't one,
// even if they still have it marked, since they can't cover for themselves.
pub fn Work.learners(self) -> List<Text> {
  mainstay = @bar.rests_on()
  @learner_ids.filter(id => mainstay != id).sorted_by(id => -@bar.hours_of(id).units)
}

// `members` has everyone who did any of the work or would like to learn it.
pub data Chart { period: Period, members: Map<Text, Member>, work: List<Work> }

pub fn Chart.name_of(self, member_id: Str) -> Text {
  @members.get(member_id)?.name else panic("the chart has every member that it mentions")
}

pub fn Chart.total(self) -> Hours { @work.sum(work => work.bar.total()) }

// The members who have hours on the chart.
pub fn Chart.workers(self) -> List<Member> {
  @members.values().filter(member => @work.any(work => work.bar.hours.has(member.id)))
}

// Fragile work comes first, and within each group, the work that leans most on one person.
pub fn Chart.by_concern(self) -> List<Work> {
  @work.sorted_by(work => {
    largest = work.bar.hours.values().max() else 0
    (not work.bar.is_fragile(), -millionths(largest, work.bar.total()))
  })
}

fn millionths(part: Hours, whole: Hours) -> Int {
  if whole == 0 { 0 } else { part.units * 1_000_000 / whole.units }
}

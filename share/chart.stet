// What every member may see of the community's work.
import ./bar { Bar }
import ./hours { Hours }
import ./period { Period }
import ./work { KindDetails }

// Someone who has left still has their hours, but is always away.
pub data Member { key id: Text, name: Text, has_left: Bool = false }

pub data Work { key id: Text, details: KindDetails, bar: Bar, learner_ids: List<Text> }

// The learners who have done the most come first. The person on whom the work rests isn't one,
// even if they still have it marked, since they can't cover for themselves.
pub fn Work.learners(self) -> List<Text> {
  mainstay = @bar.rests_on()
  @learner_ids.filter(id => mainstay != id).sorted_by(id => -@bar.hours_of(id).units)
}

// `members` has everyone who did any of the work or would like to learn it.
pub data Chart { period: Period, members: Map<Text, Member>, work: List<Work> }

pub fn Chart.name_of(self, member_id: Str) -> Text {
  @members.get(member_id)?.name else panic("the chart has every member that it mentions")
}

pub fn Chart.total(self) -> Hours { @work.sum(work => work.bar.total()) }

// The members who have hours on the chart.
pub fn Chart.workers(self) -> List<Member> {
  @members.values().filter(member => @work.any(work => work.bar.hours.has(member.id)))
}

pub fn Chart.resting_on(self, member_id: Str) -> List<Work> {
  @work.filter(work => work.bar.rests_on() == member_id)
}

// The members who are ticked, and those who have left.
pub fn Chart.absent(self, ticked: Set<Text>) -> Set<Text> {
  Set.of(@members.keys().filter(id => ticked.has(id) or @members.get(id)?.has_left == true))
}

// While anyone is ticked, the work that would lose the largest share comes first. Next comes
// fragile work, and then the work that leans most on one person.
pub fn Chart.by_concern(self, ticked: Set<Text>) -> List<Work> {
  absent = if ticked.is_empty() { Set<Text>() } else { @absent(ticked) }
  @work.sorted_by(work => {
    (total, largest) = (work.bar.total(), work.bar.hours.values().max() else 0)
    lost = millionths(work.bar.uncovered(absent), total)
    (-lost, not work.bar.is_fragile(), -millionths(largest, total))
  })
}

fn millionths(part: Hours, whole: Hours) -> Int {
  if whole == 0 { 0 } else { part.units * 1_000_000 / whole.units }
}

// What every member may see of the community's work.
import json { Json }
import ./bar { Bar }
import ./hours { Hours }
import ./period { Period }
import ./work { KindDetails }

// Someone who has left still has their hours, but is always away.
pub data Member { key id: Text, name: Text, has_left: Bool = false }

pub data Work { key id: Text, details: KindDetails, bar: Bar, learner_ids: List<Text> }

// Everyone who did the work or would like to learn it.
pub fn Work.member_ids(self) -> List<Text> {
  claim every member_id, _ in @bar.hours { result.has(member_id) }
  claim every member_id in @learner_ids { result.has(member_id) }

  @bar.hours.keys() + @learner_ids
}

// The learners who have done the most come first. The person on whom the work rests isn't one,
// even if they still have it marked, since they can't cover for themselves.
pub fn Work.learners(self) -> List<Text> {
  claim every id in result { @learner_ids.has(id) }

  mainstay = @bar.rests_on()
  @learner_ids.filter(id => mainstay != id).sorted_by(id => -@bar.hours_of(id).units)
}

pub fn Work.needs_a_learner(self, absent: Set<Text>) -> Bool {
  is_at_risk = @bar.is_fragile() or @bar.uncovered(absent) * 2 > @bar.total()
  is_at_risk and @learners().all(id => absent.has(id))
}

pub type Chart {
  pub readonly period: Period,
  pub readonly members: Map<Text, Member>,
  pub readonly work: List<Work>,
}
  // The chart can name everyone who did any of the work or would like to learn it.
  // allow(slow-guard): it looks up each of those once, in a reply from our own server.
  claim every work in @work { are_all_named(work, @members) }

pub Chart is Json

pub fn Chart.new(period: Period, take members: Map<Text, Member>, take work: List<Work>) -> Chart {
  proved require every each_work in work { are_all_named(each_work, members) }

  Chart { period, members, work }
}

pub fn are_workers_named(bar: Bar, members: Map<Text, Member>) -> Bool {
  bar.hours.all((member_id, _) => members.has(member_id))
}

pub fn are_all_named(work: Work, members: Map<Text, Member>) -> Bool {
  are_workers_named(work.bar, members) and work.learner_ids.all(member_id => members.has(member_id))
}

pub fn Chart.name_of(self, member_id: Str) -> Text {
  proved require @members.has(member_id)

  @members[member_id].name
}

pub fn Chart.total(self) -> Hours { @work.sum(work => work.bar.total()) }

pub fn Chart.uncovered(self, absent: Set<Text>) -> Hours {
  @work.sum(work => work.bar.uncovered(absent))
}

// The members who have hours on the chart.
pub fn Chart.workers(self) -> List<Member> {
  @members.values().filter(member => @work.any(work => work.bar.hours.has(member.id)))
}

pub fn Chart.resting_on(self, member_id: Str) -> List<Work> {
  @work.filter(work => work.bar.rests_on() == member_id)
}

// The members who are ticked, and those who have left.
pub fn Chart.absent(self, ticked: Set<Text>) -> Set<Text> {
  Set.of(@members.keys().filter(id => ticked.has(id) or @members.get(id)?.has_left == true))
}

// While anyone is ticked, the work that would lose the largest share comes first. Next comes
// fragile work, and then the work that leans most on one person.
pub fn Chart.by_concern(self, ticked: Set<Text>) -> List<Work> {
  claim is_permutation(result, @work)

  absent = if ticked.is_empty() { Set<Text>() } else { @absent(ticked) }
  @work.sorted_by(work => {
    (total, largest) = (work.bar.total(), work.bar.hours.values().max() else 0)
    lost = millionths(work.bar.uncovered(absent), total)
    (-lost, not work.bar.is_fragile(), -millionths(largest, total))
  })
}

fn millionths(part: Hours, whole: Hours) -> Int {
  if whole == 0 { 0 } else { part.units * 1_000_000 / whole.units }
}

// What every member may see of the community's work.
import json { Json }
import ./apprenticeship { Apprenticeship }
import ./bar { Bar, has_mainstay, held_by, units_in }
import ./hours { Hours }
import ./period { Period }
import ./work { KindDetails }

// Someone who has left still has their hours, but is always away.
pub data Member { key id: Text, name: Text, has_left: Bool = false }

// `learner_ids` has those who have marked the work, and `trained_ids` those who are trained in it.
// Someone may be in both, and neither has anyone who has left.
pub data Work {
  key id: Text,
  details: KindDetails,
  bar: Bar,
  learner_ids: List<Text>,
  trained_ids: List<Text>,
  apprenticeships: List<Apprenticeship>,  // those that are open
}

// Everyone who did the work, would like to learn it, is trained, or is in an apprenticeship for it.
pub fn Work.member_ids(self) -> List<Text> {
  claim every member_id, _ in @bar.hours { result.has(member_id) }
  claim every member_id in @learner_ids { result.has(member_id) }
  claim every member_id in @trained_ids { result.has(member_id) }
  claim every it in @apprenticeships {
    result.has(it.terms.learner_id) and result.has(it.terms.teacher_id)
  }

  @bar.hours.keys()
    + @learner_ids
    + @trained_ids
    + @apprenticeships.map(it => copy it.terms.learner_id)
    + @apprenticeships.map(it => copy it.terms.teacher_id)
}

// The learners who have done the most come first. The person on whom the work rests isn't one,
// even if they still have it marked, since they can't cover for themselves. Nor is anyone who is
// trained.
pub fn Work.learners(self) -> List<Text> {
  claim is_permutation(
    result,
    @learner_ids.filter(id => @bar.rests_on() != id and not @trained_ids.has(id)),
  )
  claim every id: Text {
    result.has(id) == (@learner_ids.has(id) and @bar.rests_on() != id and not @trained_ids.has(id))
  }

  claim every i in 1..result.size { @bar.hours_of(result[i - 1]) >= @bar.hours_of(result[i]) }

  mainstay = @bar.rests_on()
  @learner_ids
    .filter(id => mainstay != id and not @trained_ids.has(id))
    .sorted_by(id => -@bar.hours_of(id).units)
}

// Those who are trained, apart from the person on whom the work rests.
pub fn Work.can_cover(self) -> List<Text> {
  claim every id: Text {
    result.has(id) == (@trained_ids.has(id) and @bar.rests_on() != id)
  }

  mainstay = @bar.rests_on()
  @trained_ids.filter(id => mainstay != id)
}

// Whether this member is the learner in an open apprenticeship.
pub fn Work.has_apprentice(self, member_id: Str) -> Bool {
  @apprenticeships.any(it => it.terms.learner_id == member_id)
}

pub fn Work.needs_a_learner(self, absent: Set<Text>) -> Bool {
  spec would_lose_most = 2 * held_by(@bar.hours, absent) > units_in(@bar)
  spec has_cover = any id: Text {
    (@learner_ids.has(id) or @trained_ids.has(id)) and not absent.has(id) and @bar.rests_on() != id
  }

  claim result == ((has_mainstay(@bar) or would_lose_most) and not has_cover)

  is_at_risk = @bar.is_fragile() or @bar.uncovered(absent) * 2 > @bar.total()
  is_at_risk and @learners().all(id => absent.has(id)) and @can_cover().all(id => absent.has(id))
}

pub type Chart {
  pub readonly period: Period,
  pub readonly members: Map<Text, Member>,
  pub readonly work: List<Work>,
}
  // The chart can name everyone who has a part in any of the work.
  // allow(slow-guard): it looks up each of those once, in a reply from our own server.
  claim every work in @work { are_all_named(work, @members) }

pub Chart is Json

pub fn Chart.new(period: Period, take members: Map<Text, Member>, take work: List<Work>) -> Chart {
  proved require every each_work in work { are_all_named(each_work, members) }

  Chart { period, members, work }
}

// One kind of work, with a chart that can name everyone who has a part in it. A view takes this in
// place of a `require`, since a release can't use a claim to prove one of those in the page.
pub type NamedWork { pub readonly work: read Work, pub readonly chart: read Chart }
  claim are_all_named(@work, @chart.members)

pub fn NamedWork.new(work: Work, chart: Chart) -> NamedWork {
  proved require are_all_named(work, chart.members)

  NamedWork { work, chart }
}

pub fn are_workers_named(bar: Bar, members: Map<Text, Member>) -> Bool {
  bar.hours.all((member_id, _) => members.has(member_id))
}

pub fn is_pair_named(apprenticeship: Apprenticeship, members: Map<Text, Member>) -> Bool {
  members.has(apprenticeship.terms.learner_id) and members.has(apprenticeship.terms.teacher_id)
}

pub fn are_all_named(work: Work, members: Map<Text, Member>) -> Bool {
  are_workers_named(work.bar, members)
    and work.learner_ids.all(member_id => members.has(member_id))
    and work.trained_ids.all(member_id => members.has(member_id))
    and work.apprenticeships.all(it => is_pair_named(it, members))
}

// This is how the page gets anyone's name from their id. The view that draws the name calls it, and
// proves that it's there by the claims on the Chart, NamedWork or Detail that it was given.
pub fn Chart.member(self, member_id: Str) -> read Member {
  proved require @members.has(member_id)

  @members[member_id]
}

pub fn Chart.total(self) -> Hours { @work.sum(work => work.bar.total()) }

pub fn Chart.uncovered(self, absent: Set<Text>) -> Hours {
  @work.sum(work => work.bar.uncovered(absent))
}

// The members who have hours on the chart.
pub fn Chart.workers(self) -> List<Member> {
  @members.values().filter(member => @work.any(work => work.bar.hours.has(member.id)))
}

pub fn Chart.resting_on(self, member_id: Str) -> List<Work> {
  @work.filter(work => work.bar.rests_on() == member_id)
}

pub spec fn is_absent(chart: Chart, ticked: Set<Text>, id: Text) -> Bool {
  chart.members.get(id) is some(member) and (member.has_left or ticked.has(id))
}

// The members who are ticked, and those who have left.
pub fn Chart.absent(self, ticked: Set<Text>) -> Set<Text> {
  claim every id: Text { result.has(id) == is_absent(self, ticked, id) }

  Set.of(@members.keys().filter(id => ticked.has(id) or @members.get(id)?.has_left == true))
}

// While anyone is ticked, the work that would lose the largest share comes first. Next comes
// fragile work, and then the work that leans most on one person.
pub fn Chart.by_concern(self, ticked: Set<Text>) -> List<Work> {
  claim is_permutation(result, @work)
  claim every j in 0..result.size {
    every i in 0..j { may_come_before(self, ticked, result[i].bar, result[j].bar) }
  }

  absent = if ticked.is_empty() { Set<Text>() } else { @absent(ticked) }
  prove every work in @work {
    share_lost(self, ticked, work.bar) == in_millionths(held_by(work.bar.hours, absent), work.bar)
  }

  @work.sorted_by(work => concern(work.bar, absent))
}

fn concern(bar: Bar, absent: Set<Text>) -> (Int, Bool, Int) {
  claim result
    == (-in_millionths(held_by(bar.hours, absent), bar), not has_mainstay(bar), -largest_share(bar))

  (total, largest) = (bar.total(), bar.hours.values().max() else 0)
  (-millionths(bar.uncovered(absent), total), not bar.is_fragile(), -millionths(largest, total))
}

spec fn may_come_before(chart: Chart, ticked: Set<Text>, first: Bar, second: Bar) -> Bool {
  (lost, other_lost) = (share_lost(chart, ticked, first), share_lost(chart, ticked, second))
  if lost != other_lost { return lost > other_lost }
  if has_mainstay(first) != has_mainstay(second) { return has_mainstay(first) }
  largest_share(first) >= largest_share(second)
}

spec fn share_lost(chart: Chart, ticked: Set<Text>, bar: Bar) -> Int {
  in_millionths(hours_lost(chart, ticked, bar), bar)
}

spec fn hours_lost(chart: Chart, ticked: Set<Text>, bar: Bar) -> Int {
  bar.hours.entry_list()
    .sum(entry => if not ticked.is_empty() and is_absent(chart, ticked, entry.key) {
      entry.value.units
    } else {
      0
    })
}

spec fn largest_share(bar: Bar) -> Int {
  in_millionths((bar.hours.values().max() else 0).units, bar)
}

spec fn in_millionths(units: Int, bar: Bar) -> Int {
  opaque
  if units_in(bar) == 0 { 0 } else { units * 1_000_000 / units_in(bar) }
}

fn millionths(part: Hours, whole: Hours) -> Int {
  if whole == 0 { 0 } else { part.units * 1_000_000 / whole.units }
}

// The worst mistake would be to say nothing when nobody who could do the work would be there.
pub proof fn deserted_work_needs_a_learner(work: Work, absent: Set<Text>) {
  require units_in(work.bar) > 0
  require every member_id, _ in work.bar.hours { absent.has(member_id) }
  require every member_id in work.learner_ids { absent.has(member_id) }
  require every member_id in work.trained_ids { absent.has(member_id) }
  claim work.needs_a_learner(absent)
}

// Nor may someone hide that work rests on them, by marking it as one that they'd like to learn or
// by being trained in it.
pub proof fn nobody_covers_for_themselves(work: Work, absent: Set<Text>, member_id: Text) {
  require work.bar.rests_on() == member_id
  require every learner_id in work.learner_ids { learner_id == member_id }
  require every trained_id in work.trained_ids { trained_id == member_id }
  claim work.needs_a_learner(absent) and work.learners().is_empty() and work.can_cover().is_empty()
}

// A planner who reads only the top of the chart mustn't miss fragile work.
pub proof fn fragile_work_comes_first(chart: Chart, ticked: Set<Text>) {
  require ticked.is_empty()
  claim if chart.by_concern(ticked) returns shown {
    every j in 0..shown.size {
      every i in 0..j { has_mainstay(shown[i].bar) or not has_mainstay(shown[j].bar) }
    }
  }
}

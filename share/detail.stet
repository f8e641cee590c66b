// What every member may see of one kind of work.
import json { Json }
import time { Date }
import ./apprenticeship { Trained }
import ./bar { Bar }
import ./chart { are_workers_named, Chart, Member, NamedWork, Work }
import ./period { Period }

pub data Quarter { period: Period, bar: Bar }

// The chart has just this kind of work. `earlier` has the rest of the year, with the latest first.
// `trained` includes those who have left.
pub type Detail {
  pub readonly chart: Chart,
  pub readonly is_retired: Bool,
  pub readonly wished_since: Map<Text, Date>,
  pub readonly earlier: List<Quarter>,
  pub readonly trained: List<Trained>,
}
  // A release needs the `where` to prove an index in the page, and the claim says it never fails.
  where chart.work.size == 1
  claim @chart.work.size == 1
  // allow(slow-guard): it looks up each worker once, in a reply from our own server.
  claim every quarter in @earlier { are_workers_named(quarter.bar, @chart.members) }
  // allow(slow-guard): it looks up each trained member and their teacher once, in that reply too.
  claim every it in @trained { are_both_named(it, @chart.members) }

pub fn are_both_named(trained: Trained, members: Map<Text, Member>) -> Bool {
  members.has(trained.member_id) and members.has(trained.teacher_id)
}

pub Detail is Json

pub fn Detail.new(
  take chart: Chart,
  is_retired: Bool,
  take wished_since: Map<Text, Date>,
  take earlier: List<Quarter>,
  take trained: List<Trained>,
) -> Detail {
  proved require chart.work.size == 1
  proved require every quarter in earlier { are_workers_named(quarter.bar, chart.members) }
  proved require every it in trained { are_both_named(it, chart.members) }

  Detail { chart, is_retired, wished_since, earlier, trained }
}

// The one kind of work that this is about.
pub fn Detail.work(self) -> read Work { @chart.work[0] }

pub fn Detail.named(self) -> NamedWork { NamedWork(@work(), @chart) }

// What every member may see of one kind of work.
import json { Json }
import time { Date }
import ./bar { Bar }
import ./chart { are_workers_named, Chart }
import ./period { Period }

pub data Quarter { period: Period, bar: Bar }

// The chart has just this kind of work. `earlier` has the rest of the year, with the latest first.
pub type Detail {
  pub readonly chart: Chart,
  pub readonly is_retired: Bool,
  pub readonly wished_since: Map<Text, Date>,
  pub readonly earlier: List<Quarter>,
}
  claim @chart.work.size == 1
  // allow(slow-guard): it looks up each worker once, in a reply from our own server.
  claim every quarter in @earlier { are_workers_named(quarter.bar, @chart.members) }

pub Detail is Json

pub fn Detail.new(
  take chart: Chart,
  is_retired: Bool,
  take wished_since: Map<Text, Date>,
  take earlier: List<Quarter>,
) -> Detail {
  proved require chart.work.size == 1
  proved require every quarter in earlier { are_workers_named(quarter.bar, chart.members) }

  Detail { chart, is_retired, wished_since, earlier }
}

// What every member may see of the community's work.
import ./bar { Bar }
import ./period { Period }
import ./work { KindDetails }

// Someone who has left still has their hours, but is always away.
pub data Member { key id: Text, name: Text, has_left: Bool = false }

pub data Work { key id: Text, details: KindDetails, bar: Bar, learner_ids: List<Text> }

// `members` has everyone who did any of the work or would like to learn it.
pub data Chart { period: Period, members: Map<Text, Member>, work: List<Work> }

pub fn Chart.name_of(self, member_id: Str) -> Text {
  @members.get(member_id)?.name else panic("the chart has every member that it mentions")
}

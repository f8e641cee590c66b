// The community's name, and the time zone that says when its day begins.
import calls { Edit }
import time { Date }
import tzdata
import server/backend { Now, Staff, User }
import ./state { Community, CommunityName, State }

pub data Settings { name: CommunityName, time_zone: Text? }

fn shown(saved: Community) -> Settings { Settings { name: saved.name, time_zone: saved.time_zone } }

export query settings(_: User, db: State) -> Settings { shown(db.community) }

export query today(_: User, db: State, now: Now) -> Date { db.today(now) }

export query time_zones(_: Staff) -> List<Text> { tzdata.names() }

export mutation update(_: Staff, edit db: State, change: Edit<Settings>) -> Settings {
  changed = change.over(shown(db.community))
  if changed.time_zone is some(name) and tzdata.load(name) is none {
    fail calls.invalid("Choose a time zone from the list.", field: "time_zone")
  }

  db.community = Community { name: changed.name, time_zone: changed.time_zone }
  changed
}

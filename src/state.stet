// What the server saves. Rows are held in memory, and each change is synced to a log on disk before
// the reply is sent. `State.rules` leads to every rule, and most are in this module's parts.
import time { Date }
import tzdata
import unicode
import server/members
import server/private_rows { Private }
import server/saved_state
import server/store
import ../share/apprenticeship { Goal, Terms, Weeks }
import ../share/hours { Hours, hours_in_a_day, max_reports_a_day, ReportedHours }
import ../share/period { Period }
import ../share/work { KindDetails, Remark }
import ./naming { is_legible, look_of }
import ./roles { Role }
import ./tally

part state/apprenticeship_rules, state/hour_rules, state/name_rules, state/report_searches

// A form shows the message that follows each `where`.
pub type UserName = Text
  where not it.is_blank() and it.char_count() <= 100, "Enter a name of up to 100 characters."

pub type CommunityName = Text
  where not it.is_blank() and it.char_count() <= 40, "Enter a name of up to 40 characters."

// With no time zone, the days are those of UTC.
pub data Community { name: CommunityName = "Many Hands", time_zone: Text? = none }

// A kind of work. One that's no longer needed is retired and not deleted, so its hours stay.
pub data Kind { details: KindDetails, is_retired: Bool = false }

// This doesn't go by `look_of`, since the store wouldn't open if two saved kinds shared a key.
pub data KindIndexes { name: store.Index<Text> }

pub KindIndexes is store.Indexes<Text, Kind> {
  fn add_keys(edit self, _id: Text, kind: Kind) {
    @name.add_unique(unicode.name_key(kind.details.name))
  }
}

// Some hours that one member worked. It's saved as a Private row, whose owner is that member.
pub data Report { kind_id: Text, day: Date, hours: ReportedHours, note: Remark }

// The fields are private, since a search of one would tell of others' reports.
pub type ReportIndexes {
  member_and_day: store.Index<(Text, Date)>,
  kind_and_week: store.Index<(Text, Int)>,
  kind_and_member: store.Index<(Text, Text)>,
}

pub ReportIndexes is store.Indexes<Text, Private<Report>> {
  fn add_keys(edit self, _id: Text, stored: Private<Report>) {
    report = stored.read_for_index(@member_and_day)
    @member_and_day.add((stored.owner, report.day))
    @kind_and_week.add((report.kind_id, week_number(report.day)))
    @kind_and_member.add((report.kind_id, stored.owner))
  }
}

// Counts runs of seven days, from January 1, 1970.
pub fn week_number(day: Date) -> Int { day.day_number().floor_div(7) }

// A saved report with its id.
pub type ReportRow = (Text, Private<Report>)

// A member's wish to learn a kind of work.
pub data Wish { since: Date }

// A kind's id and a learner's.
pub type PairingKey = (Text, Text)

pub type Stage = proposed | learner_agreed | teacher_agreed | running(started: Date)

// An open apprenticeship. One that ends is removed. Each proposal has an id of its own, so a late
// answer to one can't be taken for the next.
pub data Pairing { id: Text, teacher_id: Text, goal: Goal, weeks: Weeks, stage: Stage = :proposed }

pub fn Pairing.terms(self, key: PairingKey) -> Terms {
  Terms { learner_id: key.1, teacher_id: @teacher_id, goal: @goal, weeks: @weeks }
}

pub fn is_in_pair(member_id: Str, key: PairingKey, pairing: Pairing) -> Bool {
  member_id == key.1 or member_id == pairing.teacher_id
}

pub data PairingIndexes { id: store.Index<Text> }

pub PairingIndexes is store.Indexes<PairingKey, Pairing> {
  fn add_keys(edit self, _key: PairingKey, pairing: Pairing) { @id.add_unique(pairing.id) }
}

// The mark that a teacher's sign-off leaves.
pub data Training { teacher_id: Text, day: Date }

pub type State {
  pub community: Community = Community {},
  // By user id. Show these to others, and not email addresses.
  pub names: store.Table<Text, UserName> = store.Table(),
  // when each member who has left did so
  pub departures: store.Table<Text, Moment> = store.Table(),
  pub kinds: store.Table<Text, Kind, store.InMemory, KindIndexes> = store.Table(),  // by id
  pub reports: store.Table<Text, Private<Report>, store.InMemory, ReportIndexes> = store.Table(),
  pub wishes: store.Table<(Text, Text), Wish> = store.Table(),  // by kind, and then by member
  pub pairings: store.Table<PairingKey, Pairing, store.InMemory, PairingIndexes> = store.Table(),
  pub trainings: store.Table<PairingKey, Training> = store.Table(),
}

pub State is store.Tables

// The date where the community lives, which may not be the server's or a traveler's.
pub fn State.today(self, now: Moment) -> Date {
  tzdata.load(@community.time_zone else "UTC")?.to_local(now).date else time.date(now)
}

pub const database = saved_state.Database<State>.new()

// Users sign in with an email address that they've shown is theirs. Their session is in a cookie.
pub const store_options: saved_state.Options = saved_state.Options {
  members: members.Options {
    token_transport: :cookie,
    names: :confirmed_emails,
    // This lets one admin remove another who has left.
    top_role: Role.admin.rank(),
  },
}

pub State is saved_state.Stored {
  keeps_members = true
  keeps_jobs = true
  staff_role = Role.planner.rank()  // The lowest rank for an export that takes `Staff`.

  // This runs after every change, and if a rule is broken, nothing is saved. Each `proved require`
  // has `stet prove` show that no mutation ever breaks that rule.
  fn rules(before: State, after: State, edit tx: saved_state.Tx) {
    // A new table won't compile until it's listed here, as a reminder to give it rules.
    State {
      community: _,
      names: _,
      departures: _,
      kinds: _,
      reports: _,
      wishes,
      pairings: _,
      trainings: _,
    } = after

    keep_planner_rules(before, after, edit tx)
    keep_name_rules(before, after, edit tx)
    keep_hour_rules(before, after, edit tx)
    keep_apprenticeship_rules(before, after, edit tx)
    keep_trained_mark_rules(before, after, edit tx)

    // Wishes have just this one rule.
    only_own_wishes = wishes.all_changes(before.wishes, (key, _, _) => key.1 == tx.user_id)
    kept_own_wishes = tx.keeps_rule("only a member can change their own wishes", only_own_wishes)
    proved require kept_own_wishes
  }

  // These run after every change too, and on all the rows when a new release starts.
  fn invariants(before: State, after: State, edit checks: saved_state.Checks) {
    keep_apprenticeship_invariants(before, after, edit checks)

    proved require if before.is_valid() and checks.have_passed() { after.is_valid() }
  }
}

fn is_by_planner(tx: saved_state.Tx) -> Bool { tx.role >= Role.planner.rank() }

fn keep_planner_rules(before: State, after: State, edit tx: saved_state.Tx) {
  State { community, departures, kinds, .. } = after
  is_planner = is_by_planner(tx)

  planners_keep_settings = is_planner or community == before.community
  kept_settings = tx.keeps_rule("only a planner can change the settings", planners_keep_settings)
  proved require kept_settings

  planners_keep_departures = departures.all_changes(before.departures, (_, _, _) => is_planner)
  kept_departures = tx.keeps_rule("only a planner can say who has left", planners_keep_departures)
  proved require kept_departures

  planners_keep_kinds =
    kinds.all_changes(before.kinds, (_, _, kind) => { is_planner and kind is not none })

  kept_kinds = tx.keeps_rule(
    "only a planner can change a kind of work, and nobody can delete one",
    planners_keep_kinds,
  )
  proved require kept_kinds
}

// What the server saves, and the rules that it follows. Rows are held in memory, and each change is
// synced to a log on disk before the reply is sent.
import time { Date }
import tzdata
import unicode
import server/members
import server/private_rows { Private }
import server/saved_state
import server/store
import ../share/apprenticeship { Goal, Terms, Weeks }
import ../share/hours { Hours, hours_in_a_day, ReportedHours }
import ../share/period { Period }
import ../share/work { KindDetails, Remark }
import ./naming { is_legible, look_of }
import ./roles { Role }
import ./tally

part state/report_searches

// A form shows the message that follows each `where`.
pub type UserName = Text
  where not it.is_blank() and it.char_count() <= 100, "Enter a name of up to 100 characters."

pub type CommunityName = Text
  where not it.is_blank() and it.char_count() <= 40, "Enter a name of up to 40 characters."

// With no time zone, the days are those of UTC.
pub data Community { name: CommunityName = "Many Hands", time_zone: Text? = none }

// A kind of work. One that's no longer needed is retired and not deleted, so its hours stay.
pub data Kind { details: KindDetails, is_retired: Bool = false }

// This doesn't go by `look_of`, since the store wouldn't open if two saved kinds shared a key.
pub data KindIndexes { name: store.Index<Text> }

pub KindIndexes is store.Indexes<Text, Kind> {
  fn add_keys(edit self, _id: Text, kind: Kind) {
    @name.add_unique(unicode.name_key(kind.details.name))
  }
}

// Some hours that one member worked. It's saved as a Private row, whose owner is that member.
pub data Report { kind_id: Text, day: Date, hours: ReportedHours, note: Remark }

// Reports are held in memory, and nobody can delete another's. So this keeps one member from
// filling the server. It's enough for a report every half hour, round the clock.
pub const max_reports_a_day = 50

// The fields are private, since a search of one would tell of others' reports.
pub type ReportIndexes {
  member_and_day: store.Index<(Text, Date)>,
  kind_and_week: store.Index<(Text, Int)>,
  kind_and_member: store.Index<(Text, Text)>,
}

pub ReportIndexes is store.Indexes<Text, Private<Report>> {
  fn add_keys(edit self, _id: Text, stored: Private<Report>) {
    report = stored.read_for_index(@member_and_day)
    @member_and_day.add((stored.owner, report.day))
    @kind_and_week.add((report.kind_id, week_number(report.day)))
    @kind_and_member.add((report.kind_id, stored.owner))
  }
}

// Counts runs of seven days, from January 1, 1970.
pub fn week_number(day: Date) -> Int { day.day_number().floor_div(7) }

// A saved report with its id.
pub type ReportRow = (Text, Private<Report>)

// A member's wish to learn a kind of work.
pub data Wish { since: Date }

// A kind's id and a learner's.
pub type PairingKey = (Text, Text)

pub type Stage = proposed | learner_agreed | teacher_agreed | running(started: Date)

// An open apprenticeship. One that ends is removed. Each proposal has an id of its own, so a late
// answer to one can't be taken for the next.
pub data Pairing { id: Text, teacher_id: Text, goal: Goal, weeks: Weeks, stage: Stage = :proposed }

pub fn Pairing.terms(self, key: PairingKey) -> Terms {
  Terms { learner_id: key.1, teacher_id: @teacher_id, goal: @goal, weeks: @weeks }
}

pub fn is_in_pair(member_id: Str, key: PairingKey, pairing: Pairing) -> Bool {
  member_id == key.1 or member_id == pairing.teacher_id
}

pub data PairingIndexes { id: store.Index<Text> }

pub PairingIndexes is store.Indexes<PairingKey, Pairing> {
  fn add_keys(edit self, _key: PairingKey, pairing: Pairing) { @id.add_unique(pairing.id) }
}

// The mark that a teacher's sign-off leaves.
pub data Training { teacher_id: Text, day: Date }

pub type State {
  pub community: Community = Community {},
  // By user id. Show these to others, and not email addresses.
  pub names: store.Table<Text, UserName> = store.Table(),
  // when each member who has left did so
  pub departures: store.Table<Text, Moment> = store.Table(),
  pub kinds: store.Table<Text, Kind, store.InMemory, KindIndexes> = store.Table(),  // by id
  pub reports: store.Table<Text, Private<Report>, store.InMemory, ReportIndexes> = store.Table(),
  pub wishes: store.Table<(Text, Text), Wish> = store.Table(),  // by kind, and then by member
  pub pairings: store.Table<PairingKey, Pairing, store.InMemory, PairingIndexes> = store.Table(),
  pub trainings: store.Table<PairingKey, Training> = store.Table(),
}

pub State is store.Tables

// The date where the community lives, which may not be the server's or a traveler's.
pub fn State.today(self, now: Moment) -> Date {
  tzdata.load(@community.time_zone else "UTC")?.to_local(now).date else time.date(now)
}

// Whether someone else has a name that looks like this one.
pub fn State.is_name_taken(self, member_id: Str, name: Str) -> Bool {
  claim result == any (id, other) in @names.entries() {
    id != member_id and look_of(other).is_like(look_of(name))
  }

  look = look_of(name)
  @names.all().to_list().any(((id, other)) => id != member_id and look_of(other).is_like(look))
}

// Another kind of work whose name looks like this one.
pub fn State.other_kind_called(self, kind_id: Str, name: Str) -> Kind? {
  claim (result is not none) == any (id, other) in @kinds.entries() {
    id != kind_id and look_of(other.details.name).is_like(look_of(name))
  }

  (rows, look) = (@kinds.all().to_list(), look_of(name))
  rows.first_where(((id, other)) => id != kind_id and look_of(other.details.name).is_like(look))?.1
}

// The open apprenticeships in which this member learns or teaches.
fn State.pairings_of(self, member_id: Str) -> List<PairingKey> {
  claim every key: PairingKey {
    result.has(key) == (@pairings.row(key) is some(pairing) and is_in_pair(member_id, key, pairing))
  }

  claim if result.first() is some(key) {
    @pairings.row(key) is some(pairing) and is_in_pair(member_id, key, pairing)
  }

  rows = @pairings.all().to_list().filter(((key, pairing)) => is_in_pair(member_id, key, pairing))
  rows.map(row => copy row.0)
}

pub fn State.end_pairings_of(edit self, member_id: Str) {
  claim identical(self, State { ..old self, pairings: @pairings })
  claim every key: PairingKey {
    was = (old @pairings).row(key)
    is_theirs = was is some(pairing) and is_in_pair(member_id, key, pairing)
    identical(@pairings.row(key), if is_theirs { none } else { was })
  }

  theirs = @pairings_of(member_id)
  for done, ended in theirs {
    invariant every key: PairingKey {
      identical(
        @pairings.row(key),
        if theirs[..done].has(key) { none } else { (old @pairings).row(key) },
      )
    }

    @pairings.remove(ended)
  }
}

pub const database = saved_state.Database<State>.new()

// Users sign in with an email address that they've shown is theirs. Their session is in a cookie.
pub const store_options: saved_state.Options = saved_state.Options {
  members: members.Options {
    token_transport: :cookie,
    names: :confirmed_emails,
    // This lets one admin remove another who has left.
    top_role: Role.admin.rank(),
  },
}

pub State is saved_state.Stored {
  keeps_members = true
  keeps_jobs = true
  staff_role = Role.planner.rank()  // The lowest rank for an export that takes `Staff`.

  // This runs after every change, and if a rule is broken, nothing is saved. Each `proved require`
  // has `stet prove` show that no mutation ever breaks that rule.
  fn rules(before: State, after: State, edit tx: saved_state.Tx) {
    State { community, names, departures, kinds, reports, wishes, pairings, trainings } = after
    is_planner = tx.role >= Role.planner.rank()

    planners_keep_settings = is_planner or community == before.community
    kept_settings = tx.keeps_rule("only a planner can change the settings", planners_keep_settings)
    proved require kept_settings

    only_own_name = names.all_changes(before.names, (member_id, _, _) => member_id == tx.user_id)
    kept_names =
      tx.keeps_rule("only a planner can set someone else's name", only_own_name or is_planner)
    proved require kept_names

    are_names_free = names.all_changes(before.names, (member_id, _, new_name) => {
      name = new_name else return true
      not after.is_name_taken(member_id, name)
    })

    kept_names_apart = tx.keeps_rule("nobody gets a name that someone else has", are_names_free)
    proved require kept_names_apart

    planners_keep_departures = departures.all_changes(before.departures, (_, _, _) => is_planner)
    kept_departures = tx.keeps_rule("only a planner can say who has left", planners_keep_departures)
    proved require kept_departures

    planners_keep_kinds =
      kinds.all_changes(before.kinds, (_, _, kind) => { is_planner and kind is not none })

    kept_kinds = tx.keeps_rule(
      "only a planner can change a kind of work, and nobody can delete one",
      planners_keep_kinds,
    )
    proved require kept_kinds

    // A kind may keep its name, so one of a pair that an older release let in can still be retired.
    are_kinds_apart = kinds.all_changes(before.kinds, (id, old_kind, new_kind) => {
      name = new_kind?.details.name else return true
      old_kind?.details.name == name or after.other_kind_called(id, name) is none
    })

    kept_kinds_apart = tx.keeps_rule("no kind of work gets another's name", are_kinds_apart)
    proved require kept_kinds_apart

    are_names_legible = names.all_new_values(
      before.names,
      name => copy name,
      name => is_legible(name),
    )
      and kinds.all_new_values(
        before.kinds,
        kind => copy kind.details.name,
        name => is_legible(name),
      )
    tx.guard_rule("a new name can be read", are_names_legible)

    only_own_hours = reports.all_old_rows(before.reports, row => row.owner == tx.user_id)
      and reports.all_new_values(before.reports, row => row.owner, owner => owner == tx.user_id)
    kept_own_hours = tx.keeps_rule("only a member can change their own hours", only_own_hours)
    proved require kept_own_hours

    only_own_wishes = wishes.all_changes(before.wishes, (key, _, _) => key.1 == tx.user_id)
    kept_own_wishes = tx.keeps_rule("only a member can change their own wishes", only_own_wishes)
    proved require kept_own_wishes

    are_days_past = reports.all_new_values(
      before.reports,
      row => opened(row).day,
      day => day <= after.today(tx.now),
    )
    kept_days_past = tx.keeps_rule("nobody reports hours for a day that hasn't come", are_days_past)
    proved require kept_days_past

    do_days_fit = reports.all_changes(before.reports, (_, _, new_row) => {
      row = new_row else return true
      after.hours_on(row.owner, opened(row).day) <= hours_in_a_day
    })

    kept_days_fit = tx.keeps_rule("nobody reports more than 24 hours for one day", do_days_fit)
    proved require kept_days_fit

    // This tests only the days that gain a report, so one that's already over can be tidied up.
    are_reports_few = reports.all_new_values(
      before.reports,
      row => (copy row.owner, opened(row).day),
      ((member_id, day)) => after.report_count_on(member_id, day) <= max_reports_a_day,
    )
    kept_reports_few = tx.keeps_rule("nobody saves too many reports for one day", are_reports_few)
    proved require kept_reports_few

    planners_propose = pairings.all_changes(before.pairings, (_, old_pairing, new_pairing) => {
      pairing = new_pairing else return true
      earlier = old_pairing else return is_planner
      pairing == Pairing { ..earlier, stage: pairing.stage }
    })

    kept_terms = tx.keeps_rule(
      "only a planner proposes an apprenticeship, and its terms never change",
      planners_propose,
    )
    proved require kept_terms

    each_agrees_alone = pairings.all_changes(before.pairings, (key, old_pairing, new_pairing) => {
      pairing = new_pairing else return true
      (is_learner, is_teacher) = (tx.user_id == key.1, tx.user_id == pairing.teacher_id)
      match (old_pairing?.stage, pairing.stage) {
        (none, :proposed) => true
        (some(:proposed), :learner_agreed) => is_learner
        (some(:proposed), :teacher_agreed) => is_teacher
        (some(:teacher_agreed), :running(started)) => is_learner and started == after.today(tx.now)
        (some(:learner_agreed), :running(started)) => is_teacher and started == after.today(tx.now)
        (old_stage, stage) => old_stage == stage
      }
    })

    kept_agreements = tx.keeps_rule(
      "each of the pair agrees for themselves, and it starts on the day that both have",
      each_agrees_alone,
    )
    proved require kept_agreements

    pairs_end_their_own = pairings.all_changes(before.pairings, (key, old_pairing, new_pairing) => {
      (some(pairing), none) = (old_pairing, new_pairing) else return true
      is_planner or is_in_pair(tx.user_id, key, pairing)
    })

    kept_endings =
      tx.keeps_rule("only the pair or a planner ends an apprenticeship", pairs_end_their_own)
    proved require kept_endings

    are_marks_earned = trainings.all_changes(before.trainings, (key, _, new_training) => {
      training = new_training else return true
      pairing = before.pairings.get(key) else return false
      :running(started) = pairing.stage else return false
      today = before.today(tx.now)
      tx.user_id == pairing.teacher_id
        and before.hours_at(key.0, key.1, Period { first: started, last: today }) >= pairing.goal
        and training == Training { teacher_id: tx.user_id, day: today }
        and not pairings.has(key)
    })

    kept_marks_earned = tx.keeps_rule(
      "nobody becomes trained except by their own teacher's sign-off, with the goal reached",
      are_marks_earned,
    )
    proved require kept_marks_earned

    only_own_mark = trainings.all_changes(before.trainings, (key, _, new_training) => {
      new_training is not none or is_planner or key.1 == tx.user_id
    })

    kept_marks =
      tx.keeps_rule("only a planner can remove someone else's trained mark", only_own_mark)
    proved require kept_marks
  }

  // These run after every change too, and on all the rows when a new release starts.
  fn invariants(before: State, after: State, edit checks: saved_state.Checks) {
    State { departures, kinds, wishes, pairings, .. } = after

    // A row that was already there was sound, and the next rule covers what could change that.
    are_pairings_sound = pairings.all_changes(before.pairings, (key, old_pairing, new_pairing) => {
      pairing = new_pairing else return true
      old_pairing?.teacher_id == pairing.teacher_id or after.may_be_open(key, pairing)
    })

    kept_sound = checks.keeps_rule("a saved apprenticeship may be open", are_pairings_sound)
    proved require kept_sound

    are_unmarked_ended = wishes.all_changes(before.wishes, (key, _, wish) => {
      wish is not none or not pairings.has(key)
    })

    are_leavers_ended = departures.all_changes(before.departures, (member_id, _, left_at) => {
      left_at is none or after.pairings_of(member_id).is_empty()
    })

    are_retired_ended = kinds.all_changes(before.kinds, (id, old_kind, kind) => {
      kind?.is_retired == false or old_kind?.is_retired == true or pairings.count_under(id) == 0
    })

    kept_ended = checks.keeps_rule(
      "an apprenticeship ends with its wish, its kind or a departure",
      are_unmarked_ended and are_leavers_ended and are_retired_ended,
    )
    proved require kept_ended

    // At a start, every row is new.
    prove every key: PairingKey {
      if checks.have_passed()
          and pairings.row(key) is some(pairing)
          and before.pairings.row(key) is none {
        after.is_sound(key, pairing)
      }
    }

    proved require if before.is_valid() and checks.have_passed() { after.is_valid() }
  }
}

// The invariants look only at the rows that changed. This is what they add up to.
spec fn State.is_valid(self) -> Bool {
  every key: PairingKey {
    if @pairings.row(key) is some(pairing) { @is_sound(key, pairing) }
  }
}

spec fn State.is_sound(self, key: PairingKey, pairing: Pairing) -> Bool {
  @wishes.row(key) is not none
    and @kinds.row(key.0)?.is_retired == false
    and key.1 != pairing.teacher_id
    and @departures.row(key.1) is none
    and @departures.row(pairing.teacher_id) is none
}

pub proof fn new_state_is_valid() { claim State {}.is_valid() }

// What has to stay true for as long as an apprenticeship is open.
fn State.may_be_open(self, key: PairingKey, pairing: Pairing) -> Bool {
  claim result == @is_sound(key, pairing)

  (kind_id, learner_id) = key
  @wishes.has(key)
    and @kinds.get(kind_id)?.is_retired == false
    and learner_id != pairing.teacher_id
    and not @departures.has(learner_id)
    and not @departures.has(pairing.teacher_id)
}

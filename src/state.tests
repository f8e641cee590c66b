// These tests break each rule in `State.rules` on purpose. The mutations never do, so nothing else
// would notice if a rule were weakened or removed.
import ../share/period { date }

fn kind_named(name: Str) -> Kind { Kind { details: KindDetails { name } } }

// The rules are run on January 1, 1970.
fn report_by(member_id: Str, hours: ReportedHours, day: Str = "1970-01-01") -> Private<Report> {
  Private(member_id, Report { kind_id: "cooking", day: date(day), hours, note: "" })
}

fn sample_state() -> State {
  var sample = State {}
  sample.names.insert("cy", "Cy")
  sample.kinds.insert("cooking", kind_named("Cooking"))
  sample.reports.insert("anns", report_by("ann", 20))
  sample.wishes.insert(("cooking", "ann"), Wish { since: date("1970-01-01") })
  sample
}

// Returns whether the rules let this user make this edit to the sample.
fn is_allowed(user_id: Str, role: Role, make_edit: fn(edit State)) -> Bool {
  is_allowed_from(sample_state(), user_id, role, make_edit)
}

fn is_allowed_from(before: State, user_id: Str, role: Role, make_edit: fn(edit State)) -> Bool {
  var after = copy before, tx = saved_state.fake_tx(user_id, Moment.epoch(), role.rank())
  make_edit(edit after)
  saved_state.run_rules(before, after, edit tx)
  tx.broken_rule is none
}

test "only a planner can set someone else's name" {
  expect is_allowed("ann", :member, db => db.names.put("ann", "Ann"))
  expect not is_allowed("bo", :member, db => db.names.put("ann", "Ann"))
  expect is_allowed("bo", :planner, db => db.names.put("ann", "Ann"))
  expect not is_allowed("bo", :member, db => db.names.remove("cy"))
}

test "nobody gets a name that someone else has" {
  expect is_allowed("cy", :member, db => db.names.put("cy", "CY"))
  expect not is_allowed("ann", each(Role.member, Role.admin), db => db.names.put("ann", "CY"))
}

test "no kind of work gets another's name" {
  expect is_allowed("pat", :planner, db => db.kinds.put("cooking", kind_named("Cook\u{ad}ing")))
  expect not is_allowed("pat", :planner, db => db.kinds.put("new", kind_named("Cook\u{ad}ing")))
}

test "a new name can be read" {
  expect not is_allowed("cy", :member, db => db.names.put("cy", "\u{200e}"))
  expect not is_allowed("pat", :planner, db => db.kinds.put("new", kind_named("\u{200e}")))
}

test "a kind that an older release let have a bad name can be retired" {
  kind = kind_named(each("Cook\u{ad}ing", "\u{200e}"))
  var saved = sample_state()
  saved.kinds.insert("old", kind)
  expect is_allowed_from(saved, "pat", :planner, db => db.kinds.put("old", Kind {
    ..kind,
    is_retired: true,
  }))
}

test "only a planner can change a kind of work, and nobody can delete one" {
  id = each("cooking", "baking")
  expect is_allowed("pat", :planner, db => db.kinds.put(id, kind_named("Baking")))
  expect not is_allowed("ann", :member, db => db.kinds.put(id, kind_named("Baking")))
  expect not is_allowed("pat", :admin, db => db.kinds.remove("cooking"))
}

test "only a planner can change the settings" {
  expect is_allowed("pat", :planner, db => { db.community.name = "Alder Creek" })
  expect not is_allowed("ann", :member, db => { db.community.name = "Alder Creek" })
}

test "only a member can change their own hours" {
  expect is_allowed("ann", :member, db => db.reports.put(each("anns", "new"), report_by("ann", 1)))
  expect is_allowed("ann", :member, db => db.reports.remove("anns"))

  role = each(Role.member, Role.planner, Role.admin)
  expect not is_allowed("bo", role, db => db.reports.put("anns", report_by("ann", 1)))
  expect not is_allowed("bo", role, db => db.reports.put("anns", report_by("bo", 20)))
  expect not is_allowed("bo", role, db => db.reports.put("new", report_by("ann", 1)))
  expect not is_allowed("bo", role, db => db.reports.remove("anns"))
}

test "nobody reports hours for a day that hasn't come" {
  tomorrows = report_by("ann", 1, "1970-01-02")
  expect not is_allowed("ann", :member, db => db.reports.put(each("anns", "new"), tomorrows))
}

test "nobody reports more than 24 hours for one day" {
  expect is_allowed("ann", :member, db => db.reports.put("new", report_by("ann", 4)))
  expect not is_allowed("ann", :member, db => db.reports.put("new", report_by("ann", 4.01)))
  expect is_allowed("bo", :member, db => db.reports.put("new", report_by("bo", 24)))
  expect is_allowed("ann", :member, db => db.reports.put("anns", report_by("ann", 24)))
  expect is_allowed("ann", :member, db => db.reports.put("new", report_by("ann", 24, "1969-12-31")))
}

fn add_short_reports(edit db: State, member_id: Str, count: Int) {
  for number in 0..count { db.reports.put("short {number}", report_by(member_id, 0.01)) }
}

test "nobody saves too many reports for one day" {
  expect is_allowed("bo", :member, db => add_short_reports(edit db, "bo", 50))
  expect not is_allowed("bo", :admin, db => add_short_reports(edit db, "bo", 51))
}

test "a day that an older release let have too many reports can be tidied up" {
  var crowded = sample_state()
  add_short_reports(edit crowded, "bo", 60)
  expect is_allowed_from(
    crowded,
    "bo",
    :member,
    db => db.reports.put("short 0", report_by("bo", 2)),
  )
  expect is_allowed_from(crowded, "bo", :member, db => db.reports.remove("short 0"))
  expect not is_allowed_from(
    crowded,
    "bo",
    :member,
    db => db.reports.put("new", report_by("bo", 2)),
  )
}

test "only a member can change their own wishes" {
  wish = Wish { since: date("1970-01-01") }
  expect is_allowed("bo", :member, db => db.wishes.put(("cooking", "bo"), wish))
  expect is_allowed("ann", :member, db => db.wishes.remove(("cooking", "ann")))

  role = each(Role.member, Role.planner, Role.admin)
  expect not is_allowed("bo", role, db => db.wishes.put(("cooking", "cy"), wish))
  expect not is_allowed("bo", role, db => db.wishes.remove(("cooking", "ann")))
}

test "only a planner can say who has left" {
  expect is_allowed("pat", :planner, db => db.departures.put("ann", Moment.epoch()))
  expect not is_allowed("bo", :member, db => db.departures.put("ann", Moment.epoch()))
}

// ## Apprenticeships

const anns_cooking: PairingKey = ("cooking", "ann")

fn with_cy(stage: Stage = :proposed) -> Pairing {
  Pairing { id: "first", teacher_id: "cy", goal: 20, weeks: 4, stage }
}

// The sample, in which Cy is to teach Ann.
fn paired_state(stage: Stage = :proposed) -> State {
  var sample = sample_state()
  sample.pairings.insert(anns_cooking, with_cy(stage))
  sample
}

test "only a planner proposes an apprenticeship, and its terms never change" {
  expect is_allowed("pat", :planner, db => db.pairings.put(anns_cooking, with_cy()))
  expect not is_allowed(each("ann", "cy"), :member, db => db.pairings.put(anns_cooking, with_cy()))

  edited = each(
    Pairing { ..with_cy(), id: "second" },
    Pairing { ..with_cy(), teacher_id: "bo" },
    Pairing { ..with_cy(), goal: 1 },
    Pairing { ..with_cy(), weeks: 5 },
  )
  expect not is_allowed_from(
    paired_state(),
    "cy",
    :admin,
    db => db.pairings.put(anns_cooking, edited),
  )
}

test "each of the pair agrees for themselves, and it starts on the day that both have" {
  (today, yesterday) = (Stage.running(date("1970-01-01")), Stage.running(date("1969-12-31")))
  stages = [Stage.proposed, Stage.learner_agreed, Stage.teacher_agreed, today, yesterday]
  steps = [
    ("ann", Stage.proposed, Stage.learner_agreed),
    ("ann", Stage.teacher_agreed, today),
    ("cy", Stage.proposed, Stage.teacher_agreed),
    ("cy", Stage.learner_agreed, today),
  ]

  user_id = each("ann", "cy", "pat")
  for stage in stages {
    saved = with_cy(stage)
    expect is_allowed(user_id, :admin, db => db.pairings.put(anns_cooking, saved))
      == (stage is :proposed)
    for was in stages {
      is_kept = is_allowed_from(
        paired_state(was),
        user_id,
        :admin,
        db => db.pairings.put(anns_cooking, saved),
      )
      expect is_kept == (was == stage or steps.has((user_id, was, stage)))
    }
  }
}

test "only the pair or a planner ends an apprenticeship" {
  for (user_id, role, may_end) in [
    ("ann", Role.member, true),
    ("cy", Role.member, true),
    ("pat", Role.planner, true),
    ("bo", Role.member, false),
  ] {
    expect is_allowed_from(paired_state(), user_id, role, db => db.pairings.remove(anns_cooking))
      == may_end
  }
}

test "a saved apprenticeship may be open" {
  expect not is_allowed("pat", :planner, db => db.pairings.put(("cooking", "bo"), with_cy()))
  own = Pairing { ..with_cy(), teacher_id: "ann" }
  expect not is_allowed("pat", :planner, db => db.pairings.put(anns_cooking, own))
}

type Cause = unmarked | learner_left | teacher_left | retired

fn bring_about(edit db: State, cause: Cause) {
  match cause {
    :unmarked => db.wishes.remove(anns_cooking)
    :learner_left => db.departures.put("ann", Moment.epoch())
    :teacher_left => db.departures.put("cy", Moment.epoch())
    :retired => db.kinds.put("cooking", Kind { ..kind_named("Cooking"), is_retired: true })
  }
}

test "an apprenticeship ends with its wish, its kind or a departure, and can't then begin" {
  cause = each(Cause.unmarked, Cause.learner_left, Cause.teacher_left, Cause.retired)
  expect not is_allowed_from(paired_state(), "ann", :admin, db => bring_about(edit db, cause))
  expect is_allowed_from(paired_state(), "ann", :admin, db => {
    bring_about(edit db, cause)
    db.pairings.remove(anns_cooking)
  })

  var upset = sample_state()
  bring_about(edit upset, cause)
  expect not is_allowed_from(upset, "pat", :planner, db => db.pairings.put(anns_cooking, with_cy()))
}

fn sign_off(edit db: State, teacher_id: Str = "cy", day: Str = "1970-01-01") {
  db.pairings.remove(anns_cooking)
  db.trainings.put(anns_cooking, Training { teacher_id, day: date(day) })
}

// Ann's 20 hours are just the goal.
test "nobody becomes trained except by their own teacher's sign-off, with the goal reached" {
  running = paired_state(:running(date("1970-01-01")))
  expect is_allowed_from(running, "cy", :member, db => sign_off(edit db))
  for other in ["ann", "pat"] {
    expect not is_allowed_from(running, other, :admin, db => sign_off(edit db, each("cy", other)))
  }

  expect not is_allowed_from(running, "cy", :member, db => sign_off(edit db, "bo"))
  expect not is_allowed_from(running, "cy", :member, db => sign_off(edit db, day: "1969-12-31"))
  expect not is_allowed_from(running, "cy", :member, db => {
    db.trainings.put(anns_cooking, Training { teacher_id: "cy", day: date("1970-01-01") })
  })

  var short = copy running
  short.reports.put("anns", report_by("ann", 19.99))
  short.reports.put("earlier", report_by("ann", 1, "1969-12-31"))
  short.reports.put("another's", report_by("bo", 1))
  for unready in [short, paired_state(:learner_agreed), sample_state()] {
    expect not is_allowed_from(unready, "cy", :admin, db => sign_off(edit db))
  }
}

test "only a planner can remove someone else's trained mark" {
  var trained = sample_state()
  sign_off(edit trained)
  expect is_allowed_from(trained, "ann", :member, db => db.trainings.remove(anns_cooking))
  expect is_allowed_from(trained, "pat", :planner, db => db.trainings.remove(anns_cooking))
  expect not is_allowed_from(trained, "cy", :member, db => db.trainings.remove(anns_cooking))
}

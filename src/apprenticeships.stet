// Pairs someone who would like to learn a kind of work with a teacher. The chart's queries, in
// coverage.stet, show the pairs.
import calls { Seen }
import time { Date }
import server/backend { Staff, Tx, User }
import ../share/apprenticeship { Terms, Trained }
import ../share/period { three_months_to }
import ./access
import ./account
import ./kinds
import ./roles { Role }
import ./state { Pairing, PairingKey, Stage, State, Training }
import ./tally

// A bar, and so whether its work is fragile, depends on neither of these tables.
spec fn is_all_else_kept(before: State, after: State) -> Bool {
  identical(after, State { ..before, pairings: after.pairings, trainings: after.trainings })
}

spec fn lives_here(db: State, member_id: Text) -> Bool {
  db.names.row(member_id) is not none and db.departures.row(member_id) is none
}

spec fn may_be_proposed(db: State, kind_id: Text, terms: Terms, today: Date) -> Bool {
  (learner_id, teacher_id) = (terms.learner_id, terms.teacher_id)
  db.kinds.row(kind_id)?.is_retired == false
    and lives_here(db, learner_id)
    and lives_here(db, teacher_id)
    and db.wishes.row((kind_id, learner_id)) is not none
    and db.trainings.row((kind_id, learner_id)) is none
    and db.pairings.row((kind_id, learner_id)) is none
    and teacher_id != learner_id
    and (db.trainings.row((kind_id, teacher_id)) is not none
      or tally.member_total(db, kind_id, three_months_to(today), teacher_id) > 0)
}

// Gives the new apprenticeship's id.
export mutation propose(
  _: Staff,
  edit db: State,
  edit tx: Tx,
  kind_id: Text,
  terms: Terms,
) -> Text {
  claim is_all_else_kept(old db, db)
  claim succeeds == may_be_proposed(old db, kind_id, terms, (old db).today(old tx.now))
  claim if succeeds {
    Terms { learner_id, teacher_id, goal, weeks } = terms
    db.pairings.row((kind_id, learner_id)) == Pairing { id: result, teacher_id, goal, weeks }
      and db.pairings.differs_only_at(old db.pairings, (kind_id, learner_id))
  }

  kind = kinds.find(db, kind_id)
  if kind.is_retired {
    fail calls.invalid("{kind.details.name} has been retired, so there's no need to learn it.")
  }

  check_learner(db, kind_id, terms.learner_id)
  check_teacher(db, kind_id, terms, db.today(tx.now))
  id = tx.new_id()
  db.pairings.insert((kind_id, terms.learner_id), Pairing {
    id,
    teacher_id: terms.teacher_id,
    goal: terms.goal,
    weeks: terms.weeks,
  })

  id
}

fn check_learner(db: State, kind_id: Text, member_id: Text) {
  check_lives_here(db, member_id, "learner_id")
  key = (kind_id, member_id)
  name = account.name_of(db, member_id)
  if not db.wishes.has(key) {
    fail calls.invalid("{name} hasn't marked this as work to learn.", field: "learner_id")
  }

  if db.trainings.has(key) {
    fail calls.invalid("{name} is already trained in this work.", field: "learner_id")
  }

  if db.pairings.has(key) {
    fail calls.invalid("{name} already has an apprenticeship for this work.", field: "learner_id")
  }
}

fn check_teacher(db: State, kind_id: Text, terms: Terms, today: Date) {
  check_lives_here(db, terms.teacher_id, "teacher_id")
  name = account.name_of(db, terms.teacher_id)
  if terms.teacher_id == terms.learner_id {
    fail calls.invalid("{name} can't be their own teacher.", field: "teacher_id")
  }

  is_trained = db.trainings.has((kind_id, terms.teacher_id))
  if not is_trained and not access.is_on_bar(db, kind_id, terms.teacher_id, today) {
    fail calls.invalid(
      "{name} has no hours of this work in the last three months, and isn't trained in it.",
      field: "teacher_id",
    )
  }
}

fn check_lives_here(db: State, member_id: Text, field: Str) {
  name =
    db.names.get(member_id) else fail calls.invalid("Choose someone from the list.", field: field)
  if db.departures.has(member_id) { fail calls.invalid("{name} has left.", field: field) }
}

// Agreeing again changes nothing.
export mutation agree(user: User, edit db: State, edit tx: Tx, id: Text) {
  claim is_all_else_kept(old db, db)
  claim every it: PairingKey {
    if (old db).pairings.row(it) is some(saved) and saved.id == id {
      alone: Stage = if user.id == it.1 { :learner_agreed } else { :teacher_agreed }
      succeeds == (user.id == it.1 or user.id == saved.teacher_id)
        and if succeeds {
          db.pairings.row(it) is some(agreed)
            and (agreed.stage == alone or agreed.stage is :running(_))
            and db.pairings.differs_only_at(old db.pairings, it)
        }
    }
  }

  (key, pairing) = find(db, id)
  stage: Stage = match (pairing.stage, access.side_of(user, key, pairing)) {
    (:proposed, :learner) => :learner_agreed
    (:proposed, :teacher) => :teacher_agreed
    (:learner_agreed, :teacher) | (:teacher_agreed, :learner) => :running(db.today(tx.now))
    else => return
  }

  db.pairings.put(key, Pairing { ..pairing, stage })
}

// Declining one is the same as ending it.
export mutation end(user: User, edit db: State, id: Text) {
  claim is_all_else_kept(old db, db)
  claim every it: PairingKey {
    if (old db).pairings.row(it) is some(saved) {
      may_end = user.id == it.1 or user.id == saved.teacher_id or user.role >= Role.planner.rank()
      (db.pairings.row(it) is none) == (saved.id == id and may_end)
    }
  }

  (key, pairing) = find(db, id)
  access.check_may_end(user, key, pairing)
  db.pairings.remove(key)
}

export mutation sign_off(user: User, edit db: State, edit tx: Tx, id: Text) {
  claim is_all_else_kept(old db, db)
  claim every it: PairingKey {
    if (old db).pairings.row(it) is some(saved) and saved.id == id {
      is_earned = saved.stage is :running(started)
        and tally.learned(old db, it, started, (old db).today(old tx.now)) >= saved.goal.units
      succeeds == (user.id == saved.teacher_id and is_earned)
        and if succeeds {
          db.trainings.row(it) is not none and db.trainings.differs_only_at(old db.trainings, it)
        }
    }
  }

  (key, pairing) = find(db, id)
  access.check_may_sign_off(user, pairing)
  today = db.today(tx.now)
  progress = access.progress(db, key, pairing, today)
    else fail calls.invalid("It doesn't start until you've both agreed.")
  if progress.hours < pairing.goal {
    fail calls.invalid("The goal hasn't been reached. It's at {progress.toward(pairing.goal)}.")
  }

  db.pairings.remove(key)
  db.trainings.put(key, Training { teacher_id: pairing.teacher_id, day: today })
}

// Gives the ids of the kinds that this member is trained in.
export query my_marks(user: User, db: State) -> List<Text> {
  db.kinds.all().keys().filter(kind_id => db.trainings.has((kind_id, user.id)))
}

export mutation remove_mark(user: User, edit db: State, kind_id: Text, seen: Seen<Trained>) {
  claim is_all_else_kept(old db, db)
  claim if succeeds {
    key = (kind_id, seen.value.member_id)
    db.trainings.row(key) is none and db.trainings.differs_only_at(old db.trainings, key)
  }

  member_id = seen.value.member_id
  access.check_may_remove_mark(user, member_id)
  Training { teacher_id, day } = db.trainings.get((kind_id, member_id))
    else fail calls.not_found("That mark has already been removed.")
  seen.check_unchanged(Trained { member_id, teacher_id, day })
  db.trainings.remove((kind_id, member_id))
}

fn find(db: State, id: Str) -> (PairingKey, Pairing) {
  db.pairings.find(it => it.id, id) else fail calls.not_found("That apprenticeship is over.")
}

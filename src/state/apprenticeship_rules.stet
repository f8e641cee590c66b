// The rules on apprenticeships, and on the trained marks that they leave.
part of state

fn keep_apprenticeship_rules(before: State, after: State, edit tx: saved_state.Tx) {
  State { pairings, .. } = after
  is_planner = is_by_planner(tx)

  planners_propose = pairings.all_changes(before.pairings, (_, old_pairing, new_pairing) => {
    pairing = new_pairing else return true
    earlier = old_pairing else return is_planner
    pairing == Pairing { ..earlier, stage: pairing.stage }
  })

  kept_terms = tx.keeps_rule(
    "only a planner proposes an apprenticeship, and its terms never change",
    planners_propose,
  )
  proved require kept_terms

  each_agrees_alone = pairings.all_changes(before.pairings, (key, old_pairing, new_pairing) => {
    pairing = new_pairing else return true
    (is_learner, is_teacher) = (tx.user_id == key.1, tx.user_id == pairing.teacher_id)
    match (old_pairing?.stage, pairing.stage) {
      (none, :proposed) => true
      (some(:proposed), :learner_agreed) => is_learner
      (some(:proposed), :teacher_agreed) => is_teacher
      (some(:teacher_agreed), :running(started)) => is_learner and started == after.today(tx.now)
      (some(:learner_agreed), :running(started)) => is_teacher and started == after.today(tx.now)
      (old_stage, stage) => old_stage == stage
    }
  })

  kept_agreements = tx.keeps_rule(
    "each of the pair agrees for themselves, and it starts on the day that both have",
    each_agrees_alone,
  )
  proved require kept_agreements

  pairs_end_their_own = pairings.all_changes(before.pairings, (key, old_pairing, new_pairing) => {
    (some(pairing), none) = (old_pairing, new_pairing) else return true
    is_planner or is_in_pair(tx.user_id, key, pairing)
  })

  kept_endings =
    tx.keeps_rule("only the pair or a planner ends an apprenticeship", pairs_end_their_own)
  proved require kept_endings
}

fn keep_trained_mark_rules(before: State, after: State, edit tx: saved_state.Tx) {
  State { pairings, trainings, .. } = after
  is_planner = is_by_planner(tx)

  are_marks_earned = trainings.all_changes(before.trainings, (key, _, new_training) => {
    training = new_training else return true
    pairing = before.pairings.get(key) else return false
    :running(started) = pairing.stage else return false
    today = before.today(tx.now)
    tx.user_id == pairing.teacher_id
      and before.hours_at(key.0, key.1, Period { first: started, last: today }) >= pairing.goal
      and training == Training { teacher_id: tx.user_id, day: today }
      and not pairings.has(key)
  })

  kept_marks_earned = tx.keeps_rule(
    "nobody becomes trained except by their own teacher's sign-off, with the goal reached",
    are_marks_earned,
  )
  proved require kept_marks_earned

  only_own_mark = trainings.all_changes(before.trainings, (key, _, new_training) => {
    new_training is not none or is_planner or key.1 == tx.user_id
  })

  kept_marks = tx.keeps_rule("only a planner can remove someone else's trained mark", only_own_mark)
  proved require kept_marks
}

// ## When one may be open

fn keep_apprenticeship_invariants(before: State, after: State, edit checks: saved_state.Checks) {
  State { departures, kinds, wishes, pairings, .. } = after

  // A row that was already there was sound, and the next rule covers what could change that.
  are_pairings_sound = pairings.all_changes(before.pairings, (key, old_pairing, new_pairing) => {
    pairing = new_pairing else return true
    old_pairing?.teacher_id == pairing.teacher_id or after.may_be_open(key, pairing)
  })

  kept_sound = checks.keeps_rule("a saved apprenticeship may be open", are_pairings_sound)
  proved require kept_sound

  are_unmarked_ended = wishes.all_changes(before.wishes, (key, _, wish) => {
    wish is not none or not pairings.has(key)
  })

  are_leavers_ended = departures.all_changes(before.departures, (member_id, _, left_at) => {
    left_at is none or after.pairings_of(member_id).is_empty()
  })

  are_retired_ended = kinds.all_changes(before.kinds, (id, old_kind, kind) => {
    kind?.is_retired == false or old_kind?.is_retired == true or pairings.count_under(id) == 0
  })

  kept_ended = checks.keeps_rule(
    "an apprenticeship ends with its wish, its kind or a departure",
    are_unmarked_ended and are_leavers_ended and are_retired_ended,
  )
  proved require kept_ended

  // At a start, every row is new.
  prove every key: PairingKey {
    if checks.have_passed()
        and pairings.row(key) is some(pairing)
        and before.pairings.row(key) is none {
      after.is_sound(key, pairing)
    }
  }
}

// The invariants look only at the rows that changed. This is what they add up to.
spec fn State.is_valid(self) -> Bool {
  every key: PairingKey {
    if @pairings.row(key) is some(pairing) { @is_sound(key, pairing) }
  }
}

spec fn State.is_sound(self, key: PairingKey, pairing: Pairing) -> Bool {
  @wishes.row(key) is not none
    and @kinds.row(key.0)?.is_retired == false
    and key.1 != pairing.teacher_id
    and @departures.row(key.1) is none
    and @departures.row(pairing.teacher_id) is none
}

pub proof fn new_state_is_valid() { claim State {}.is_valid() }

// What has to stay true for as long as an apprenticeship is open.
fn State.may_be_open(self, key: PairingKey, pairing: Pairing) -> Bool {
  claim result == @is_sound(key, pairing)

  (kind_id, learner_id) = key
  @wishes.has(key)
    and @kinds.get(kind_id)?.is_retired == false
    and learner_id != pairing.teacher_id
    and not @departures.has(learner_id)
    and not @departures.has(pairing.teacher_id)
}

// The open apprenticeships in which this member learns or teaches.
fn State.pairings_of(self, member_id: Str) -> List<PairingKey> {
  claim every key: PairingKey {
    result.has(key) == (@pairings.row(key) is some(pairing) and is_in_pair(member_id, key, pairing))
  }

  claim if result.first() is some(key) {
    @pairings.row(key) is some(pairing) and is_in_pair(member_id, key, pairing)
  }

  rows = @pairings.all().to_list().filter(((key, pairing)) => is_in_pair(member_id, key, pairing))
  rows.map(row => copy row.0)
}

pub fn State.end_pairings_of(edit self, member_id: Str) {
  claim identical(self, State { ..old self, pairings: @pairings })
  claim every key: PairingKey {
    was = (old @pairings).row(key)
    is_theirs = was is some(pairing) and is_in_pair(member_id, key, pairing)
    identical(@pairings.row(key), if is_theirs { none } else { was })
  }

  theirs = @pairings_of(member_id)
  for done, ended in theirs {
    invariant every key: PairingKey {
      identical(
        @pairings.row(key),
        if theirs[..done].has(key) { none } else { (old @pairings).row(key) },
      )
    }

    @pairings.remove(ended)
  }
}

// The kinds of work that a member would like to learn. Nothing here takes a member's id, so nobody
// can change another's wishes.
import calls
import server/backend { Tx, User }
import ./kinds
import ./state { PairingKey, State, Wish }

// Gives the ids of those kinds.
export query mine(user: User, db: State) -> List<Text> {
  db.kinds.all().keys().filter(kind_id => db.wishes.has((kind_id, user.id)))
}

// This takes the new value and isn't a toggle, so a screen that's behind can't do the opposite of
// what was meant. Unmarking the work ends their apprenticeship for it. A screen that hasn't warned
// of that sets `keeps_apprenticeship`, in case there's one that it hasn't heard of yet.
export mutation set(
  _: User,
  edit db: State,
  edit tx: Tx,
  kind_id: Text,
  is_wished: Bool,
  keeps_apprenticeship: Bool = false,
) {
  spec would_end = not is_wished and (old db).pairings.row((kind_id, old tx.user_id)) is not none
  claim succeeds
    == ((old db).kinds.row(kind_id) is some(saved)
      and not (is_wished and saved.is_retired)
      and not (would_end and keeps_apprenticeship))
  claim if keeps_apprenticeship {
    every it: PairingKey { db.pairings.row(it) == (old db).pairings.row(it) }
  }

  claim if succeeds {
    (db.wishes.row((kind_id, tx.user_id)) is not none) == is_wished
  }

  claim every other: (Text, Text) {
    other == (kind_id, tx.user_id) or db.wishes.row(other) == (old db).wishes.row(other)
  }

  claim identical(db, State { ..old db, wishes: db.wishes, pairings: db.pairings })

  kind = kinds.find(db, kind_id)
  key = (kind_id, tx.user_id)
  if not is_wished {
    if keeps_apprenticeship and db.pairings.has(key) {
      fail calls.invalid(
        "You now have an apprenticeship in {kind.details.name}, so it's still ticked."
      )
    }

    db.wishes.remove(key)
    db.pairings.remove(key)
  } else if kind.is_retired {
    fail calls.invalid("{kind.details.name} has been retired, so there's no need to learn it.")
  } else if not db.wishes.has(key) {
    db.wishes.insert(key, Wish { since: db.today(tx.now) })
  }
}

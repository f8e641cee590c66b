// A scene starts on March 1, 2027. The numbers of the cases are those of the ticket that asked for
// apprenticeships.
import calls { Seen }
import server/scenarios { TestClient, anonymous }
import ../share/apprenticeship { Apprenticeship, Goal, Weeks }
import ../share/chart { Work }
import ./account { signed_in }
import ./kinds { add_kind, kind_with_id, retire }
import ./main { play }
import ./people { invited }
import ./reports { report }
import ./roles { Role }
import ./wishes { wish_for }
import ./coverage

with scenarios

pub data Resident { client: TestClient, id: Text }

pub data Office {
  marisol: Resident,
  wendell: Resident,
  priya: Resident,
  theo: Resident,
  kenji: Resident,
  books: Text,
  cooking: Text,
}

fn resident(name: Str, role: Role = :member) -> Resident {
  (client, id) = invited(name, role)
  Resident { client, id }
}

// Marisol is a planner. In February, Wendell did 30 hours of Bookkeeping and Priya did 2. Priya and
// Theo have it marked, and Kenji hasn't.
pub fn new_office() -> Office {
  marisol = resident("Marisol", :planner)
  office = Office {
    marisol,
    wendell: resident("Wendell"),
    priya: resident("Priya"),
    theo: resident("Theo"),
    kenji: resident("Kenji"),
    books: add_kind(marisol.client, "Bookkeeping"),
    cooking: add_kind(marisol.client, "Cooking"),
  }

  for day in ["2027-02-10", "2027-02-11"] {
    _ = report(office.wendell.client, office.books, 15, day)
  }

  _ = report(office.priya.client, office.books, 2, "2027-02-12")
  for learner in [office.priya, office.theo] { wish_for(learner.client, office.books) }
  office
}

pub fn terms_of(learner: Resident, teacher: Resident, goal: Goal = 10, weeks: Weeks = 4) -> Terms {
  Terms { learner_id: learner.id, teacher_id: teacher.id, goal, weeks }
}

// Has Marisol propose it for Bookkeeping, and returns its id.
pub fn Office.propose(self, terms: Terms) -> Text {
  @marisol.client.send(Server.apprenticeships.propose(@books, terms))
}

// Bookkeeping, as Kenji sees it.
pub fn Office.work(self) -> Work {
  copy @kenji.client.send(Server.coverage.detail(@books)).chart.work[0]
}

pub fn Office.set_left(self, member: Resident, has_left: Bool) {
  @marisol.client.send(Server.people.set_disabled(member.id, has_left))
}

// ## Proposing

fn Office.refusal_of(self, terms: Terms) -> Text {
  _ = @propose(terms) catch refusal { return copy refusal.message }
  "It was accepted."
}

test "only a planner or an admin proposes, and everyone then sees the terms" {
  play(() => {
    office = new_office()
    terms = terms_of(office.priya, office.wendell, goal: 500, weeks: 52)
    proposing = Server.apprenticeships.propose(office.books, terms)
    for member in [office.theo, office.priya, office.wendell] {
      expect member.client.send(proposing) fails e and e.kind is :forbidden
    }

    expect anonymous().send(proposing) fails e and e.kind is :signed_out
    expect office.work().apprenticeships.is_empty()
    id = signed_in(each("marisol", "admin")).send(proposing)
    expect office.work().apprenticeships.map(it => (copy it.id, copy it.terms)) == [(id, terms)]
  })
}

test "case 5: a proposal that can't be made is refused, with the reason" {
  play(() => {
    office = new_office()
    Office { wendell, priya, theo, kenji, .. } = office
    expect office.refusal_of(terms_of(kenji, wendell))
      == "Kenji hasn't marked this as work to learn."
    expect office.refusal_of(terms_of(priya, theo))
      == "Theo has no hours of this work in the last three months, and isn't trained in it."
    expect office.refusal_of(terms_of(priya, priya)) == "Priya can't be their own teacher."
    expect office.refusal_of(terms_of(priya, Resident { ..theo, id: "nobody" }))
      == "Choose someone from the list."

    _ = office.propose(terms_of(priya, wendell, goal: 500, weeks: 52))
    expect office.refusal_of(terms_of(priya, wendell))
      == "Priya already has an apprenticeship for this work."
    _ = office.propose(terms_of(theo, priya, goal: 0.01, weeks: 1))
    expect office.work().apprenticeships.size == 2
  })
}

test "case 5: the server refuses a goal or a length that's out of range" {
  play(() => {
    office = new_office()
    for (goal, weeks, status) in [
      ("0", "4", 400), ("500.01", "4", 400), ("1.005", "4", 400), ("10", "0", 400),
      ("10", "53", 400), ("10", "1.5", 400), ("500", "52", 200),
    ] {
      pair = "\"learner_id\":\"{office.priya.id}\",\"teacher_id\":\"{office.wendell.id}\""
      body =
        "\{\"kind_id\":\"{office.books}\",\"terms\":\{{pair},\"goal\":{goal},\"weeks\":{weeks}}}"
      expect office.marisol.client.post("/_calls/apprenticeships/propose", body).status() == status
    }
  })
}

test "nobody is proposed for retired work, or once they or their teacher have left" {
  play(() => {
    office = new_office()
    terms = terms_of(office.priya, office.wendell)
    for (leaver, reason) in [
      (office.priya, "Priya has left."),
      (office.wendell, "Wendell has left."),
    ] {
      office.set_left(leaver, true)
      expect office.refusal_of(terms) == reason
      office.set_left(leaver, false)
    }

    retire(office.marisol.client, office.books)
    expect office.refusal_of(terms).starts_with("Bookkeeping has been retired")
  })
}

// The bar begins on December 2.
test "a teacher's hours have to be of this kind, and on its current bar" {
  play(() => {
    office = new_office()
    terms = terms_of(office.priya, office.kenji)
    _ = report(office.kenji.client, office.cooking, 8)
    _ = report(office.kenji.client, office.books, 8, "2026-12-01")
    expect office.refusal_of(terms).starts_with("Kenji has no hours of this work")
    _ = report(office.kenji.client, office.books, 0.01, "2026-12-02")
    _ = office.propose(terms)
  })
}

// ## Ending

fn Office.open_ids(self) -> List<Text> { @work().apprenticeships.map(it => copy it.id).sorted() }

test "either of the pair, a planner or an admin can end it, and nobody else" {
  play(() => {
    office = new_office()
    terms = terms_of(office.priya, office.wendell)
    theos = office.propose(terms_of(office.theo, office.priya))
    for name in ["priya", "wendell", "marisol", "admin"] {
      ending = Server.apprenticeships.end(office.propose(terms))
      for other in [office.kenji, office.theo] {
        expect other.client.send(ending) fails e and e.kind is :forbidden
      }

      expect office.open_ids().size == 2
      signed_in(name).send(ending)
      expect office.open_ids() == [theos]
    }
  })
}

type Upset = unmarked | learner_left | teacher_left | retired

fn Office.set_upset(self, upset: Upset, is_so: Bool) {
  match upset {
    :unmarked => @priya.client.send(Server.wishes.set(@books, not is_so))
    :learner_left => @set_left(@priya, is_so)
    :teacher_left => @set_left(@wendell, is_so)
    :retired => {
      seen = Seen.of(kind_with_id(@marisol.client, @books))
      @marisol.client.send(Server.kinds.set_retired(seen, is_so))
    }
  }
}

test "case 6: unmarking, leaving or retiring ends it, and undoing that doesn't bring it back" {
  upset = each(Upset.unmarked, Upset.learner_left, Upset.teacher_left, Upset.retired)
  play(() => {
    office = new_office()
    terms = terms_of(office.priya, office.wendell)
    _ = office.propose(terms)
    for is_so in [true, false] {
      office.set_upset(upset, is_so)
      expect office.open_ids().is_empty()
      if upset is :teacher_left | :retired or not is_so {
        expect signed_in("priya").send(Server.wishes.mine()) == [office.books]
      }
    }

    id = office.propose(terms)
    expect office.open_ids() == [id]
  })
}

test "it outlasts the teacher's unmarking, another's leaving, and another kind's retiring" {
  play(() => {
    office = new_office()
    for member in [office.wendell, office.priya] { wish_for(member.client, office.cooking) }
    wish_for(office.wendell.client, office.books)
    id = office.propose(terms_of(office.priya, office.wendell))
    _ = office.propose(terms_of(office.theo, office.wendell))

    office.wendell.client.send(Server.wishes.set(office.books, false))
    office.priya.client.send(Server.wishes.set(office.cooking, false))
    wish_for(office.priya.client, office.books)
    office.set_left(office.theo, true)
    retire(office.marisol.client, office.cooking)
    office.set_upset(each(Upset.teacher_left, Upset.retired), false)
    expect office.open_ids() == [id]
  })
}

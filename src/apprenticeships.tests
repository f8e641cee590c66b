// A scene starts on March 1, 2027.
import calls { Seen }
import tasks
import test_tabs { BrowserTab, css }
import server/scenarios { TestClient, anonymous, becomes_true, wait }
import ../share/apprenticeship { Apprenticeship, Goal, Weeks }
import ../share/chart { Work }
import ../share/hours { Hours }
import ../share/period { date, days_after }
import ./account { joined, signed_in }
import ./community { move_to }
import ./kinds { add_kind, kind_with_id, retire, switch }
import ./main { play }
import ./reports { correct, entry_of, OwnReport, report, this_weeks }
import ./wishes { wish_for }
import ./community
import ./coverage
import ./people

with scenarios

// Keeps a member's id, since they can't be asked for it once they've left.
pub data Resident { client: TestClient, id: Text }

fn Resident.new(client: TestClient) -> Resident {
  Resident { client, id: client.send(Server.account.my_id()) }
}

pub data Office {
  marisol: Resident,
  wendell: Resident,
  priya: Resident,
  theo: Resident,
  kenji: Resident,
  books: Text,
  cooking: Text,
}

// Marisol is a planner. In February, Wendell did 30 hours of Bookkeeping and Priya did 2. Priya and
// Theo have it marked, and Kenji hasn't.
pub fn new_office() -> Office {
  marisol = Resident(joined("Marisol", :planner))
  office = Office {
    marisol,
    wendell: Resident(joined("Wendell")),
    priya: Resident(joined("Priya")),
    theo: Resident(joined("Theo")),
    kenji: Resident(joined("Kenji")),
    books: add_kind(marisol.client, "Bookkeeping"),
    cooking: add_kind(marisol.client, "Cooking"),
  }

  for day in ["2027-02-10", "2027-02-11"] {
    _ = report(office.wendell.client, office.books, 15, day)
  }

  _ = report(office.priya.client, office.books, 2, "2027-02-12")
  for learner in [office.priya, office.theo] { wish_for(learner.client, office.books) }
  office
}

// Lets these days pass. A sign-in lasts for 30, so everyone signs in again.
pub fn Office.days_later(self, days: Int) -> Office {
  wait(24h * days)
  Office {
    ..self,
    marisol: Resident(signed_in("marisol")),
    wendell: Resident(signed_in("wendell")),
    priya: Resident(signed_in("priya")),
    theo: Resident(signed_in("theo")),
    kenji: Resident(signed_in("kenji")),
  }
}

pub fn terms_of(learner: Resident, teacher: Resident, goal: Goal = 10, weeks: Weeks = 4) -> Terms {
  Terms { learner_id: learner.id, teacher_id: teacher.id, goal, weeks }
}

// Has Marisol propose it for Bookkeeping, and returns its id.
pub fn Office.propose(self, terms: Terms) -> Text {
  @marisol.client.send(Server.apprenticeships.propose(@books, terms))
}

// Bookkeeping, as Kenji sees it.
pub fn Office.work(self) -> Work {
  copy @kenji.client.send(Server.coverage.detail(@books)).work()
}

pub fn Office.set_left(self, member: Resident, has_left: Bool) {
  @marisol.client.send(Server.people.set_disabled(member.id, has_left))
}

// ## Proposing

fn Office.refusal_of(self, terms: Terms) -> Text {
  _ = @propose(terms) catch refusal { return copy refusal.message }
  "It was accepted."
}

test "only a planner or an admin proposes, and everyone then sees the terms" {
  play(() => {
    office = new_office()
    terms = terms_of(office.priya, office.wendell, goal: 500, weeks: 52)
    proposing = Server.apprenticeships.propose(office.books, terms)
    for member in [office.theo, office.priya, office.wendell] {
      expect member.client.send(proposing) fails e and e.kind is :forbidden
    }

    expect anonymous().send(proposing) fails e and e.kind is :signed_out
    expect office.work().apprenticeships.is_empty()
    id = signed_in(each("marisol", "admin")).send(proposing)
    expect office.work().apprenticeships.map(it => (copy it.id, copy it.terms)) == [(id, terms)]
  })
}

test "a proposal that can't be made is refused, with the reason" {
  play(() => {
    office = new_office()
    Office { wendell, priya, theo, kenji, .. } = office
    expect office.refusal_of(terms_of(kenji, wendell))
      == "Kenji hasn't marked this as work to learn."
    expect office.refusal_of(terms_of(priya, theo))
      == "Theo has no hours of this work in the last three months, and isn't trained in it."
    expect office.refusal_of(terms_of(priya, priya)) == "Priya can't be their own teacher."
    expect office.refusal_of(terms_of(priya, Resident { ..theo, id: "nobody" }))
      == "Choose someone from the list."

    _ = office.propose(terms_of(priya, wendell, goal: 500, weeks: 52))
    expect office.refusal_of(terms_of(priya, wendell))
      == "Priya already has an apprenticeship for this work."
    _ = office.propose(terms_of(theo, priya, goal: 0.01, weeks: 1))
    expect office.work().apprenticeships.size == 2
  })
}

test "the server refuses a goal or a length that's out of range" {
  play(() => {
    office = new_office()
    for (goal, weeks, status) in [
      ("0", "4", 400), ("500.01", "4", 400), ("1.005", "4", 400), ("10", "0", 400),
      ("10", "53", 400), ("10", "1.5", 400), ("500", "52", 200),
    ] {
      pair = "\"learner_id\":\"{office.priya.id}\",\"teacher_id\":\"{office.wendell.id}\""
      body =
        "\{\"kind_id\":\"{office.books}\",\"terms\":\{{pair},\"goal\":{goal},\"weeks\":{weeks}}}"
      expect office.marisol.client.post("/_calls/apprenticeships/propose", body).status() == status
    }
  })
}

test "nobody is proposed for retired work, or once they or their teacher have left" {
  play(() => {
    office = new_office()
    terms = terms_of(office.priya, office.wendell)
    for (leaver, reason) in [
      (office.priya, "Priya has left."),
      (office.wendell, "Wendell has left."),
    ] {
      office.set_left(leaver, true)
      expect office.refusal_of(terms) == reason
      office.set_left(leaver, false)
    }

    retire(office.marisol.client, office.books)
    expect office.refusal_of(terms).starts_with("Bookkeeping has been retired")
  })
}

// The bar begins on December 2.
test "a teacher's hours have to be of this kind, and on its current bar" {
  play(() => {
    office = new_office()
    terms = terms_of(office.priya, office.kenji)
    _ = report(office.kenji.client, office.cooking, 8)
    _ = report(office.kenji.client, office.books, 8, "2026-12-01")
    expect office.refusal_of(terms).starts_with("Kenji has no hours of this work")
    _ = report(office.kenji.client, office.books, 0.01, "2026-12-02")
    _ = office.propose(terms)
  })
}

// ## Agreeing

pub fn Resident.agree(self, id: Str) { @client.send(Server.apprenticeships.agree(id)) }

fn Office.only_one(self) -> Apprenticeship {
  [only] = @work().apprenticeships else panic("there isn't just one")
  only
}

// What Kenji is told of the only apprenticeship.
fn Office.standing(self) -> Text {
  only = @only_one()
  progress = only.progress else return "not running"
  overdue = if progress.is_overdue { ", overdue" } else { "" }
  "{progress.toward(only.terms.goal)}, due {progress.due}{overdue}"
}

// Priya is to learn from Wendell, for 10 hours in 4 weeks. He agrees a day after she does, so it
// starts on March 2, which is then today. Returns the apprenticeship's id.
pub fn Office.start_priya_learning(self) -> Text {
  id = @propose(terms_of(@priya, @wendell))
  @priya.agree(id)
  wait(24h)
  @wendell.agree(id)
  id
}

test "each agrees for themselves, and it starts with the second" {
  is_priya_first = each(true, false)
  play(() => {
    office = new_office()
    Office { priya, wendell, .. } = office
    (first, second) = if is_priya_first { (priya, wendell) } else { (wendell, priya) }
    id = office.propose(terms_of(priya, wendell))
    expect office.only_one().waiting_for == [priya.id, wendell.id]

    for _ in 0..2 { first.agree(id) }
    for name in ["marisol", "admin", "theo"] {
      expect signed_in(name).send(Server.apprenticeships.agree(id)) fails e and e.kind is :forbidden
    }

    expect office.only_one().waiting_for == [second.id] and office.standing() == "not running"
    for _ in 0..2 {
      wait(24h)
      second.agree(id)
      expect office.only_one().waiting_for.is_empty()
      expect office.standing() == "0 of 10 hours, due 2027-03-30"
    }
  })
}

test "a planner who proposes their own apprenticeship still has to agree to it" {
  play(() => {
    office = new_office()
    wish_for(office.marisol.client, office.books)
    id = office.propose(terms_of(office.marisol, office.wendell))
    office.wendell.agree(id)
    expect office.only_one().waiting_for == [office.marisol.id]
    office.marisol.agree(id)
    expect office.standing() == "0 of 10 hours, due 2027-03-29"
  })
}

test "a late answer to one that has ended does nothing to a new one" {
  play(() => {
    office = new_office()
    terms = terms_of(office.priya, office.wendell)
    ended = office.propose(terms)
    office.priya.agree(ended)
    office.wendell.client.send(Server.apprenticeships.end(ended))
    _ = office.propose(terms)
    expect office.priya.agree(ended) fails e and e.kind is :not_found
    expect office.priya.client.send(Server.apprenticeships.end(ended)) fails e
      and e.kind is :not_found
    expect office.only_one().waiting_for.size == 2
  })
}

test "of proposals at the same time one is accepted, and agreements at the same time both count" {
  play(() => {
    office = new_office()
    proposing = Server.apprenticeships.propose(office.books, terms_of(office.priya, office.wendell))
    planners = [signed_in("marisol"), signed_in("admin")]
    replies = tasks.map_index(4, i => planners[i % 2].post_call(proposing))
    expect replies.count(reply => reply.status() == 200) == 1

    (id, pair) = (copy office.only_one().id, [office.priya.client, office.wendell.client])
    _ = tasks.map_index(4, i => pair[i % 2].post_call(Server.apprenticeships.agree(id)))
    expect office.standing() == "0 of 10 hours, due 2027-03-29"
  })
}

// ## Progress

// Follows `start_priya_learning`, and ends on March 3. Returns her report for March 1.
fn Office.report_three_days(self) -> OwnReport {
  wait(24h)
  first = report(@priya.client, @books, 3, "2027-03-01")
  _ = report(@priya.client, @books, 4, "2027-03-02")
  _ = report(@priya.client, @books, 2.5, "2027-03-03")
  _ = report(@priya.client, @cooking, 5, "2027-03-03")
  first
}

// Starts Priya learning, and leaves her at 9.5 of her 10 hours on March 3. She has also done 5
// hours of Cooking. Returns the apprenticeship's id.
pub fn Office.bring_priya_near_her_goal(self) -> Text {
  id = @start_priya_learning()
  correct(@priya.client, @report_three_days(), entry_of(@books, 3, "2027-03-02"))
  id
}

test "progress is the learner's hours of this kind, from the starting day on" {
  play(() => {
    office = new_office()
    _ = office.start_priya_learning()
    first = office.report_three_days()
    expect office.standing() == "6.5 of 10 hours, due 2027-03-30"

    correct(office.priya.client, first, entry_of(office.books, 3, "2027-03-02"))
    expect office.standing() == "9.5 of 10 hours, due 2027-03-30"
    bar = office.work().bar
    expect bar.total() == 41.5 and bar.rests_on() == office.wendell.id
  })
}

// It's still February 28 in Honolulu, when it's 09:00 on March 1 in UTC.
test "the starting day is the community's" {
  play(() => {
    office = new_office()
    move_to(office.marisol.client, "Pacific/Honolulu")
    _ = report(office.priya.client, office.books, 1, "2027-02-28")
    id = office.propose(terms_of(office.priya, office.wendell, weeks: 1))
    for member in [office.priya, office.wendell] { member.agree(id) }
    expect office.standing() == "1 of 10 hours, due 2027-03-07"
  })
}

test "there's no progress while a change of time zone has put today before the starting day" {
  play(() => {
    office = new_office()
    id = office.propose(terms_of(office.priya, office.wendell))
    for member in [office.priya, office.wendell] { member.agree(id) }
    for day in ["2027-02-28", "2027-03-01"] {
      _ = report(office.priya.client, office.books, 3, day)
    }

    for (zone, hours) in [("Pacific/Honolulu", 0), ("UTC", 3)] {
      move_to(office.marisol.client, zone)
      expect office.standing() == "{hours} of 10 hours, due 2027-03-29"
    }
  })
}

// It starts on March 2, and so is due on March 9.
type DayNumber = Int where -3 <= it <= 9
type Worked = Int where 1 <= it <= 2
data Shift { is_priyas: Bool, is_books: Bool, day: DayNumber, hours: Worked, is_deleted: Bool }

test "progress agrees with a plain count of the reports" (shifts: [Shift; 10]) {
  set_time_limit(2m)
  play(() => {
    office = new_office()
    id = office.propose(terms_of(office.priya, office.wendell, goal: 3, weeks: 1))
    wait(24h)
    for member in [office.priya, office.wendell] { member.agree(id) }
    wait(24h * 8)
    for shift in shifts {
      member = if shift.is_priyas { office.priya } else { office.theo }
      kind_id = if shift.is_books { office.books } else { office.cooking }
      day = "{days_after(date("2027-03-01"), shift.day)}"
      saved = report(member.client, kind_id, Hours.units(shift.hours * 100), day)
      if shift.is_deleted { member.client.send(Server.reports.delete(Seen.of(saved))) }
    }

    counted =
      shifts.filter(it => it.is_priyas and it.is_books and it.day >= 1 and not it.is_deleted)
    hours = counted.sum(shift => Int(shift.hours))
    overdue = if hours < 3 { ", overdue" } else { "" }
    expect office.standing() == "{hours} of 3 hours, due 2027-03-09{overdue}"
  })
}

// ## Signing off

pub fn Resident.sign_off(self, id: Str) { @client.send(Server.apprenticeships.sign_off(id)) }

pub fn Office.trained(self) -> List<Trained> {
  copy @kenji.client.send(Server.coverage.detail(@books)).trained
}

// Has the pair agree to an hour, which the learner works today. Returns the apprenticeship's id.
pub fn Office.reach_goal(self, learner: Resident, teacher: Resident) -> Text {
  id = @propose(terms_of(learner, teacher, goal: 1))
  for member in [learner, teacher] { member.agree(id) }
  _ = report(learner.client, @books, 1, "{learner.client.send(Server.community.today())}")
  id
}

pub fn Office.train(self, learner: Resident, teacher: Resident) {
  teacher.sign_off(@reach_goal(learner, teacher))
}

test "the teacher alone signs it off, once the goal is reached" {
  play(() => {
    var office = new_office()
    id = office.bring_priya_near_her_goal()
    expect office.wendell.sign_off(id) fails e
      and e.message == "The goal hasn't been reached. It's at 9.5 of 10 hours."

    office = office.days_later(27)
    Office { priya, wendell, books, .. } = office
    expect office.standing() == "9.5 of 10 hours, due 2027-03-30"
    wait(24h)
    expect office.standing() == "9.5 of 10 hours, due 2027-03-30, overdue"
    last = report(priya.client, books, 0.5, "2027-03-31")
    expect office.standing() == "10 of 10 hours, due 2027-03-30"

    for name in ["priya", "marisol", "admin", "theo"] {
      expect signed_in(name).send(Server.apprenticeships.sign_off(id)) fails e
        and e.kind is :forbidden
    }

    wendell.sign_off(id)
    mark = Trained { member_id: priya.id, teacher_id: wendell.id, day: date("2027-03-31") }
    expect office.trained() == [mark] and office.open_ids().is_empty()
    expect priya.client.send(Server.wishes.mine()) == [books]
    expect office.refusal_of(terms_of(priya, wendell)) == "Priya is already trained in this work."

    priya.client.send(Server.reports.delete(Seen.of(last)))
    priya.client.send(Server.wishes.set(books, false))
    expect office.trained() == [mark]
  })
}

test "it can't be signed off before it starts, or once the hours are taken back" {
  play(() => {
    office = new_office()
    Office { priya, wendell, .. } = office
    hours = report(priya.client, office.books, 12)
    id = office.propose(terms_of(priya, wendell))
    wendell.agree(id)
    expect wendell.sign_off(id) fails e
      and e.message == "It doesn't start until you've both agreed."

    priya.agree(id)
    expect office.standing() == "12 of 10 hours, due 2027-03-29"
    correct(priya.client, hours, entry_of(office.books, 9.99))
    expect wendell.sign_off(id) fails e and e.message.ends_with("9.99 of 10 hours.")
    expect office.trained().is_empty()
  })
}

test "a sign-off and an ending at the same time don't both happen" {
  first = each(0, 1)
  play(() => {
    office = new_office()
    id = office.reach_goal(office.priya, office.wendell)
    statuses = tasks.map_index(2, i => if i == first {
      office.wendell.client.post_call(Server.apprenticeships.sign_off(id)).status()
    } else {
      office.marisol.client.post_call(Server.apprenticeships.end(id)).status()
    })

    expect statuses.sorted() == [200, 404] and office.open_ids().is_empty()
    expect office.trained().is_empty() == (statuses[first] == 404)
  })
}

test "a trained member can teach with no hours, and their mark outlasts any departure or retiring" {
  play(() => {
    office = new_office()
    office.train(office.theo, office.wendell)
    theos = this_weeks(office.theo.client)[0]
    office.theo.client.send(Server.reports.delete(Seen.of(theos)))
    office.train(office.priya, office.theo)

    marks = office.trained()
    for member in [office.wendell, office.theo] { office.set_left(member, true) }
    retire(office.marisol.client, office.books)
    expect marks.size == 2 and office.trained() == marks
  })
}

test "the trained member, a planner or an admin can remove the mark, and nobody else" {
  play(() => {
    office = new_office()
    for name in ["priya", "marisol", "admin"] {
      office.train(office.priya, office.wendell)
      removing = Server.apprenticeships.remove_mark(office.books, Seen.of(office.trained()[0]))
      for other in [office.theo, office.wendell] {
        expect other.client.send(removing) fails e and e.kind is :forbidden
      }

      signed_in(name).send(removing)
      expect office.trained().is_empty()
    }
  })
}

// ## Ending

fn Office.open_ids(self) -> List<Text> { @work().apprenticeships.map(it => copy it.id).sorted() }

test "either of the pair, a planner or an admin can end it, and nobody else" {
  play(() => {
    office = new_office()
    terms = terms_of(office.priya, office.wendell)
    theos = office.propose(terms_of(office.theo, office.priya))
    for name in ["priya", "wendell", "marisol", "admin"] {
      ending = Server.apprenticeships.end(office.propose(terms))
      for other in [office.kenji, office.theo] {
        expect other.client.send(ending) fails e and e.kind is :forbidden
      }

      expect office.open_ids().size == 2
      signed_in(name).send(ending)
      expect office.open_ids() == [theos]
    }
  })
}

type Upset = unmarked | learner_left | teacher_left | retired

fn Office.set_upset(self, upset: Upset, is_so: Bool) {
  match upset {
    :unmarked => @priya.client.send(Server.wishes.set(@books, not is_so))
    :learner_left => @set_left(@priya, is_so)
    :teacher_left => @set_left(@wendell, is_so)
    :retired => switch(@marisol.client, kind_with_id(@marisol.client, @books), is_so)
  }
}

test "unmarking, leaving or retiring ends it, and undoing that doesn't bring it back" {
  upset = each(Upset.unmarked, Upset.learner_left, Upset.teacher_left, Upset.retired)
  is_running = each(true, false)
  play(() => {
    office = new_office()
    terms = terms_of(office.priya, office.wendell)
    _ = if is_running { office.start_priya_learning() } else { office.propose(terms) }
    for is_so in [true, false] {
      office.set_upset(upset, is_so)
      expect office.open_ids().is_empty()
      if upset is :teacher_left | :retired or not is_so {
        expect signed_in("priya").send(Server.wishes.mine()) == [office.books]
      }
    }

    id = office.propose(terms)
    expect office.open_ids() == [id]
  })
}

test "it outlasts the teacher's unmarking, another's leaving, and another kind's retiring" {
  play(() => {
    office = new_office()
    for member in [office.wendell, office.priya] { wish_for(member.client, office.cooking) }
    wish_for(office.wendell.client, office.books)
    id = office.propose(terms_of(office.priya, office.wendell))
    _ = office.propose(terms_of(office.theo, office.wendell))

    office.wendell.client.send(Server.wishes.set(office.books, false))
    office.priya.client.send(Server.wishes.set(office.cooking, false))
    wish_for(office.priya.client, office.books)
    office.set_left(office.theo, true)
    retire(office.marisol.client, office.cooking)
    office.set_upset(each(Upset.teacher_left, Upset.retired), false)
    expect office.open_ids() == [id]
  })
}

// ## Through the page

const priyas = "Priya's apprenticeship in Bookkeeping"

fn listed(tab: BrowserTab) -> List<Text> { tab.texts(css(".apprenticeship :is(p, button)")) }

test "the pair find it on My hours, where the learner is told what will be seen" with test_tabs {
  play(() => {
    office = new_office()
    _ = office.propose(terms_of(office.priya, office.wendell))
    for other in [office.theo, office.marisol] {
      expect not other.client.open_tab("/hours").is_visible("Your apprenticeships")
    }

    (hers, his) = (office.priya.client.open_tab("/hours"), office.wendell.client.open_tab("/hours"))
    (pair, terms) = ("Priya learns Bookkeeping from Wendell", "10 hours in 4 weeks")
    told = "While this runs, every member will see your total hours of Bookkeeping from the day it starts. Your reports and notes stay private."
    waiting = "Waiting for Priya and Wendell to agree"
    expect listed(hers) == [pair, terms, waiting, told, "Agree", "Decline"]
    expect listed(his) == [pair, terms, waiting, "Agree", "Decline"]

    hers.click("Agree to {priyas}")
    expect listed(hers) == [pair, terms, "Waiting for Wendell to agree", "End"]
    his.click("Agree to {priyas}")
    expect listed(his) == [pair, terms, "0 of 10 hours, due Mar 29, 2027", "Sign off", "End"]
    expect his.is_disabled("Sign off {priyas}")

    _ = report(office.priya.client, office.books, 10)
    expect becomes_true(15s, () => not his.is_disabled("Sign off {priyas}"))
    his.click("Sign off {priyas}")
    his.click("Sign it off")
    expect listed(his).is_empty() and office.trained().size == 1
  })
}

test "a proposal that's declined disappears, and can be proposed again" with test_tabs {
  play(() => {
    office = new_office()
    _ = office.propose(terms_of(office.priya, office.wendell, goal: 500, weeks: 52))
    theos = office.propose(terms_of(office.theo, office.priya))
    expect office.priya.client.open_tab("/hours").count(css(".apprenticeship")) == 2

    tab = office.wendell.client.open_tab("/hours")
    tab.click("Decline {priyas}")
    tab.click("Decline it")
    expect listed(tab).is_empty() and office.open_ids() == [theos]
    _ = office.propose(terms_of(office.priya, office.wendell))
  })
}

const books_box = "I'd like to learn Bookkeeping"

fn Resident.wishes(self) -> List<Text> { @client.send(Server.wishes.mine()) }

test "a learner is asked before unticking ends their apprenticeship, and can cancel"
    with test_tabs {
  set_time_limit(2m)
  (is_running, is_on_list) = (each(true, false), each(true, false))
  play(() => {
    office = new_office()
    Office { priya, wendell, books, .. } = office
    id = office.propose(terms_of(priya, wendell))
    if is_running {
      for member in [priya, wendell] { member.agree(id) }
    }

    tab = priya.client.open_tab(if is_on_list { "/work" } else { "/work/{books}" })
    tab.click(books_box)
    expect tab.is_visible("Your apprenticeship in it will end, and can't be resumed.")
    tab.click("Cancel")
    expect tab.is_checked(books_box) and priya.wishes() == [books] and office.open_ids() == [id]

    tab.click(books_box)
    tab.click("Untick and end it")
    expect not tab.is_checked(books_box)
    expect priya.wishes().is_empty() and office.open_ids().is_empty()
  })
}

test "an untick doesn't end an apprenticeship that its screen hadn't heard of" with test_tabs {
  play(() => {
    office = new_office()
    tab = office.priya.client.open_tab("/work")
    tab.set_network(:offline)
    id = office.propose(terms_of(office.priya, office.wendell))
    tab.click(books_box)
    expect not tab.is_checked(books_box)
    tab.set_network(:ok)
    expect becomes_true(30s, () => tab.is_checked(books_box))
    expect tab.has_text(css("body"), "You now have an apprenticeship in Bookkeeping")
    expect office.open_ids() == [id]

    tab.click(books_box)
    tab.click("Untick and end it")
    expect office.open_ids().is_empty()
  })
}

test "nobody is asked about an untick that ends nothing" with test_tabs {
  set_time_limit(2m)
  is_on_list = each(true, false)
  play(() => {
    office = new_office()
    Office { priya, theo, wendell, books, cooking, .. } = office
    wish_for(wendell.client, books)
    wish_for(priya.client, cooking)
    id = office.start_priya_learning()
    for (member, kind_id, name) in [
      (theo, books, "Bookkeeping"),
      (wendell, books, "Bookkeeping"),
      (priya, cooking, "Cooking"),
    ] {
      tab = member.client.open_tab(if is_on_list { "/work" } else { "/work/{kind_id}" })
      tab.click("I'd like to learn {name}")
      expect tab.count(css("dialog")) == 0 and not member.wishes().has(kind_id)
    }

    expect office.open_ids() == [id]
  })
}

test "a kind's screen lists its apprenticeships for everyone, and a planner can end one"
    with test_tabs {
  play(() => {
    var office = new_office()
    _ = office.bring_priya_near_her_goal()
    office.theo.agree(office.propose(terms_of(office.theo, office.priya, goal: 1, weeks: 1)))
    office = office.days_later(28)
    expect listed(office.kenji.client.open_tab("/work/{office.books}")) == [
      "Priya learns Bookkeeping from Wendell",
      "10 hours in 4 weeks",
      "9.5 of 10 hours, due Mar 30, 2027 Overdue",
      "Theo learns Bookkeeping from Priya",
      "1 hour in 1 week",
      "Waiting for Priya to agree",
    ]
    expect listed(office.kenji.client.open_tab("/work/{office.cooking}")).is_empty()

    tab = office.marisol.client.open_tab("/work/{office.books}")
    expect tab.texts(css(".apprenticeship button")) == ["End", "End"]
    tab.click("End {priyas}")
    tab.click("End it")
    expect tab.texts(css(".pair")) == ["Theo learns Bookkeeping from Priya"]
  })
}

test "a planner proposes one on the kind's screen, and is told why if it's refused" with test_tabs {
  play(() => {
    office = new_office()
    expect not office.theo.client.open_tab("/work/{office.books}").is_visible("Propose one")
    tab = office.marisol.client.open_tab("/work/{office.books}")
    tab.click("Propose one")
    expect tab.texts(css("dialog option"))
      == ["Choose…", "Priya", "Theo", "Choose…", "Priya", "Wendell"]

    tab.type("Learner", "Priya")
    for (teacher, goal, weeks, reason) in [
      ("Wendell", "0", "4", "at most 500"),
      ("Wendell", "500.01", "4", "at most 500"),
      ("Wendell", "10", "0", "1 to 52"),
      ("Wendell", "10", "53", "1 to 52"),
      ("Priya", "10", "4", "Priya can't be their own teacher."),
    ] {
      tab.type("Teacher", teacher)
      tab.type("Goal in hours", goal)
      tab.type("Length in weeks", weeks)
      tab.click("Propose")
      expect tab.has_text(css("dialog[open]"), reason) and office.open_ids().is_empty()
    }

    tab.type("Teacher", "Wendell")
    tab.type("Goal in hours", "12.25")
    tab.click("Propose")
    expect listed(tab)[..2] == ["Priya learns Bookkeeping from Wendell", "12.25 hours in 4 weeks"]
  })
}

// Bookkeeping comes to rest on Priya, and Theo is trained but has no hours.
test "the form offers just the learners and teachers that the server accepts" with test_tabs {
  play(() => {
    office = new_office()
    Office { marisol, wendell, priya, theo, kenji, books, .. } = office
    office.train(theo, wendell)
    theo.client.send(Server.reports.delete(Seen.of(this_weeks(theo.client)[0])))
    for day in ["2027-02-01", "2027-02-02"] { _ = report(priya.client, books, 20, day) }
    for member in [marisol, kenji, wendell] { wish_for(member.client, books) }
    _ = office.propose(terms_of(kenji, priya))
    office.set_left(wendell, true)

    tab = marisol.client.open_tab("/work/{books}")
    tab.click("Propose one")
    expect tab.texts(css("[aria-label=Learner] option")) == ["Choose…", "Marisol", "Priya"]
    expect tab.texts(css("[aria-label=Teacher] option")) == ["Choose…", "Priya", "Theo"]
    _ = (office.propose(terms_of(priya, theo)), office.propose(terms_of(marisol, priya)))
  })
}

test "a kind's screen says who is trained, by whom and when" with test_tabs {
  play(() => {
    office = new_office()
    office.train(office.theo, office.wendell)
    wait(24h)
    office.train(office.priya, office.theo)
    office.set_left(office.theo, true)
    expect office.kenji.client.open_tab("/work/{office.books}")
        .texts(css(".trained tbody :is(td, th)"))
      == ["Priya", "Theo", "Mar 2, 2027", "", "Theo (has left)", "Wendell", "Mar 1, 2027", ""]

    tab = office.marisol.client.open_tab("/work/{office.books}")
    tab.click("Remove the trained mark of Theo (has left)")
    tab.click("Remove it")
    expect office.trained().map(it => copy it.member_id) == [office.priya.id]
  })
}

test "a member can find and remove their own mark, even for work that's retired" with test_tabs {
  play(() => {
    office = new_office()
    for learner in [office.priya, office.theo] { office.train(learner, office.wendell) }
    office.priya.client.send(Server.wishes.set(office.books, false))
    retire(office.marisol.client, office.books)
    expect not office.kenji.client.open_tab("/work").is_visible("Bookkeeping")

    tab = office.priya.client.open_tab("/work")
    tab.click("Bookkeeping")
    expect tab.count(css(".trained tbody button")) == 1
    tab.click("Remove the trained mark of Priya")
    tab.click("Remove it")
    expect office.trained().map(it => copy it.member_id) == [office.theo.id]
  })
}

// The chart. A scene starts on March 1, 2027, so its three months begin on December 2.
import calls { Edit, Seen }
import test_tabs { BrowserTab, css }
import server/scenarios { TestClient, anonymous, becomes_true, kill, start, wait }
import ../share/hours { Hours }
import ../share/period { date, days_after }
import ../share/work { KindDetails }
import ./account { joined, rename_to, signed_in }
import ./apprenticeships { new_office, Office, terms_of }
import ./community { move_to }
import ./kinds { add_kind, retire }
import ./main { play }
import ./people { id_of }
import ./reports { correct, entry_of, report, this_weeks }
import ./small_commune { small_commune }
import ./wishes { wish_for }

with scenarios

fn first_work(member: TestClient) -> Work { copy member.send(Server.coverage.chart()).work[0] }

test "hours count for three months, and then the bar changes by itself" {
  play(() => {
    (admin, ann, bo) = (signed_in("admin"), joined("ann"), joined("bo"))
    (ann_id, bo_id) = (id_of(admin, "ann"), id_of(admin, "bo"))
    tofu = add_kind(admin, "Tofu")
    _ = report(ann, tofu, 20, "2026-12-01")
    _ = report(ann, tofu, 5, "2026-12-02")
    _ = report(bo, tofu, 3, "2027-03-01")
    expect first_work(bo).bar.total() == 8 and first_work(bo).bar.rests_on() == ann_id

    // It's now 23:00 on March 1 in UTC, and already March 2 in Tokyo.
    wait(14h)
    expect first_work(bo).bar.total() == 8
    move_to(admin, "Asia/Tokyo")
    expect first_work(bo).bar.total() == 3 and first_work(bo).bar.rests_on() == bo_id
  })
}

test "a correction moves its hours from one bar to another, and retired work has no bar" {
  play(() => {
    admin = signed_in("admin")
    (bread, tofu) = (add_kind(admin, "Bread"), add_kind(admin, "Tofu"))
    correct(admin, report(admin, bread, 4), entry_of(tofu, 3))
    expect admin.send(Server.coverage.chart()).work.map(work => work.bar.total()) == [0, 3]
    retire(admin, bread)
    expect admin.send(Server.coverage.chart()).work.map(work => copy work.id) == [tofu]
    expect anonymous().send(Server.coverage.chart()) fails e and e.kind is :signed_out
  })
}

test "someone who has left keeps their hours, and isn't a learner unless they come back" {
  play(() => {
    (admin, ann) = (signed_in("admin"), joined("ann"))
    ann_id = id_of(admin, "ann")
    tofu = add_kind(admin, "Tofu")
    _ = report(ann, tofu, 4)
    wish_for(ann, tofu)
    for has_left in [true, false] {
      admin.send(Server.people.set_disabled(ann_id, has_left))
      shown = admin.send(Server.coverage.chart())
      expect shown.members.get(ann_id)?.has_left == has_left and shown.work[0].bar.total() == 4
      expect shown.work[0].learner_ids.has(ann_id) != has_left
    }
  })
}

// The days are spread on both sides of the period's first, which is 89 days ago.
type DaysAgo = Int where 80 <= it <= 100
type Worked = Int where 1 <= it <= 2
data Shift { is_anns: Bool, is_tofu: Bool, days_ago: DaysAgo, hours: Worked }

test "a bar agrees with a plain count of the reports" (shifts: [Shift; 10]) {
  set_time_limit(2m)
  play(() => {
    (admin, ann) = (signed_in("admin"), joined("ann"))
    ann_id = id_of(admin, "ann")
    (bread, tofu) = (add_kind(admin, "Bread"), add_kind(admin, "Tofu"))
    for shift in shifts {
      day = "{days_after(date("2027-03-01"), -shift.days_ago)}"
      hours = Hours.units(shift.hours * 100)
      _ = report(
        if shift.is_anns { ann } else { admin },
        if shift.is_tofu { tofu } else { bread },
        hours,
        day,
      )
    }

    counted = shifts.filter(shift => not shift.is_tofu and shift.days_ago <= 89)
    all_hours = counted.sum(shift => Int(shift.hours))
    anns = counted.filter(shift => shift.is_anns).sum(shift => Int(shift.hours))
    bar = first_work(ann).bar
    expect bar.total().units == all_hours * 100 and bar.hours_of(ann_id).units == anns * 100
    expect bar.is_fragile() == (anns * 2 != all_hours)
  })
}

// ## Through the page

pub fn within(work: Str, selector: Str) -> Text { css("[data-work='{work}'] {selector}") }

// Returns each piece of a bar as a screen reader hears it, with where it's drawn.
pub fn pieces(tab: BrowserTab, work: Str) -> List<Text> {
  List.filled_by(tab.count(within(work, ".piece")), i => {
    piece = within(work, ".piece:nth-child({i + 1})")
    style = (tab.attribute(piece, "style") else "").replace("inset-inline-start", "from")

    // A browser lists the properties in the order that they were last set.
    place = style.split(';').list().map(part => "{part.trim()}").filter(part => part != "").sorted()
    "{tab.name_of(piece)} | {place.join("; ")};"
  })
}

pub fn figure_with_no_learner(tab: BrowserTab) -> Text { copy tab.texts(css(".stats dd"))[2] }

test "the chart divides each bar, marks what's fragile and lists its learners" with test_tabs {
  play(() => {
    tab = small_commune().cy.open_tab("/")
    expect tab.has_text(css("hgroup"), "Dec 2, 2026 – Mar 1, 2027")
    expect tab.texts(css(".work h3")) == ["Books", "Tofu", "Child care", "Cooking", "Roofs"]
    expect tab.texts(css(".work:has(.fragile) h3")) == ["Books", "Tofu", "Child care"]
    expect tab.texts(css(".total")) == ["6 hours", "20 hours", "10 hours", "20 hours", "0 hours"]
    expect tab.texts(css(".stats dd"))
      == ["3", "of 5 kinds", "1", "of 3 kinds", "56", "by 3 people", "0", "with nobody away"]

    expect pieces(tab, "Cooking") == [
      "ann: 10 hours, 50% | from: 0%; width: 50%;",
      "bo: 6 hours, 30% | from: 50%; width: 30%;",
      "cy: 4 hours, 20% | from: 80%; width: 20%;",
    ]
    expect tab.texts(css(".mainstay .who")) == ["bo", "ann", "cy"]
    expect tab.texts(within("Tofu", ".verdict")) == ["Rests on ann, who did 75% of it."]
    expect tab.texts(within("Cooking", ".verdict")) == ["Shared among 3 people."]
    expect tab.texts(within("Roofs", ".bar")) == ["No hours reported"]

    expect tab.texts(within("Tofu", ".learner > *")) == ["bo", "5 h so far", "cy"]
    expect tab.texts(css(".work:has(.wanted) h3")) == ["Books"]
  })
}

test "an open chart follows a report that tips work over half" with test_tabs {
  play(() => {
    commune = small_commune()
    tab = commune.admin.open_tab("/")
    expect not tab.is_visible(within("Cooking", ".fragile"))
    _ = report(commune.ann, commune.cooking, 0.01)
    expect becomes_true(15s, () => tab.is_visible(within("Cooking", ".fragile")))
    expect tab.texts(within("Cooking", ".verdict")) == ["Rests on ann, who did over 50% of it."]
  })
}

test "open screens follow a member who comes onto the chart and goes off it" with test_tabs {
  play(() => {
    (admin, ann) = (signed_in("admin"), joined("ann"))
    tofu = add_kind(admin, "Tofu")
    _ = report(admin, tofu, 1)
    tab = admin.open_tab(each("/", "/work/{tofu}"))
    anns = report(ann, tofu, 4)
    wish_for(ann, tofu)
    expect becomes_true(15s, () => tab.texts(css(".piece .who")) == ["ann", "Admin"])

    ann.send(Server.reports.delete(Seen.of(anns)))
    ann.send(Server.wishes.set(tofu, false))
    expect becomes_true(15s, () => not tab.has_text(css("main"), "ann"))
    expect tab.texts(css(".piece .who")) == ["Admin"]
  })
}

test "a learner isn't counted as a worker, or as cover for their own work" with test_tabs {
  play(() => {
    (admin, ann) = (signed_in("admin"), joined("ann"))
    (books, tofu) = (add_kind(admin, "Books"), add_kind(admin, "Tofu"))
    _ = report(ann, books, 4)
    wish_for(ann, books)
    wish_for(admin, tofu)
    expect ann.open_tab("/").texts(css(".stats dd"))
      == ["1", "of 2 kinds", "1", "of 1 kind", "4", "by 1 person", "0", "with nobody away"]
  })
}

test "a member sees what rests on them, and which work most needs learners" with test_tabs {
  play(() => {
    tab = small_commune().ann.open_tab("/hours")
    expect tab.texts(css(".my-part a")) == ["Tofu", "Cooking", "Child care"]
    expect tab.texts(css(".my-part strong")) == ["15 h", "10 h", "2 h"]
    expect tab.texts(css(".my-part small"))
      == ["75% of everyone's hours", "50% of everyone's hours", "20% of everyone's hours"]
    expect tab.texts(css(".my-part li:has(.fragile) a")) == ["Tofu"]

    tab.click("Work")
    expect tab.texts(css(".card:has(.fragile) h3")) == ["Books", "Child care", "Tofu"]
  })
}

test "a new community's chart says how to begin" with test_tabs {
  play(() => {
    tab = signed_in("admin").open_tab("/")
    tab.click("Go to the kinds of work")
    expect tab.is_visible("Add a kind of work")
  })
}

// ## Apprentices, and who can cover

fn beside_books(tab: BrowserTab) -> List<Text> {
  tab.texts(within("Bookkeeping", ".learners :is(h4, .name, small, .wanted)"))
}

test "a learner's teacher and progress are beside the bar, once it's running" with test_tabs {
  play(() => {
    office = new_office()
    office.theo.agree(office.propose(terms_of(office.theo, office.priya)))
    _ = office.bring_priya_near_her_goal()
    tab = office.kenji.client.open_tab("/")
    expect beside_books(tab)
      == ["Would like to learn", "Priya", "with Wendell", "9.5 of 10 hours", "Theo"]
    expect tab.texts(within("Bookkeeping", ".verdict")) == ["Rests on Wendell, who did 72% of it."]
    expect tab.texts(css(".work:has(.fragile) .total")) == ["5 hours", "41.5 hours"]

    tab.click("Priya is away")
    expect beside_books(tab)
      == ["Would like to learn", "Priya", "away", "with Wendell", "9.5 of 10 hours", "Theo"]
  })
}

test "progress takes the place of a learner's hours so far, just while it's running"
    with test_tabs {
  play(() => {
    office = new_office()
    Office { priya, theo, wendell, books, .. } = office
    _ = report(theo.client, books, 1)
    id = office.propose(terms_of(priya, wendell))
    priya.agree(id)
    _ = report(priya.client, books, 6.5)
    tab = office.kenji.client.open_tab("/")
    waiting: List<Text> = ["Would like to learn", "Priya", "8.5 h so far", "Theo", "1 h so far"]
    expect beside_books(tab) == waiting

    wendell.agree(id)
    tab.reload()
    expect beside_books(tab)
      == ["Would like to learn", "Priya", "with Wendell", "6.5 of 10 hours", "Theo", "1 h so far"]

    wendell.client.send(Server.apprenticeships.end(id))
    tab.reload()
    expect beside_books(tab) == waiting
  })
}

test "an apprentice drops off the chart once the work rests on them, and it still runs"
    with test_tabs {
  play(() => {
    office = new_office()
    Office { priya, wendell, books, .. } = office
    id = office.propose(terms_of(priya, wendell))
    for member in [priya, wendell] { member.agree(id) }
    for day in ["2027-02-01", "2027-02-02"] { _ = report(priya.client, books, 14, day) }
    tab = priya.client.open_tab("/")
    expect tab.texts(within("Bookkeeping", ".verdict")) == ["Shared among 2 people."]
    expect beside_books(tab)
      == ["Would like to learn", "Priya", "with Wendell", "0 of 10 hours", "Theo"]

    _ = report(priya.client, books, 1, "2027-02-03")
    tab.reload()
    expect tab.texts(within("Bookkeeping", ".verdict")) == ["Rests on Priya, who did 51% of it."]
    expect beside_books(tab) == ["Would like to learn", "Theo"]
    for address in ["/work/{books}", "/hours"] {
      tab.visit(address)
      expect tab.texts(css(".apprenticeship :is(.pair, .standing)"))
        == ["Priya learns Bookkeeping from Wendell", "0 of 10 hours, due Mar 29, 2027"]
    }
  })
}

test "a teacher who has lost their hours still signs off, and new names show everywhere"
    with test_tabs {
  play(() => {
    office = new_office()
    Office { marisol, priya, theo, books, .. } = office
    id = office.propose(terms_of(theo, priya, goal: 1))
    hers = priya.client.send(Server.reports.week(date("2027-02-12"))).reports[0]
    priya.client.send(Server.reports.delete(Seen.of(hers)))
    for member in [priya, theo] { member.agree(id) }
    _ = report(theo.client, books, 1)
    priya.sign_off(id)

    rename_to(priya.client, "Priya N")
    renaming = Edit.of(KindDetails { name: "Bookkeeping" }, KindDetails { name: "Accounts" })
    _ = marisol.client.send(Server.kinds.update(books, renaming))
    tab = office.kenji.client.open_tab("/")
    expect tab.texts(within("Accounts", ":is(.total, .verdict)"))
      == ["31 hours", "Rests on Wendell, who did 97% of it."]
    expect tab.texts(within("Accounts", ".learners :is(h4, .name)"))
      == ["Can cover", "Theo", "Would like to learn", "Priya N"]

    tab.click("Accounts")
    expect tab.texts(css(".trained tbody :is(td, th)")) == ["Theo", "Priya N", "Mar 1, 2027", ""]
  })
}

test "someone who is trained can cover, unless they'd be away" with test_tabs {
  play(() => {
    var office = new_office()
    id = office.bring_priya_near_her_goal()
    office = office.days_later(28)
    (priya, books) = (office.priya, office.books)
    last = report(priya.client, books, 0.5, "2027-03-31")
    office.wendell.sign_off(id)
    expect beside_books(office.kenji.client.open_tab("/"))
      == ["Can cover", "Priya", "Would like to learn", "Theo"]

    priya.client.send(Server.reports.delete(Seen.of(last)))
    for member in [priya, office.theo] { member.client.send(Server.wishes.set(books, false)) }
    before = priya.client.send(Server.coverage.chart())
    tab = office.marisol.client.open_tab("/")
    tab.click("Wendell is away")
    expect beside_books(tab) == ["Can cover", "Priya"] and tab.count(css(".cover.away")) == 0
    expect figure_with_no_learner(tab) == "1"  // Cooking rests on Priya.

    tab.click("Priya is away")
    expect beside_books(tab) == ["Can cover", "Priya", "away", "Needs a learner"]
    expect tab.count(css(".cover.away")) == 1 and figure_with_no_learner(tab) == "2"
    expect priya.client.send(Server.coverage.chart()) == before

    tab.click("Clear")
    removing = Server.apprenticeships.remove_mark(books, Seen.of(office.trained()[0]))
    expect office.theo.client.send(removing) fails e and e.kind is :forbidden
    priya.client.send(removing)
    expect becomes_true(15s, () => beside_books(tab) == ["Needs a learner"])
  })
}

test "progress outlasts a restart and the bar, and its teacher can be ticked" with test_tabs {
  play(() => {
    var office = new_office()
    _ = office.bring_priya_near_her_goal()
    kill()
    start([])
    office = office.days_later(120)
    tab = office.kenji.client.open_tab("/")
    expect tab.has_text(css("hgroup"), "Apr 2 – Jul 1, 2027")
    expect tab.texts(within("Bookkeeping", ".bar")) == ["No hours reported"]
    expect tab.count(css(".work .fragile")) == 0
    expect tab.texts(css(".teaching > *")) == ["with Wendell", "9.5 of 10 hours", "Overdue"]

    tab.click("Wendell is away")
    expect tab.texts(css(".learner:has(.teaching) :is(.name, small)"))
      == ["Priya", "with Wendell", "teacher away", "9.5 of 10 hours", "Overdue"]

    expect anonymous().send(Server.coverage.chart()) fails e and e.kind is :signed_out
    expect anonymous().send(Server.coverage.detail(office.books)) fails e and e.kind is :signed_out
  })
}

test "those who can cover are in the order of their names, without a leaver or the mainstay"
    with test_tabs {
  play(() => {
    office = new_office()
    (kenji, priya, theo, books) = (office.kenji, office.priya, office.theo, office.books)
    wish_for(kenji.client, books)
    for learner in [theo, kenji, priya] { office.train(learner, office.wendell) }
    kenji.client.send(Server.reports.delete(Seen.of(this_weeks(kenji.client)[0])))
    kenji.client.send(Server.wishes.set(books, false))
    tab = kenji.client.open_tab("/")
    expect beside_books(tab) == ["Can cover", "Kenji", "Priya", "Theo"]

    office.set_left(theo, true)
    for day in ["2027-02-01", "2027-02-02"] { _ = report(priya.client, books, 20, day) }
    expect becomes_true(15s, () => beside_books(tab) == ["Can cover", "Kenji"])
    tab.click("Kenji is away")
    expect beside_books(tab) == ["Can cover", "Kenji", "away", "Needs a learner"]
  })
}

test "those who can cover are in the picker's order, even if their names sort alike"
    with test_tabs {
  play(() => {
    office = new_office()
    Office { priya, theo, wendell, .. } = office
    for learner in [priya, theo] { office.train(learner, wendell) }
    _ = report(theo.client, add_kind(office.marisol.client, "Apples"), 1)
    rename_to(priya.client, "Ann 1")
    rename_to(theo.client, "Ann 01")
    tab = office.kenji.client.open_tab("/")
    expect tab.texts(css(".person .name")) == ["Ann 01", "Ann 1", "Wendell"]
    expect beside_books(tab) == ["Can cover", "Ann 01", "Ann 1"]
  })
}

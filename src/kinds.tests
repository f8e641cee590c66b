import test_tabs { BrowserTab, css }
import server/scenarios { TestClient, anonymous, wait }
import ../share/work { Area }
import ./account { joined, signed_in }
import ./apprenticeships { new_office }
import ./main { play }
import ./reports { report }
import ./coverage

with scenarios

// Returns the new kind's id.
pub fn add_kind(planner: TestClient, name: Str, area: Area = :household) -> Text {
  planner.send(Server.kinds.add(KindDetails { name, area }))
}

test "a planner adds kinds of work, which members see in the order of their names" {
  play(() => {
    (admin, ann) = (signed_in("admin"), joined("ann"))
    for name in ["Tofu", "child care", "Cooking"] { _ = add_kind(admin, name) }
    names = ann.send(Server.kinds.list()).map(kind => Text(kind.details.name))
    expect names == ["child care", "Cooking", "Tofu"]
    expect add_kind(ann, "Naps") fails e and e.kind is :forbidden
    expect anonymous().send(Server.kinds.list()) fails e and e.kind is :signed_out
  })
}

// Returns the kind as the page would show it.
pub fn kind_with_id(member: TestClient, id: Str) -> Kind {
  member.send(Server.kinds.list()).first_where(kind => kind.id == id) else panic("not listed")
}

pub fn retire(planner: TestClient, id: Str) { switch(planner, kind_with_id(planner, id), true) }

// Retires a kind or brings it back, with nothing edited.
pub fn switch(planner: TestClient, seen: Kind, is_retired: Bool) {
  unedited = Edit.of(seen.details, seen.details)
  _ = planner.send(Server.kinds.set_retired(Seen.of(seen), is_retired, unedited))
}

test "a planner adds, edits, retires and brings back a kind of work" with test_tabs {
  play(() => {
    tab = signed_in("admin").open_tab("/work")
    expect tab.has_text(css("main"), "There are no kinds of work yet.")
    tab.click("Add a kind of work")
    tab.type("Name", "Tofu")
    tab.type("Area", "business")
    tab.click("Add")
    expect tab.texts(css("h2")) == ["Business"] and tab.texts(css("h3")) == ["Tofu"]

    tab.click("Edit Tofu")
    tab.type("Name", "Tofu making")
    tab.click("Save")
    tab.click("Edit Tofu making")
    tab.click("Retire")
    expect tab.texts(css("h2")) == ["Retired"] and tab.texts(css("h3")) == ["Tofu making"]

    tab.click("Edit Tofu making")
    tab.click("Bring back")
    expect tab.texts(css("h2")) == ["Business"]
  })
}

test "a member is offered no change to the kinds, and the server refuses each" with test_tabs {
  play(() => {
    (admin, ann) = (signed_in("admin"), joined("ann"))
    id = add_kind(admin, "Tofu")
    tab = ann.open_tab("/work")
    expect tab.texts(css("h3")) == ["Tofu"]
    expect not tab.is_visible("Edit Tofu") and not tab.is_visible("Add a kind of work")

    renaming = Edit.of(kind_with_id(ann, id).details, KindDetails { name: "Naps" })
    expect ann.send(Server.kinds.update(id, renaming)) fails e and e.kind is :forbidden
    expect retire(ann, id) fails e and e.kind is :forbidden
  })
}

test "a kind can't be changed from a screen that's behind" {
  play(() => {
    admin = signed_in("admin")
    id = add_kind(admin, "Tofu")
    seen = kind_with_id(admin, id)
    _ = admin.send(Server.kinds.update(id, Edit.of(seen.details, KindDetails { name: "Tempeh" })))
    to_miso = Edit.of(seen.details, KindDetails { name: "Miso" })
    expect admin.send(Server.kinds.update(id, to_miso)) fails e and e.code == "changed_elsewhere"
    expect switch(admin, seen, true) fails e and e.code == "changed_elsewhere"
  })
}

// ## Retiring with an edit

test "bringing a kind back saves the edit, and so does retiring it" with test_tabs {
  play(() => {
    admin = signed_in("admin")
    id = add_kind(admin, "Cooking")
    _ = report(admin, id, 3)
    retire(admin, id)
    tab = admin.open_tab("/work")
    tab.click("Edit Cooking")
    tab.type("Name", "Cooking dinner")
    tab.click("Bring back")
    expect tab.texts(css("h2")) == ["Household"] and tab.texts(css("h3")) == ["Cooking dinner"]
    expect admin.send(Server.coverage.chart()).work.map(work => work.bar.total()) == [3]

    tab.click("Edit Cooking dinner")
    tab.type("What it involves", "Supper for forty")
    tab.click("Retire")
    expect tab.texts(css("h2")) == ["Retired"] and tab.texts(css(".about")) == ["Supper for forty"]
  })
}

test "if the edit is refused, the kind isn't retired and its apprenticeship runs" with test_tabs {
  play(() => {
    office = new_office()
    _ = office.start_priya_learning()
    before = kind_with_id(office.marisol.client, office.books)
    tab = office.marisol.client.open_tab("/work")
    tab.click("Edit Bookkeeping")
    tab.type("Name", "cooking")
    tab.click("Retire")
    expect tab.is_visible("There's already a kind of work called Cooking.")
    expect tab.value("Name") == "cooking"
    expect kind_with_id(office.marisol.client, office.books) == before
    expect office.work().apprenticeships.count(it => it.progress is not none) == 1
  })
}

// Presses Save, Enter, or whichever of "Retire" and "Bring back" is offered.
type Press = save | enter | switch

fn press(tab: BrowserTab, which: Press, is_retired: Bool) {
  match which {
    :save => tab.click("Save")
    :enter => tab.press_in("Name", "enter")
    :switch => tab.click(if is_retired { "Bring back" } else { "Retire" })
  }
}

// A field, what's typed in it, and what Tofu then becomes, unless that has to be refused.
fn edits_of_tofu() -> List<(Str, Text, KindDetails?)> {
  [
    ("Name", "Tofu", KindDetails { name: "Tofu" }),
    ("Name", "Tempeh", KindDetails { name: "Tempeh" }),
    ("Area", "land", KindDetails { name: "Tofu", area: :land }),
    ("What it involves", "Soy", KindDetails { name: "Tofu", about: "Soy" }),
    ("Name", "cooking", none),
    ("Name", "", none),
    ("Name", "\u{2800}", none),
    ("What it involves", "s".repeat(301), none),
  ]
}

test "a press does all that was asked, or else nothing, and says why" with test_tabs {
  set_time_limit(5m)
  (field, typed, edited) = copy edits_of_tofu()[each(0..edits_of_tofu().size)]
  (which, is_retired) = (each(Press.save, Press.enter, Press.switch), each(false, true))
  play(() => {
    admin = signed_in("admin")
    (id, _) = (add_kind(admin, "Tofu"), add_kind(admin, "Cooking"))
    if is_retired { retire(admin, id) }
    (before, tab) = (kind_with_id(admin, id), admin.open_tab("/work"))
    tab.click("Edit Tofu")
    tab.type(field, typed)
    press(tab, which, is_retired)
    if edited is some(details) {
      asked = Kind { id, details, is_retired: is_retired != (which is :switch) }
      expect kind_with_id(admin, id) == asked and not tab.is_visible("Save")
    } else {
      expect kind_with_id(admin, id) == before and tab.value(field) == typed
      expect tab.count(css("dialog .field-error")) == 1
    }
  })
}

test "retiring keeps my edit and another planner's, once I've been told of theirs" with test_tabs {
  play(() => {
    admin = signed_in("admin")
    id = add_kind(admin, "Tofu")
    tab = admin.open_tab("/work")
    tab.click("Edit Tofu")
    tab.type("Name", "Tempeh")
    theirs = KindDetails { name: "Tofu", about: "Soy" }
    _ = admin.send(Server.kinds.update(id, Edit.of(KindDetails { name: "Tofu" }, theirs)))

    // Once the page has heard of their edit, the form stops one press and the decision another.
    (delay, stops) = each((0s, 1), (15s, 2))
    wait(delay)
    for _ in 0..stops {
      tab.click("Retire")
      expect tab.has_text(css("dialog .form-error"), "changed")
      expect kind_with_id(admin, id) == Kind { id, details: theirs, is_retired: false }
      expect tab.value("Name") == "Tempeh" and tab.value("What it involves") == "Soy"
    }

    tab.click("Retire")
    expect kind_with_id(admin, id)
      == Kind { id, details: KindDetails { name: "Tempeh", about: "Soy" }, is_retired: true }
  })
}

test "what's typed while a kind is being retired isn't dropped unsaid" with test_tabs {
  play(() => {
    admin = signed_in("admin")
    _ = add_kind(admin, "Tofu")
    tab = admin.open_tab("/work")
    tab.click("Edit Tofu")
    tab.set_network(:late_request(5s))
    tab.click("Retire")
    tab.type("What it involves", "Soy")
    wait(10s)
    expect tab.screen().contains("Soy")
  })
}

// A field for one line would drop the break, if the name were read back from it.
test "with nothing edited, retiring leaves the name as it is" with test_tabs {
  play(() => {
    admin = signed_in("admin")
    details = KindDetails { name: "Egg\nrun", about: "Early\r\nand late " }
    (id, tab) = (admin.send(Server.kinds.add(details)), admin.open_tab("/work"))
    tab.click(css(".title button"))
    tab.click("Retire")
    expect kind_with_id(admin, id) == Kind { id, details, is_retired: true }
  })
}

import test_tabs { css }
import server/scenarios { TestClient, anonymous, checkpoint, kill, start }
import ./account { joined, mailed_code, signed_in }
import ./main { play }
import ./people
import ./reset

pub fn id_of(staff: TestClient, name: Str) -> Text {
  everyone = staff.send(Server.people.list())
  copy (everyone.first_where(it => it.email == "{name}@example.com") else panic("not listed")).id
}

test "an admin invites someone as a planner, demotes them, and marks them as having left"
    with scenarios, test_tabs {
  play(() => {
    (office, since) = (signed_in("admin").open_tab("/account"), checkpoint())
    office.click("People")
    office.click("Invite someone")
    office.type("Their name", "ann")
    office.type("Their email", "ann@example.com")
    office.type("Their role", "planner")
    office.click("Invite")
    anonymous().send(Server.reset.set_password(mailed_code("ann", since), "a-password"))

    ann = signed_in("ann")
    expect ann.send(Server.people.list()).size == 2
    office.click("Change ann")
    office.click("Make member")
    expect ann.send(Server.people.list()) fails e and e.kind is :forbidden
    office.click("Mark as having left")
    office.click("Done")
    expect office.texts(css("tbody td:nth-child(4)")) == ["Lives here", "Has left"]
    expect ann.send(Server.people.list()) fails e and e.kind is :signed_out
  })
}

test "a planner can't give a role, or change their equals or an admin" with scenarios {
  play(() => {
    (ann, _) = (joined("ann", :planner), joined("bo", :planner))
    inviting = Server.people.invite("cy", "cy@example.com", :planner)
    expect ann.send(inviting) fails e and e.kind is :forbidden
    for person in ann.send(Server.people.list()) {
      expect ann.send(Server.people.set_disabled(person.id, true)) fails e and e.kind is :forbidden
    }
  })
}

test "an admin can disable another, even the first, but not themselves" with scenarios {
  play(() => {
    (ann, first) = (joined("ann", :admin), signed_in("admin"))
    ann_id = id_of(ann, "ann")
    ann.send(Server.people.set_disabled(id_of(ann, "admin"), true))
    expect first.send(Server.people.list()) fails e and e.kind is :signed_out
    expect ann.send(Server.people.set_disabled(ann_id, true)) fails e and e.kind is :forbidden
  })
}

test "an admin who is added at a later start doesn't get the first one's name" with scenarios {
  play(() => {
    for name in ["second", "third"] {
      kill()
      start(["ADMIN_EMAIL={name}@example.com"])
    }

    names = signed_in("third").send(Server.people.list()).map(person => copy person.name)
    expect names.sorted() == ["Admin", "Admin 2", "Admin 3"]
  })
}

test "a planner withdraws an invitation, and a member can't open the list"
    with scenarios, test_tabs {
  play(() => {
    (pat, ann) = (joined("pat", :planner), joined("ann"))
    pat.send(Server.people.invite("bo", "bo@example.com", :member))
    tab = pat.open_tab("/people")
    expect tab.texts(css("tbody td:nth-child(4)"))
      == ["Lives here", "Lives here", "Invited", "Lives here"]
    expect not tab.is_visible("Change Admin")
    tab.click("Change bo")
    expect not tab.is_visible("Make planner")
    tab.click("Withdraw the invitation")
    expect tab.count(css("tbody tr")) == 3

    expect not ann.open_tab("/").is_visible("People")
    expect ann.open_tab("/people").count(css("tbody tr")) == 0
  })
}

test "a second invitation to an address replaces the first, and outlasts whoever sent it"
    with scenarios, test_tabs {
  play(() => {
    (admin, pat) = (signed_in("admin"), joined("Pat", :planner))
    codes = ["Rosa", "Sam"].map(name => {
      since = checkpoint()
      pat.send(Server.people.invite(name, "family@example.com", :member))
      mailed_code("family", since)
    })

    tab = pat.open_tab("/people")
    expect tab.count(css("tbody tr")) == 3 and not tab.has_text(css("tbody"), "Rosa")
    expect tab.has_text(css("tbody tr:last-child"), "Sam")
    expect tab.texts(css("tbody td:nth-child(4)")) == ["Lives here", "Lives here", "Invited"]

    admin.send(Server.people.set_disabled(id_of(admin, "pat"), true))
    expect anonymous().send(Server.reset.set_password(codes[0], "a-password")) fails e
      and e.message == "This link has been used or has expired."
    anonymous().send(Server.reset.set_password(codes[1], "a-password"))
    expect signed_in("family").send(Server.account.my_name()) == "Sam"
  })
}

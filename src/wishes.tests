import test_tabs { css }
import server/scenarios { TestClient, anonymous, becomes_true, wait }
import ./account { joined, signed_in }
import ./coverage
import ./kinds { add_kind, retire }
import ./main { play }

with scenarios

pub fn wish_for(member: TestClient, kind_id: Str) { member.send(Server.wishes.set(kind_id, true)) }

test "a member marks and unmarks work, and their other device follows" with test_tabs {
  play(() => {
    (admin, ann) = (signed_in("admin"), joined("ann"))
    (tofu, _) = (add_kind(admin, "Tofu"), add_kind(admin, "Cooking"))
    (laptop, phone) = (ann.open_tab("/work"), ann.open_tab("/work", browser: "phone"))
    laptop.click("I'd like to learn Tofu")
    expect becomes_true(15s, () => phone.is_checked("I'd like to learn Tofu"))
    expect not phone.is_checked("I'd like to learn Cooking")
    expect ann.send(Server.wishes.mine()) == [tofu]

    phone.click("I'd like to learn Tofu")
    expect ann.send(Server.wishes.mine()).is_empty()
  })
}

test "one member's wish is no other's to change" {
  play(() => {
    (admin, ann) = (signed_in("admin"), joined("ann"))
    tofu = add_kind(admin, "Tofu")
    for _ in 0..2 { wish_for(ann, tofu) }
    expect admin.send(Server.wishes.mine()).is_empty()
    admin.send(Server.wishes.set(tofu, false))
    expect anonymous().send(Server.wishes.set(tofu, false)) fails e and e.kind is :signed_out
    expect ann.send(Server.wishes.mine()) == [tofu]
  })
}

test "work that's retired or unknown can't be wished for" {
  play(() => {
    admin = signed_in("admin")
    tofu = add_kind(admin, "Tofu")
    retire(admin, tofu)
    expect wish_for(admin, tofu) fails e and e.message.contains("Tofu has been retired")
    expect wish_for(admin, "no-such-kind") fails e and e.kind is :not_found
  })
}

test "a member can take back a wish for work that has since been retired" with test_tabs {
  play(() => {
    (admin, ann) = (signed_in("admin"), joined("ann"))
    tofu = add_kind(admin, "Tofu")
    wish_for(ann, tofu)
    retire(admin, tofu)
    tab = ann.open_tab("/work/{tofu}")
    expect tab.has_text(css("tbody"), "ann")
    tab.click("I'd like to learn Tofu")
    expect admin.send(Server.coverage.detail(tofu)).wished_since.is_empty()
  })
}

test "each screen offers just the changes to a wish that the server accepts" with test_tabs {
  set_time_limit(2m)
  (is_wished, is_retired) = (each(false, true), each(false, true))
  play(() => {
    (admin, ann) = (signed_in("admin"), joined("ann"))
    tofu = add_kind(admin, "Tofu")
    for member in [admin, ann] { member.send(Server.wishes.set(tofu, is_wished)) }
    if is_retired { retire(admin, tofu) }
    addresses: List<Text> = ["/work", "/work/{tofu}"]
    for member in [admin, ann] {
      offers =
        addresses.map(address => member.open_tab(address).is_visible("I'd like to learn Tofu"))
      is_accepted = member.post_call(Server.wishes.set(tofu, not is_wished)).status() == 200
      expect offers == [is_accepted, is_accepted]
    }
  })
}

test "a tick shows at once, and goes back if it can't be saved" with test_tabs {
  play(() => {
    admin = signed_in("admin")
    _ = add_kind(admin, "Tofu")
    tab = admin.open_tab("/work")
    tab.set_network(:offline)
    tab.click("I'd like to learn Tofu")
    expect tab.is_checked("I'd like to learn Tofu")
    wait(1m)
    expect not tab.is_checked("I'd like to learn Tofu")
    expect tab.has_text(css("body"), "The server can't be reached")
  })
}

import test_tabs { css, role }
import server/scenarios { TestClient }
import ./account { joined, signed_in }
import ./main { play }

with scenarios

pub fn move_to(planner: TestClient, time_zone: Str) {
  before = planner.send(Server.community.settings())
  _ = planner.send(Server.community.update(Edit.of(before, Settings { ..before, time_zone })))
}

// A scene starts on March 1 at 09:00 UTC, when it's still February in Honolulu.
test "a planner names the community, and its day follows its time zone" with test_tabs {
  play(() => {
    tab = signed_in("admin").open_tab("/community")
    expect tab.texts(css("strong")) == ["Monday, March 1, 2027"]
    tab.type("Community name", "Alder Creek")
    tab.type("Time zone", "honol")
    tab.click(role(:option, "Pacific/Honolulu"))
    tab.click("Save")
    expect tab.texts(css("strong")) == ["Sunday, February 28, 2027"]
    expect joined("ann").open_tab("/").texts(css(".brand")) == ["Alder Creek"]
  })
}

test "a member can't change the settings, and a time zone has to exist" {
  play(() => {
    expect move_to(joined("ann"), "Europe/Berlin") fails e and e.kind is :forbidden
    expect move_to(signed_in("admin"), "Mars/Olympus") fails e
      and e.message == "Choose a time zone from the list."
  })
}

test "a time zone is found by its standard name, and can be saved" with test_tabs {
  (typed, label, zone) = each(
    ("America/New_York", "America/New York", "America/New_York"),
    ("new_york", "America/New York", "America/New_York"),
    ("new york", "America/New York", "America/New_York"),
    ("America/Port_of_Spain", "America/Port of Spain", "America/Port_of_Spain"),
  )
  play(() => {
    admin = signed_in("admin")
    tab = admin.open_tab("/community")
    tab.type("Time zone", "Mars/Olympus_Mons")
    expect tab.is_visible("No matches")
    tab.type("Time zone", typed)
    expect tab.texts(css("[role=option]")) == [label]
    tab.click(role(:option, label))
    tab.click("Save")
    expect admin.send(Server.community.settings()).time_zone == zone
  })
}

test "every zone that the server lists is offered, with underscores or spaces" with test_tabs {
  set_time_limit(5m)
  play(() => {
    admin = signed_in("admin")
    tab = admin.open_tab("/community")
    for zone in admin.send(Server.community.time_zones()) {
      spaced = zone.replace("_", " ")
      for typed in Set.of([zone, spaced]) {
        tab.type("Time zone", typed)
        expect tab.texts(css("[role=option]")).has(spaced)
      }
    }
  })
}

import server/scenarios { TestClient, anonymous }
import ../share/work { Area }
import ./account { joined, signed_in }
import ./main { play }

with scenarios

// Returns the new kind's id.
pub fn add_kind(planner: TestClient, name: Str, area: Area = :household) -> Text {
  planner.send(Server.kinds.add(KindDetails { name, area }))
}

test "a planner adds kinds of work, which members see in the order of their names" {
  play(() => {
    (admin, ann) = (signed_in("admin"), joined("ann"))
    for name in ["Tofu", "child care", "Cooking"] { _ = add_kind(admin, name) }
    names = ann.send(Server.kinds.list()).map(kind => Text(kind.details.name))
    expect names == ["child care", "Cooking", "Tofu"]
    expect add_kind(ann, "Naps") fails e and e.kind is :forbidden
    expect anonymous().send(Server.kinds.list()) fails e and e.kind is :signed_out
  })
}

test "two kinds can't have the same name, however it's typed" {
  play(() => {
    admin = signed_in("admin")
    _ = add_kind(admin, "Cooking")
    expect add_kind(admin, " COOKING ") fails e
      and e.message == "There's already a kind of work called Cooking."
  })
}

// A community that's small enough to work out its chart by hand.
import server/scenarios { TestClient }
import ../share/hours { Hours }
import ./account { joined, signed_in }
import ./kinds { add_kind }
import ./reports { report }
import ./wishes { wish_for }

pub data Commune {
  admin: TestClient,
  ann: TestClient,
  bo: TestClient,
  cy: TestClient,
  cooking: Text,
  tofu: Text,
}

//              ann  bo  cy   Who would like to learn it
//  Books         .   6   .
//  Child care    2   2   6   ann
//  Cooking      10   6   4   cy
//  Roofs         .   .   .
//  Tofu         15   5   .   ann, cy and bo
pub fn small_commune() -> Commune {
  (admin, ann, bo, cy) = (signed_in("admin"), joined("ann"), joined("bo"), joined("cy"))
  [books, care, cooking, _, tofu] = ["Books", "Child care", "Cooking", "Roofs", "Tofu"].map(
    name => add_kind(admin, name)
  ) else panic("there are five")
  for (member, kind_id, hours) in [
    (ann, care, 2), (ann, cooking, 10), (bo, books, 6), (bo, care, 2), (bo, cooking, 6),
    (bo, tofu, 5), (cy, care, 6), (cy, cooking, 4),
  ] {
    _ = report(member, kind_id, Hours.units(hours * 100), "2027-02-10")
  }

  for day in ["2026-12-01", "2027-01-05", "2027-02-11"] { _ = report(ann, tofu, 7.5, day) }
  for member in [ann, cy, bo] { wish_for(member, tofu) }
  wish_for(ann, care)
  wish_for(cy, cooking)
  Commune { admin, ann, bo, cy, cooking, tofu }
}

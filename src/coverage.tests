// A scene starts on March 1, 2027, so its three months begin on December 2.
import server/scenarios { TestClient, anonymous, wait }
import ../share/hours { Hours }
import ../share/period { date, days_after }
import ./account { joined, signed_in }
import ./community { move_to }
import ./kinds { add_kind, retire }
import ./main { play }
import ./people { invited }
import ./reports { correct, entry_of, report }
import ./wishes { wish_for }

with scenarios

fn first_work(member: TestClient) -> Work { copy member.send(Server.coverage.chart()).work[0] }

test "hours count for three months, and then the bar changes by itself" {
  play(() => {
    (admin, (ann, ann_id), (bo, bo_id)) = (signed_in("admin"), invited("ann"), invited("bo"))
    tofu = add_kind(admin, "Tofu")
    _ = report(ann, tofu, 20, "2026-12-01")
    _ = report(ann, tofu, 5, "2026-12-02")
    _ = report(bo, tofu, 3, "2027-03-01")
    expect first_work(bo).bar.total() == 8 and first_work(bo).bar.rests_on() == ann_id

    // It's now 23:00 on March 1 in UTC, and already March 2 in Tokyo.
    wait(14h)
    expect first_work(bo).bar.total() == 8
    move_to(admin, "Asia/Tokyo")
    expect first_work(bo).bar.total() == 3 and first_work(bo).bar.rests_on() == bo_id
  })
}

test "a correction moves its hours from one bar to another, and retired work has no bar" {
  play(() => {
    admin = signed_in("admin")
    (bread, tofu) = (add_kind(admin, "Bread"), add_kind(admin, "Tofu"))
    correct(admin, report(admin, bread, 4), entry_of(tofu, 3))
    expect admin.send(Server.coverage.chart()).work.map(work => work.bar.total()) == [0, 3]
    retire(admin, bread)
    expect admin.send(Server.coverage.chart()).work.map(work => copy work.id) == [tofu]
    expect anonymous().send(Server.coverage.chart()) fails e and e.kind is :signed_out
  })
}

test "someone who has left keeps their hours, and isn't a learner unless they come back" {
  play(() => {
    (admin, (ann, ann_id)) = (signed_in("admin"), invited("ann"))
    tofu = add_kind(admin, "Tofu")
    _ = report(ann, tofu, 4)
    wish_for(ann, tofu)
    for has_left in [true, false] {
      admin.send(Server.people.set_disabled(ann_id, has_left))
      shown = admin.send(Server.coverage.chart())
      expect shown.members.get(ann_id)?.has_left == has_left and shown.work[0].bar.total() == 4
      expect shown.work[0].learner_ids.has(ann_id) != has_left
    }
  })
}

// The days are spread on both sides of the period's first, which is 89 days ago.
type DaysAgo = Int where 80 <= it <= 100
type Worked = Int where 1 <= it <= 2
data Shift { is_anns: Bool, is_tofu: Bool, days_ago: DaysAgo, hours: Worked }

test "a bar agrees with a plain count of the reports" (shifts: [Shift; 10]) {
  set_time_limit(2m)
  play(() => {
    (admin, (ann, ann_id)) = (signed_in("admin"), invited("ann"))
    (bread, tofu) = (add_kind(admin, "Bread"), add_kind(admin, "Tofu"))
    for shift in shifts {
      day = "{days_after(date("2027-03-01"), -shift.days_ago)}"
      hours = Hours.units(shift.hours * 100)
      _ = report(
        if shift.is_anns { ann } else { admin },
        if shift.is_tofu { tofu } else { bread },
        hours,
        day,
      )
    }

    counted = shifts.filter(shift => not shift.is_tofu and shift.days_ago <= 89)
    all_hours = counted.sum(shift => Int(shift.hours))
    anns = counted.filter(shift => shift.is_anns).sum(shift => Int(shift.hours))
    bar = first_work(ann).bar
    expect bar.total().units == all_hours * 100 and bar.hours_of(ann_id).units == anns * 100
    expect bar.is_fragile() == (anns * 2 != all_hours)
  })
}

// One kind of work's own screen. Its apprenticeships are tested in apprenticeships.tests.
import test_tabs { BrowserTab, css, role }
import server/scenarios { wait }
import ./account { joined, signed_in }
import ./kinds { add_kind }
import ./main { play }
import ./reports { report }
import ./small_commune { small_commune }

with scenarios

test "a kind's own screen has its figures, its learners and its earlier bars" with test_tabs {
  play(() => {
    commune = small_commune()
    _ = report(commune.admin, commune.tofu, 3, "2026-09-01")
    tab = commune.cy.open_tab("/")
    tab.click("Tofu")
    expect tab.texts(css("tbody td, tbody th")) == [
      "ann", "15", "75%", "Mar 1, 2027",
      "bo", "5", "25%", "Mar 1, 2027",
      "cy", "0", "0%", "Mar 1, 2027",
    ]
    expect tab.texts(css(".handover p")) == [
      "This rests on ann. If others had done 5 hours of that work instead, ann would be down to half.",
    ]
    expect tab.texts(css(".quarter p span")) == [
      "Sep 2 – Dec 1, 2026",
      "7.5 hours",
      "Jun 2 – Sep 1, 2026",
      "3 hours",
      "Mar 2 – Jun 1, 2026",
      "0 hours",
    ]
    expect tab.texts(css(".quarter .who")) == ["ann", "Admin"]

    tab.click("I'd like to learn Tofu")
    expect tab.count(css("tbody tr")) == 2
    tab.click("Try it with ann away")
    expect tab.is_checked("ann is away")

    tab.click("Cooking")
    expect tab.texts(css(".total")) == ["20 hours"] and tab.count(css(".handover, .fragile")) == 0
    tab.visit("/work/no-such-kind")
    expect tab.is_visible("There's no such kind of work.")
  })
}

// Presses Tab this many times, and returns the tooltips that appear.
fn tips_by_keyboard(tab: BrowserTab, presses: Int) -> List<Text> {
  var tips = List<Text>()
  for _ in 0..presses {
    tab.press("tab")
    wait(1s)
    tips.append(tab.texts(role(:tooltip)))
  }

  tips
}

test "the keyboard can find out who did a narrow piece of an earlier bar" with test_tabs {
  play(() => {
    (admin, ann) = (signed_in("admin"), joined("ann"))
    tofu = add_kind(admin, "Tofu")
    (_, _) = (report(admin, tofu, 24, "2026-10-01"), report(ann, tofu, 0.25, "2026-10-01"))
    tab = admin.open_tab("/work/{tofu}")
    tab.hover(css(".quarter .piece:last-child"))
    wait(1s)
    expect tab.texts(role(:tooltip)) == ["ann: 0.25 hours, 1%"]

    tab.hover(css("h1"))
    expect tips_by_keyboard(tab, 15).has("ann: 0.25 hours, 1%")
  })
}

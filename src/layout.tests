// What every screen has to do: fit a phone, work from the keyboard, and never panic.
import calls { Edit }
import test_tabs { css }
import server/scenarios
import ./account { joined }
import ./alder_creek { alder_creek }
import ./apprenticeships { new_office, terms_of }
import ./copying { new_kitchen }
import ./kinds { add_kind, retire }
import ./main { play }
import ./reports { report }
import ./wishes { wish_for }

fn addresses_of_screens(kind_id: Str) -> List<Text> {
  ["/", "/hours?week=2027-02-22", "/work", "/work/{kind_id}", "/people", "/community", "/account"]
}

const long_name = "Wolfeschlegelsteinhausenbergerdorffwelchevoralternwaren"

test "every screen fits a phone" with scenarios, test_tabs {
  set_time_limit(5m)
  play(() => {
    planner = copy (alder_creek().get("Marisol") else panic("she lives there"))
    _ = planner.send(Server.account.rename(Edit.of("Marisol", long_name)))
    kind_id = add_kind(planner, long_name)
    _ = report(planner, kind_id, 1, "2027-02-23")
    tab = planner.open_tab("/")
    tab.resize(360, 740)
    for address in addresses_of_screens(kind_id) {
      tab.visit(address)
      expect not tab.overflows_horizontally(css("html"))
    }
  })
}

test "apprenticeships fit a phone" with scenarios, test_tabs {
  set_time_limit(5m)
  play(() => {
    var office = new_office()
    wish_for(office.marisol.client, office.books)
    office.train(office.theo, office.wendell)
    _ = office.bring_priya_near_her_goal()
    _ = office.propose(terms_of(office.marisol, office.priya, goal: 499.99, weeks: 52))
    office = office.days_later(28)
    for (name, member) in [
      ("Marisol", office.marisol),
      ("Wendell", office.wendell),
      ("Priya", office.priya),
      ("Theo", office.theo),
    ] {
      _ = member.client.send(Server.account.rename(Edit.of(name, "{name}{long_name}")))
    }

    tab = office.marisol.client.open_tab("/")
    tab.resize(360, 740)
    for address in ["/?away={office.wendell.id}", "/hours", "/work/{office.books}"] {
      tab.visit(address)
      expect not tab.overflows_horizontally(css("html"))
    }

    tab.click("Propose one")
    expect not tab.overflows_horizontally(css("dialog[open]"))

    tab.click("Cancel")
    tab.click("I'd like to learn Bookkeeping")
    expect not tab.overflows_horizontally(css("dialog[open]"))
    tab.click("Cancel")
    expect tab.is_checked("I'd like to learn Bookkeeping")
  })
}

test "copying a week fits a phone" with scenarios, test_tabs {
  set_time_limit(5m)
  play(() => {
    kitchen = new_kitchen()
    retire(kitchen.admin, kitchen.garden)
    _ = report(kitchen.ann, add_kind(kitchen.admin, long_name), 23, "2027-02-24")
    tab = kitchen.ann.open_tab("/hours?week=2027-02-22")
    tab.resize(360, 740)
    tab.click("Copy the week before")
    expect not tab.overflows_horizontally(css("dialog[open]"))
    tab.click("Copy them")
    expect tab.is_visible(
      "Copied 1 report (3 hours). 3 were left out: 1 because its work is retired and 2 because a day has only 24 hours."
    )
    for part in ["html", ".week-heading", ".toast"] {
      expect not tab.overflows_horizontally(css(part))
    }
  })
}

// A kind's own screen spells out what's in the tips of its latest bar, and whom the work rests on.
// So those needn't take the focus, and Tab doesn't stop at every piece of the chart.
const only_in_a_tip =
  "[data-tip]:not(.badge.fragile, .work .piece, [aria-label='Who did it'] .piece)"

test "the keyboard reaches whatever only a tooltip tells" with scenarios, test_tabs {
  set_time_limit(5m)
  play(() => {
    planner = joined("pat", :planner)
    kind_id = add_kind(planner, "Cooking")
    for day in ["2027-03-01", "2026-12-01", "2026-06-01"] { _ = report(planner, kind_id, 2, day) }
    for address in addresses_of_screens(kind_id) {
      tab = planner.open_tab(address)
      expect tab.count(css("{only_in_a_tip}:not(a[href], button, [tabindex='0'])")) == 0
    }
  })
}

test "no screen panics when a planner clicks and types at random" with scenarios, test_tabs {
  set_time_limit(5m)
  play(() => {
    planner = joined("pat", :planner)
    _ = report(planner, add_kind(planner, "Cooking"), 2)
    planner.open_tab(each("/", "/hours", "/work")).run_random_steps(40)
  })
}

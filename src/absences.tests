// Ticking possible absences on the chart.
import test_tabs { css }
import server/scenarios { becomes_true, wait }
import ./account { joined, signed_in }
import ./coverage { figure_with_no_learner, pieces, within }
import ./kinds { add_kind }
import ./main { play }
import ./people { id_of }
import ./reports { report }
import ./small_commune { small_commune }
import ./wishes { wish_for }

with scenarios

test "ticked absences empty their part of each bar, and the worst hit comes first" with test_tabs {
  play(() => {
    tab = small_commune().admin.open_tab("/")
    expect tab.texts(css(".person > :not(input)"))
      == ["ann", "carries 1", "bo", "carries 1", "cy", "carries 1"]

    tab.click("ann is away")
    expect tab.texts(css(".work h3")) == ["Tofu", "Cooking", "Child care", "Books", "Roofs"]
    expect tab.texts(css(".uncovered")) == ["75% uncovered", "50% uncovered", "20% uncovered"]
    expect tab.texts(css(".all-uncovered dd")) == ["27", "48%, with 1 away"]
    expect pieces(tab, "Cooking") == [
      "bo: 6 hours, 30% | from: 0%; width: 30%;",
      "cy: 4 hours, 20% | from: 30%; width: 20%;",
      "ann (away): 10 hours, 50% | from: 50%; width: 50%;",
    ]
    expect tab.texts(css(".outlook")) == [
      "There would be 15 hours to cover, and the rest would lean on bo.",
      "There would be 10 hours to cover, and the rest would lean on bo.",
      "There would be 2 hours to cover.",
    ]
    expect tab.texts(within("Child care", ".learner > *")) == ["ann", "away"]
    expect tab.texts(css(".work:has(.wanted) h3")) == ["Child care", "Books"]

    tab.click("bo is away")
    expect tab.texts(within("Tofu", ".uncovered")) == ["100% uncovered"]
    expect tab.texts(within("Tofu", ".piece.away .who")) == ["ann", "bo"]
    expect tab.has_text(within("Tofu", ".outlook"), "and nobody who has done it lately.")
    expect tab.texts(css(".work:has(.fragile) h3")) == ["Books", "Tofu", "Child care"]

    tab.click("ann is away")
    expect tab.texts(css(".all-uncovered dd")) == ["19", "34%, with 1 away"]
    tab.click("Clear")
    expect tab.count(css(".uncovered")) == 0 and not tab.is_checked("bo is away")
  })
}

test "trying out absences needs no server, and changes nothing that anyone else sees"
    with test_tabs {
  play(() => {
    commune = small_commune()
    before = commune.bo.send(Server.coverage.chart())
    (planners, anns) = (commune.admin.open_tab("/"), commune.ann.open_tab("/"))
    planners.set_network(each(:ok, :offline))
    for name in ["ann", "bo", "cy"] { planners.click("{name} is away") }
    expect planners.texts(css(".all-uncovered dd")) == ["56", "100%, with 3 away"]

    planners.set_network(:ok)
    wait(1m)
    expect commune.bo.send(Server.coverage.chart()) == before
    expect anns.texts(css(".all-uncovered dd")) == ["0", "with nobody away"]
  })
}

test "a plan's address shows the same absences to someone else" with test_tabs {
  play(() => {
    commune = small_commune()
    planners = commune.admin.open_tab("/?away=nobody..")
    expect planners.texts(css(".all-uncovered dd")) == ["0", "with nobody away"]
    planners.click("cy is away")
    wait(1s)
    anns = commune.ann.open_tab(planners.address())
    expect anns.is_checked("cy is away")
    expect anns.texts(css(".all-uncovered dd")) == ["10", "18%, with 1 away"]
  })
}

test "someone who has left is always away" with test_tabs {
  play(() => {
    admin = copy small_commune().admin
    admin.send(Server.people.set_disabled(id_of(admin, "cy"), true))
    tab = admin.open_tab("/")
    expect tab.is_checked("cy is away") and tab.is_disabled("cy is away")
    expect tab.texts(css(".uncovered")) == ["60% uncovered", "20% uncovered"]
    expect tab.texts(within("Tofu", ".learner .name")) == ["bo"]
    expect tab.texts(css(".work h3")) == ["Books", "Tofu", "Child care", "Cooking", "Roofs"]
  })
}

test "shared work needs a learner once it would lose over half, and its learner too"
    with test_tabs {
  play(() => {
    tab = small_commune().admin.open_tab("/")
    for name in ["bo", "cy"] { tab.click("{name} is away") }
    expect not tab.is_visible(within("Cooking", ".wanted"))
    for name in ["bo", "ann"] { tab.click("{name} is away") }
    expect tab.texts(within("Cooking", ".uncovered")) == ["70% uncovered"]
    expect tab.is_visible(within("Cooking", ".wanted"))
  })
}

test "the figure for no learner counts just the fragile rows that say they need one"
    with test_tabs {
  play(() => {
    tab = small_commune().admin.open_tab("/")
    for (name, fragile, all) in [("ann", 2, 2), ("cy", 2, 3), ("bo", 3, 4)] {
      tab.click("{name} is away")
      expect figure_with_no_learner(tab) == "{fragile}"
      expect tab.count(css(".work:has(.fragile):has(.wanted)")) == fragile
      expect tab.count(css(".wanted")) == all
    }
  })
}

// ## Searching the list of people

test "a long list of people can be searched, and keeps the ticks that it hides" with test_tabs {
  play(() => {
    admin = signed_in("admin")
    tofu = add_kind(admin, "Tofu")
    for number in 10..26 { _ = report(joined("m{number}"), tofu, 1) }
    tab = admin.open_tab("/")
    tab.click("m10 is away")
    tab.type("Find someone", "25")
    expect tab.texts(css(".person .name")) == ["m25"]
    tab.click("m25 is away")
    expect tab.texts(css(".all-uncovered dd")) == ["2", "13%, with 2 away"]
  })
}

test "the search stays when the list gets short, until it's emptied" with test_tabs {
  play(() => {
    admin = signed_in("admin")
    (tofu, learner) = (add_kind(admin, "Tofu"), joined("m15"))
    for number in 0..15 { _ = report(joined("m{number}"), tofu, 1) }
    wish_for(learner, tofu)
    tab = admin.open_tab("/")
    tab.click("m1 is away")
    tab.type("Find someone", "m3")
    learner.send(Server.wishes.set(tofu, false))
    expect becomes_true(15s, () => tab.count(css(".learner")) == 0)
    expect tab.count(css("input[type=search]")) == 1 and tab.value("Find someone") == "m3"
    expect tab.texts(css(".person .name")) == ["m3"]

    tab.type("Find someone", "")
    expect Set.of(tab.texts(css(".person .name"))) == Set.of(List.filled_by(15, n => "m{n}"))
    expect tab.is_checked("m1 is away") and tab.count(css("input[type=search]")) == 0
  })
}

// The planner types a search if there's a box, and then learners bring the list to 14 to 17 people.
data Turn { search: Text, learners: Int }

// Tries each search with each change of the list's length.
fn all_turns() -> List<Turn> {
  var turns = List<Turn>()
  for search in ["m1", "", "learner", "nobody", " "] {
    for from in 0..=3 {
      for to in 0..=3 {
        if to == from { continue }
        for learners in [from, to] { turns.push(Turn { search, learners }) }
      }
    }
  }

  turns
}

test "whoever comes and goes, only a search that can be seen hides anyone" with test_tabs {
  set_time_limit(5m)
  play(() => {
    admin = signed_in("admin")
    tofu = add_kind(admin, "Tofu")
    workers = List.filled_by(14, n => "m{n}")
    for name in workers { _ = report(joined(name), tofu, 1) }
    learners = List.filled_by(3, n => joined("learner{n}"))
    for learner in learners { wish_for(learner, tofu) }
    tab = admin.open_tab("/")
    var typed = ""
    for turn in all_turns() {
      if tab.count(css("input[type=search]")) == 1 {
        typed = turn.search
        tab.type("Find someone", typed)
      }

      for n, learner in learners { learner.send(Server.wishes.set(tofu, n < turn.learners)) }
      expect becomes_true(15s, () => tab.count(css(".learner")) == turn.learners)
      everyone = workers + List.filled_by(turn.learners, n => "learner{n}")
      has_box = tab.count(css("input[type=search]")) == 1
      expect has_box == (everyone.size > 15 or not typed.is_empty())
      expect not has_box or tab.value("Find someone") == typed
      expect Set.of(tab.texts(css(".person .name")))
        == Set.of(everyone.filter(name => name.contains(typed)))
    }
  })
}

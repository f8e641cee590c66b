import ./bar { bar_of }
import ./hours { ReportedHours }
import ./period { date, three_months_to }

fn work_of(name: Str, reports: [(Str, ReportedHours)], learner_ids: [Text] = []) -> Work {
  Work {
    id: name,
    details: KindDetails { name },
    bar: bar_of(reports),
    learner_ids,
    trained_ids: [],
    apprenticeships: [],
  }
}

// Dee has left.
fn chart_of(take work: List<Work>) -> Chart {
  ids: List<Text> = ["ann", "bo", "cy", "dee"]
  members = Map.of(ids, id => (copy id, Member { id, name: id, has_left: id == "dee" }))
  Chart(three_months_to(date("2027-03-01")), members, work)
}

fn order(chart: Chart, ticked: [Text]) -> List<Text> {
  chart.by_concern(Set.of(ticked)).map(work => copy work.id)
}

test "work that ties keeps the order of its names, and work with no hours comes last" {
  chart = chart_of([
    work_of("Apples", []),
    work_of("Bees", [("ann", 1), ("bo", 1)]),
    work_of("Cheese", [("bo", 5), ("ann", 5)]),
  ])
  expect order(chart, []) == ["Bees", "Cheese", "Apples"]
  expect order(chart, ["ann"]) == ["Bees", "Cheese", "Apples"]
  expect order(chart_of([]), ["ann"]).is_empty()
}

test "someone who has left only counts toward the order once somebody is ticked" {
  chart =
    chart_of([work_of("Bees", [("ann", 9), ("cy", 1)]), work_of("Cheese", [("dee", 1), ("bo", 1)])])
  expect order(chart, []) == ["Bees", "Cheese"]
  expect order(chart, ["cy"]) == ["Cheese", "Bees"]
}

test "learners who have done the most come first" {
  tofu = work_of("Tofu", [("ann", 9), ("bo", 1), ("cy", 2)], ["ann", "bo", "cy"])
  expect tofu.learners() == ["cy", "bo"]
}

test "work that nobody did doesn't need a learner" {
  expect not work_of("Roofs", []).needs_a_learner(Set.of([Text("ann")]))
}

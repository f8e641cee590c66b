// A community of a realistic size, for tests of the layout and for taking screenshots.
import calls { Edit }
import server/scenarios { TestClient }
import ../share/hours { Hours }
import ../share/period { date, days_after }
import ../share/work { Area, KindDetails }
import ./account { joined, signed_in }
import ./community { Settings }
import ./reports { Entry }
import ./kinds
import ./wishes

const residents: [Str] = [
  "Marisol", "Theo", "Juniper", "Oskar", "Priya", "Wendell", "Amara", "Finn", "Ruth Anne", "Kenji",
]

// `workers` has the hours that each did in a usual month.
data Job { name: Str, area: Area, about: Str, workers: Str, learners: Str = "" }

const jobs: [Job] = [
  Job {
    name: "Cooking dinner",
    area: :household,
    about: "Planning and cooking the evening meal for everyone.",
    workers: "Marisol:22,Theo:18,Priya:16,Finn:12,Amara:9,Kenji:5,Oskar:2",
    learners: "Wendell",
  },
  Job {
    name: "Bread baking",
    area: :household,
    about: "Sourdough, three mornings a week.",
    workers: "Juniper:19,Finn:5,Kenji:2",
    learners: "Finn,Amara",
  },
  Job {
    name: "Child care",
    area: :care,
    about: "Mornings with the little ones, and the school run.",
    workers: "Amara:30,Ruth Anne:26,Theo:14,Juniper:8",
    learners: "Kenji",
  },
  Job {
    name: "Elder care",
    area: :care,
    about: "Meals, medicines and rides to the clinic.",
    workers: "Ruth Anne:21,Priya:9,Marisol:6",
  },
  Job {
    name: "Bookkeeping",
    area: :business,
    about: "Invoices, taxes and the monthly report.",
    workers: "Wendell:28",
    learners: "Priya,Theo,Kenji",
  },
  Job {
    name: "Tofu making",
    area: :business,
    about: "From soaking the beans to packing the orders.",
    workers: "Kenji:34,Marisol:24,Oskar:20,Finn:15,Wendell:6",
  },
  Job {
    name: "Vegetable garden",
    area: :land,
    about: "",
    workers: "Juniper:25,Priya:20,Finn:14,Amara:6",
  },
  Job {
    name: "Water and plumbing",
    area: :land,
    about: "The well pump, the filters and whatever leaks.",
    workers: "Oskar:17,Theo:2",
  },
  Job {
    name: "Firewood",
    area: :land,
    about: "Felling, splitting and stacking.",
    workers: "Oskar:12,Theo:10,Finn:4",
    learners: "Juniper",
  },
  Job {
    name: "Visitor program",
    area: :organizing,
    about: "Letters, tours and three-week stays.",
    workers: "",
  },
]

// Returns each resident by name. Marisol is a planner.
pub fn alder_creek() -> Map<Text, TestClient> {
  admin = signed_in("admin")
  before = admin.send(Server.community.settings())
  _ = admin.send(Server.community.update(Edit.of(before, Settings {
    ..before,
    name: "Alder Creek",
  })))

  people = Map.of(
    residents,
    name => (Text(name), joined(name, if name == "Marisol" { :planner } else { :member })),
  )
  for index, job in jobs {
    kind_id =
      admin.send(Server.kinds.add(KindDetails { name: job.name, area: job.area, about: job.about }))
    for name in job.learners.split(',') {
      if people.get(name) is some(learner) { learner.send(Server.wishes.set(kind_id, true)) }
    }

    for worker in job.workers.split(',') {
      (name, some(monthly)) = worker.cut(':') else continue
      work(
        people.get(name) else panic("not a resident"),
        kind_id,
        monthly.to_int() else panic("not a number"),
        index,
      )
    }
  }

  people
}

// Spreads three months' hours over a dozen days.
fn work(member: TestClient, kind_id: Str, monthly_hours: Int, offset: Int) {
  for week in 0..12 {
    day = days_after(date("2027-03-01"), -(week * 7 + (offset + week) % 6))
    hours = Hours.units(monthly_hours * 25 + (week % 3 - 1) * 25)
    note = if (week + offset) % 4 == 0 { "Ran late, and tidied up after" } else { "" }
    _ = member.send(Server.reports.add(Entry { kind_id, day, hours, note }))
  }
}

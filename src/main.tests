// Scenes run the real main on a simulated network, disk and clock.
import calls { Edit }
import test_tabs { css }
import server/scenarios { kill, read_file_bytes, run_command, start, write_file }
import ../share/hours { Hours }
import ./account { joined, signed_in }
import ./alder_creek { alder_creek }
import ./apprenticeships { new_office, terms_of }
import ./copy_data/main as copy_data
import ./copying { new_kitchen }
import ./kinds { add_kind, retire }
import ./reports { report, this_weeks }
import ./wishes { wish_for }

// Starts the server and runs a scene. Put any settings that the server needs here, as in "LIMIT=5".
pub fn play(scene: fn()) { play_from([], scene) }

// The same, on a disk that starts with these files.
pub fn play_from(files: [(Str, [u8])], scene: fn()) {
  settings: [Str] = [
    "ADMIN_EMAIL=admin@example.com",
    "ADMIN_PASSWORD=a-password",
    "SMTP={scenarios.mail_relay_address("smtp")}",
    "MAIL_FROM=app@example.com",
    "SITE_URL=https://app.example",
  ]

  scenarios.run(
    main,
    settings: settings,
    files: files,
    other_programs: _ => copy_data.main(),
    scene,
  )
}

fn addresses_of_screens(kind_id: Str) -> List<Text> {
  ["/", "/hours?week=2027-02-22", "/work", "/work/{kind_id}", "/people", "/community", "/account"]
}

const long_name = "Wolfeschlegelsteinhausenbergerdorffwelchevoralternwaren"

test "every screen fits a phone" with scenarios, test_tabs {
  set_time_limit(5m)
  play(() => {
    planner = copy (alder_creek().get("Marisol") else panic("she lives there"))
    _ = planner.send(Server.account.rename(Edit.of("Marisol", long_name)))
    kind_id = add_kind(planner, long_name)
    _ = report(planner, kind_id, 1, "2027-02-23")
    tab = planner.open_tab("/")
    tab.resize(360, 740)
    for address in addresses_of_screens(kind_id) {
      tab.visit(address)
      expect not tab.overflows_horizontally(css("html"))
    }
  })
}

test "apprenticeships fit a phone" with scenarios, test_tabs {
  set_time_limit(5m)
  play(() => {
    var office = new_office()
    wish_for(office.marisol.client, office.books)
    office.train(office.theo, office.wendell)
    _ = office.bring_priya_near_her_goal()
    _ = office.propose(terms_of(office.marisol, office.priya, goal: 499.99, weeks: 52))
    office = office.days_later(28)
    for (name, member) in [
      ("Marisol", office.marisol),
      ("Wendell", office.wendell),
      ("Priya", office.priya),
      ("Theo", office.theo),
    ] {
      _ = member.client.send(Server.account.rename(Edit.of(name, "{name}{long_name}")))
    }

    tab = office.marisol.client.open_tab("/")
    tab.resize(360, 740)
    for address in ["/?away={office.wendell.id}", "/hours", "/work/{office.books}"] {
      tab.visit(address)
      expect not tab.overflows_horizontally(css("html"))
    }

    tab.click("Propose one")
    expect not tab.overflows_horizontally(css("dialog[open]"))

    tab.click("Cancel")
    tab.click("I'd like to learn Bookkeeping")
    expect not tab.overflows_horizontally(css("dialog[open]"))
    tab.click("Cancel")
    expect tab.is_checked("I'd like to learn Bookkeeping")
  })
}

test "copying a week fits a phone" with scenarios, test_tabs {
  set_time_limit(5m)
  play(() => {
    kitchen = new_kitchen()
    retire(kitchen.admin, kitchen.garden)
    _ = report(kitchen.ann, add_kind(kitchen.admin, long_name), 23, "2027-02-24")
    tab = kitchen.ann.open_tab("/hours?week=2027-02-22")
    tab.resize(360, 740)
    tab.click("Copy the week before")
    expect not tab.overflows_horizontally(css("dialog[open]"))
    tab.click("Copy them")
    expect tab.is_visible(
      "Copied 1 report (3 hours). 3 were left out: 1 because its work is retired and 2 because a day has only 24 hours."
    )
    for part in ["html", ".week-heading", ".toast"] {
      expect not tab.overflows_horizontally(css(part))
    }
  })
}

// A kind's own screen spells out what's in the tips of its latest bar, and whom the work rests on.
// So those needn't take the focus, and Tab doesn't stop at every piece of the chart.
const only_in_a_tip =
  "[data-tip]:not(.badge.fragile, .work .piece, [aria-label='Who did it'] .piece)"

test "the keyboard reaches whatever only a tooltip tells" with scenarios, test_tabs {
  set_time_limit(5m)
  play(() => {
    planner = joined("pat", :planner)
    kind_id = add_kind(planner, "Cooking")
    for day in ["2027-03-01", "2026-12-01", "2026-06-01"] { _ = report(planner, kind_id, 2, day) }
    for address in addresses_of_screens(kind_id) {
      tab = planner.open_tab(address)
      expect tab.count(css("{only_in_a_tip}:not(a[href], button, [tabindex='0'])")) == 0
    }
  })
}

test "no screen panics when a planner clicks and types at random" with scenarios, test_tabs {
  set_time_limit(5m)
  play(() => {
    planner = joined("pat", :planner)
    _ = report(planner, add_kind(planner, "Cooking"), 2)
    planner.open_tab(each("/", "/hours", "/work")).run_random_steps(40)
  })
}

// ## Backups

fn is_copied(from: Str, to: Str) -> Bool {
  run_command("--from {from} --to {to}", program: "copy_data").exit_code == 0
}

// Ann has 3 hours of Cooking. Returns that kind's id.
fn cook_for_three_hours() -> Text {
  cooking = add_kind(signed_in("admin"), "Cooking")
  _ = report(joined("ann"), cooking, 3)
  cooking
}

// Starts the server on this folder, and returns the hours on each bar as Ann sees them.
fn bars_in(folder: Str) -> List<Hours> {
  kill()
  start(["DATA={folder}", "DATA_THERE=1"])
  signed_in("ann").send(Server.coverage.chart()).work.map(work => work.bar.total())
}

test "a restored backup has what was saved before it, and the server's own data goes on"
    with scenarios {
  play(() => {
    cooking = cook_for_three_hours()
    expect is_copied("data", "backup")
    _ = report(signed_in("ann"), cooking, 2)
    expect is_copied("backup", "restored")
    expect bars_in("restored") == [3] and bars_in("data") == [5]
  })
}

test "a copy needs data to copy, and never goes into a folder that's there" with scenarios {
  play(() => {
    cooking = cook_for_three_hours()
    expect is_copied("data", "backup") and not is_copied("nowhere", "new")
    _ = report(signed_in("ann"), cooking, 2)
    expect not is_copied("backup", "data") and not is_copied("data", "backup")
    expect bars_in("data") == [5] and bars_in("backup") == [3]
  })
}

test "a backup that was cut short can't be restored" with scenarios {
  tenths_kept = each(0..10)
  play(() => {
    _ = cook_for_three_hours()
    expect is_copied("data", "backup")
    saved = read_file_bytes("backup/state.1") else panic("the checkpoint is there")
    write_file("backup/state.1", saved[..saved.size * tenths_kept / 10])
    expect not is_copied("backup", "restored")
  })
}

test "whatever stops a backup, it restores in full, or else said that it failed and is refused"
    with scenarios {
  set_time_limit(5m)
  play(() => {
    _ = cook_for_three_hours()
    is_backed_up = simulate(() => is_copied("data", "backup"))
    if is_copied("backup", "restored") {
      expect bars_in("restored") == [3]
    } else {
      expect not is_backed_up
    }
  })
}

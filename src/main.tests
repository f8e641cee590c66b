// Scenes run the real main on a simulated network, disk and clock.
import calls { Edit }
import test_tabs { css }
import server/scenarios
import ./account { joined }  // so that stet eval has it
import ./alder_creek { alder_creek }
import ./kinds { add_kind }
import ./people { invited }
import ./reports { report }

// Starts the server and runs a scene. Put any settings that the server needs here, as in "LIMIT=5".
pub fn play(scene: fn()) {
  settings: [Str] = [
    "ADMIN_EMAIL=admin@example.com",
    "ADMIN_PASSWORD=a-password",
    "SMTP={scenarios.mail_relay_address("smtp")}",
    "MAIL_FROM=app@example.com",
    "SITE_URL=https://app.example",
  ]

  scenarios.run(main, settings: settings, scene)
}

const long_name = "Wolfeschlegelsteinhausenbergerdorffwelchevoralternwaren"

test "every screen fits a phone" with scenarios, test_tabs {
  set_time_limit(5m)
  play(() => {
    planner = copy (alder_creek().get("Marisol") else panic("she lives there"))
    _ = planner.send(Server.account.rename(Edit.of("Marisol", long_name)))
    kind_id = add_kind(planner, long_name)
    _ = report(planner, kind_id, 1, "2027-02-23")
    tab = planner.open_tab("/")
    tab.resize(360, 740)
    addresses: List<Text> = [
      "/",
      "/hours?week=2027-02-22",
      "/work",
      "/work/{kind_id}",
      "/people",
      "/community",
      "/account",
    ]
    for address in addresses {
      tab.visit(address)
      expect not tab.overflows_horizontally(css("html"))
    }
  })
}

test "no screen panics when a planner clicks and types at random" with scenarios, test_tabs {
  set_time_limit(5m)
  play(() => {
    (planner, _) = invited("pat", :planner)
    _ = report(planner, add_kind(planner, "Cooking"), 2)
    planner.open_tab(each("/", "/hours", "/work")).run_random_steps(40)
  })
}

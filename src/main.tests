// Scenes run the real main on a simulated network, disk and clock.
import test_tabs { css }
import server/scenarios
import ./account { joined }  // so that stet eval has it
import ./alder_creek { alder_creek }

// Starts the server and runs a scene. Put any settings that the server needs here, as in "LIMIT=5".
pub fn play(scene: fn()) {
  settings: [Str] = [
    "ADMIN_EMAIL=admin@example.com",
    "ADMIN_PASSWORD=a-password",
    "SMTP={scenarios.mail_relay_address("smtp")}",
    "MAIL_FROM=app@example.com",
    "SITE_URL=https://app.example",
  ]

  scenarios.run(main, settings: settings, scene)
}

test "every screen fits a phone" with scenarios, test_tabs {
  set_time_limit(5m)
  play(() => {
    planner = copy (alder_creek().get("Marisol") else panic("she lives there"))
    tab = planner.open_tab("/")
    tab.resize(360, 740)
    for address in ["/", "/hours?week=2027-02-22", "/work", "/people", "/community", "/account"] {
      tab.visit(address)
      expect not tab.overflows_horizontally(css("html"))
    }
  })
}

// Scenes run the real main on a simulated network, disk and clock.
import server/scenarios
import ./copy_data/main as copy_data

// These are for trying things out with `stet eval src/main.stet`.
import ./account { joined, signed_in }
import ./alder_creek { alder_creek }

// Starts the server and runs a scene. Put any settings that the server needs here, as in "LIMIT=5".
pub fn play(scene: fn()) { play_from([], scene) }

// The same, on a disk that starts with these files.
pub fn play_from(files: [(Str, [u8])], scene: fn()) {
  settings: [Str] = [
    "ADMIN_EMAIL=admin@example.com",
    "ADMIN_PASSWORD=a-password",
    "SMTP={scenarios.mail_relay_address("smtp")}",
    "MAIL_FROM=app@example.com",
    "SITE_URL=https://app.example",
  ]

  scenarios.run(
    main,
    settings: settings,
    files: files,
    other_programs: _ => copy_data.main(),
    scene,
  )
}

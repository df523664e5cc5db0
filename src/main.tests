// Scenes run the real main on a simulated network, disk and clock.
import error
import server/scenarios
import ./account { joined }  // so that stet eval has it

// Starts the server and runs a scene. Put any settings that the server needs here, as in "LIMIT=5".
pub fn play(scene: fn()) {
  settings: [Str] = [
    "ADMIN_EMAIL=admin@example.com",
    "ADMIN_PASSWORD=a-password",
    "SMTP={scenarios.mail_relay_address("smtp")}",
    "MAIL_FROM=app@example.com",
    "SITE_URL=https://app.example",
  ]

  scenarios.run(main, settings: settings, scene)
}

// Runs a scene on the data that another build has saved.
pub fn play_after(earlier_main: concurrent fn() fails error.Error | settings.Invalid, scene: fn()) {
  scenarios.run(
    main,
    autostart: false,
    other_programs: _ => {
      earlier_main() catch _ { return 1 }
      0
    },
    () => {
      expect scenarios.run_command("", program: "earlier").exit_code == 0
      scenarios.start([])
      scene()
    },
  )
}

// Scenes run the real main on a simulated network, disk and clock.
import server/scenarios { Checkpoint }
import ./users { signed_in }  // so that stet eval has it

// Put any settings that the server needs here, as in "LIMIT=5".
fn usual_settings() -> List<Text> {
  [
    "ADMIN_EMAIL=sue@example.com",
    "ADMIN_PASSWORD=a-password",
    "SMTP={scenarios.mail_relay_address("smtp")}",
    "MAIL_FROM=app@example.com",
    "SITE_URL=https://app.example",
  ]
}

// Starts the server and runs a scene.
pub fn play(scene: fn()) { play_with(usual_settings(), scene) }

pub fn play_with(given: [Str], scene: fn()) { scenarios.run(main, settings: given, scene) }

// Starts the server on the data that `earlier_release` saves.
pub fn play_after<E>(earlier_release: concurrent fn() fails E, scene: fn(Checkpoint)) {
  scenarios.run(
    main,
    autostart: false,
    settings: usual_settings(),
    other_programs: _ => {
      earlier_release() catch _ { return 1 }
      0
    },
    () => {
      since = scenarios.checkpoint()
      expect scenarios.run_command("", program: "earlier").exit_code == 0
      scenarios.start([])
      scene(since)
    },
  )
}

// Scenes run the real main on a simulated network, disk and clock.
import server/scenarios
import ./demo { demo }                   // so that stet eval has it
import ./helpers/accounts { signed_in }  // and this
import ./helpers/member { invited }      // and this

// Put any settings that the server needs here, as in "LIMIT=5".
pub fn scene_settings() -> List<Text> {
  [
    "ADMIN_EMAIL=admin@example.com",
    "ADMIN_PASSWORD=a-password",
    "SMTP={scenarios.mail_relay_address("smtp")}",
    "MAIL_FROM=app@example.com",
    "SITE_URL=https://app.example",
  ]
}

// Starts the server and runs a scene.
pub fn play(scene: fn()) {
  scenarios.run(main, settings: scene_settings().map(it => it[..]), scene)
}

// For a scene that does something before each start.
pub fn run_main() -> u8 { main() }

// Scenes run the real main on a simulated network, disk and clock. So do the lines of
// `stet eval src/main.stet`, such as `Group.new().cast()`.
import server/scenarios
import ./group { Group, new_singer }  // so that stet eval has them

// Put any settings that the server needs here, as in "LIMIT=5".
pub fn server_settings() -> List<Text> {
  [
    "ADMIN_EMAIL=director@example.com",
    "ADMIN_PASSWORD=a-password",
    "SMTP={scenarios.mail_relay_address("smtp")}",
    "MAIL_FROM=app@example.com",
    "SITE_URL=https://app.example",
  ]
}

// Starts the server and runs a scene. `stet eval` only uses this if it has no other parameter.
pub fn play(scene: fn()) {
  settings = server_settings()
  scenarios.run(main, settings: settings.map(it => it[..]), scene)
}

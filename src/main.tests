// Scenes run the real main on a simulated network, disk and clock.
import server/scenarios
import ./sailors { first_admin, sailor }  // so that stet eval has them

// Starts the server on an empty disk, with a first admin and a mail relay, and runs a scene.
pub fn play(scene: fn()) { play_from([], scene) }

// `files` are what the disk starts with.
pub fn play_from(files: [(Str, [u8])], scene: fn()) {
  settings: [Str] = [
    "ADMIN_EMAIL=admin@example.com",
    "ADMIN_PASSWORD=a-password",
    "SMTP={scenarios.mail_relay_address("smtp")}",
    "MAIL_FROM=app@example.com",
    "SITE_URL=https://app.example",
  ]

  scenarios.run(main, settings: settings, files: files, scene)
}

// Scenes run the real main on a simulated network, disk and clock.
import time
import server/scenarios { wait }

// Starts the server and runs a scene.
pub fn play(scene: fn()) { play_on([], scene) }

// The same, on the folder that an earlier release saved, as `embed` gives it.
pub fn play_on_saved(folder: [(Str, [u8])], scene: fn()) {
  paths = folder.map(file => Text("data/{file.0}"))
  play_on(List.filled_by(folder.size, at => (paths[at][..], folder[at].1)), () => {
    wait(25h)  // A scene reuses its request ids, so the old ones have to be forgotten first.
    scene()
  })
}

fn play_on(files: [(Str, [u8])], scene: fn()) {
  settings: [Str] = [
    "ADMIN_EMAIL=admin@example.com",
    "ADMIN_PASSWORD=a-password",
    "SMTP={scenarios.mail_relay_address("smtp")}",
    "MAIL_FROM=app@example.com",
    "SITE_URL=https://app.example",
  ]

  scenarios.run(main, settings: settings, files: files, scene)
}

pub fn wait_until(moment: Str) {
  wait((time.parse(moment) else panic("that's a time")) - Clock.now())
}

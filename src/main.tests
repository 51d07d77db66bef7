// Scenes run the real main on a simulated network, disk and clock.
import tasks
import server/scenarios { Reply }
import ./account { joined }  // so that stet eval has it

// Starts the server and runs a scene.
pub fn play(scene: fn()) { scenarios.run(main, settings: scene_settings(), scene) }

// The same, once another program has written the data that the server starts on.
pub fn play_after(writer: concurrent fn(Str) -> u8, scene: fn()) {
  scenarios.run(main, autostart: false, settings: scene_settings(), other_programs: writer, () => {
    expect scenarios.run_command("", program: "writer").exit_code == 0
    scenarios.start([])
    scene()
  })
}

// Makes two calls at once, and returns whether each was taken. Inside `simulate`, they're tried in
// many orders.
pub fn race(first: concurrent fn() -> Reply, second: concurrent fn() -> Reply) -> List<Bool> {
  replies = tasks.map_index(2, i => if i == 0 { first() } else { second() })
  replies.map(reply => reply.status() == 200)
}

// Put any settings that the server needs here, as in "LIMIT=5".
fn scene_settings() -> List<Text> {
  [
    "ADMIN_EMAIL=admin@example.com",
    "ADMIN_PASSWORD=a-password",
    "SMTP={scenarios.mail_relay_address("smtp")}",
    "MAIL_FROM=app@example.com",
    "SITE_URL=https://app.example",
  ]
}

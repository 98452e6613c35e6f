// Scenes run the real main on a simulated network, disk and clock.
import clock { FakeClock }
import server/scenarios
import ./people { invited }  // so that stet eval has it

// Starts the server and runs a scene.
pub fn play(scene: fn()) { play_on(main, [], scene) }

// The same, on a disk that already has these files.
pub fn play_on_files(files: [(Str, [u8])], scene: fn()) { play_on(main, files, scene) }

// Gives the server a clock of its own, so that `move_clock` changes only the devices'.
pub fn play_with_device_clock(scene: fn()) { play_on(main_with_own_clock, [], scene) }

fn main_with_own_clock() -> u8 {
  with Clock = FakeClock.new() { return main() }
}

// Put any settings that the server needs here, as in "LIMIT=5".
fn play_on(server: concurrent fn() -> u8, files: [(Str, [u8])], scene: fn()) {
  settings: [Str] = [
    "ADMIN_NAME=Ada",
    "ADMIN_EMAIL=admin@example.com",
    "ADMIN_PASSWORD=a-password",
    "SMTP={scenarios.mail_relay_address("smtp")}",
    "MAIL_FROM=app@example.com",
    "SITE_URL=https://app.example",
  ]

  scenarios.run(server, settings: settings, files: files, scene)
}

// Scenes run the real main on a simulated network, disk and clock.
import test_tabs { css, open_tab }
import server/scenarios
import ./account { signed_in }  // so that stet eval has it

// Starts the server and runs a scene.
pub fn play(scene: fn()) { play_in_zone("UTC0", scene) }

pub fn play_in_zone(zone_rule: Str, scene: fn()) { run(zone_rule, [], scene) }

// The disk starts with these files.
pub fn play_on(files: [(Str, [u8])], scene: fn()) { run("UTC0", files, scene) }

fn run(zone_rule: Str, files: [(Str, [u8])], scene: fn()) {
  settings: [Str] = [
    "TZ={zone_rule}",
    "ADMIN_EMAIL=admin@example.com",
    "ADMIN_PASSWORD=a-password",
    "SMTP={scenarios.mail_relay_address("smtp")}",
    "MAIL_FROM=app@example.com",
    "SITE_URL=https://app.example",
  ]

  scenarios.run(main, settings: settings, files: files, scene)
}

test "a server with no settings starts, and says how to add the first account"
    with scenarios, test_tabs {
  scenarios.run(main, () => { expect open_tab("/").has_text(css(".alert"), "ADMIN_EMAIL") })
}

// Scenes run the real main on a simulated network, disk and clock.
import test_tabs { open_tab }
import server/scenarios
import ./account { joined, signed_in }  // so that stet eval has it

pub fn settings_for_scenes() -> List<Text> {
  [
    "ADMIN_EMAIL=lead@example.com",
    "ADMIN_PASSWORD=a-password",
    "SMTP={scenarios.mail_relay_address("smtp")}",
    "MAIL_FROM=app@example.com",
    "SITE_URL=https://app.example",
  ]
}

// Starts the server and runs a scene.
pub fn play(scene: fn()) { scenarios.run(main, settings: settings_for_scenes(), scene) }

test "a server with no settings says how to add the first lead" with scenarios, test_tabs {
  scenarios.run(main, () => { expect open_tab("/").screen().contains("ADMIN_EMAIL") })
}

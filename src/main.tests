// Scenes run the real main on a simulated network, disk and clock.
import server/scenarios

fn scene_settings() -> List<Text> {
  [
    "ADMIN_EMAIL=admin@example.com",
    "ADMIN_PASSWORD=a-password",
    "SMTP={scenarios.mail_relay_address("smtp")}",
    "MAIL_FROM=app@example.com",
    "SITE_URL=https://app.example",
  ]
}

// Starts the server and runs a scene.
pub fn play(scene: fn()) {
  scenarios.run(main, settings: scene_settings().map(it => it[..]), scene)
}

// The same, with a store that takes no change of over 64 KiB.
pub fn play_with_small_changes(scene: fn()) {
  scenarios.run(serve_small_changes, settings: scene_settings().map(it => it[..]), scene)
}

fn serve_small_changes() -> u8 {
  serve(saved_state.Options { ..state.store_options, max_change_bytes: 64 << 10 }) catch _ {
    return 1
  }

  0
}

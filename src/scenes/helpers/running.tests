// Runs the real main on a simulated network, disk and clock. Each such test is a scene.
import server/scenarios
import /src/device
import /src/main

pub const secret_setting = "RELAY_SECRET={device.secret}"

// Runs a scene beside a relay, which is already listening unless `autostart` is false.
pub fn with_relay(scene: fn(), autostart: Bool = true, flags: [Str] = []) {
  var settings: List<Str> = [secret_setting, "serve", "--listen", "127.0.0.1:8090"]
  settings.extend(flags)
  scenarios.run(main.main, autostart, settings, scene: scene)
}

// Runs a scene that gives its own commands, with this setting in their environment.
pub fn with_commands(setting: Str, scene: fn()) {
  scenarios.run(main.main, autostart: false, settings: [setting], scene)
}

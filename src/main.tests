// These tests run the real main on a simulated network, disk and clock.
import server/scenarios { checkpoint, run_command, send_sigterm, udp_connect_to, write_bytes }
import ./device { elder }

with scenarios

fn with_relay(scene: fn()) {
  settings = ["RELAY_SECRET={device.secret}", "serve", "--listen", "127.0.0.1:8090"]
  scenarios.run(main, settings: settings.map(setting => setting[..]), scene)
}

test "an invitation has the keys that the relay accepts" {
  scenarios.run(main, autostart: false, settings: ["RELAY_SECRET={device.secret}"], () => {
    printed = run_command("invite").stdout
    ["interview", name, "historian", first, "elder", second] =
      printed.words().list() else panic("an invitation has three lines")
    interview = codec.from_hex(name)?.be64(0) else panic("a name is 16 hex digits")
    expect first == codec.hex(device.key_of(Seat { interview, role: :historian }))
    expect second == codec.hex(device.key_of(Seat { interview, role: :elder }))
    expect run_command("invite").stdout != printed
  })
}

test "a short secret is refused" {
  scenarios.run(main, autostart: false, settings: ["RELAY_SECRET=short"], () => {
    expect run_command("invite").exit_code == 2
  })
}

test "a hello gets a probe, and noise gets nothing" {
  with_relay(() => {
    udp_connect_to("phone", 8090)
    expect write_bytes("phone", "noise".repeat(20), 1s).bytes().is_empty()
    reply = write_bytes("phone", device.encode(elder, :hello), 1s).bytes()
    expect device.decode(elder, reply) is :probe(_)

    since = checkpoint()
    send_sigterm()
    expect since.exit_codes() == [0]
  })
}

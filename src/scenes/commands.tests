// The two commands, their settings and their exit codes.
import codec
import server/scenarios {
  checkpoint, count_writes_containing, read_file, run_command, send_sigterm, start, wait,
}
import /src/device { elder, historian }
import /src/seats { Seat }
import ./helpers/folder { finished_files, reported, sound_of }
import ./helpers/interviews { long_interview, short_interview }
import ./helpers/phones { join, stopped_at }
import ./helpers/running { secret_setting, with_commands, with_relay }

with scenarios

test "an invitation has the keys that the relay accepts" {
  with_commands(secret_setting, () => {
    printed = run_command("invite").stdout
    ["interview", name, "historian", first, "elder", second] =
      printed.words().list() else panic("an invitation has three lines")
    interview = codec.from_hex(name)?.be64(0) else panic("a name is 16 hex digits")
    expect first == codec.hex(device.key_of(Seat { interview, role: :historian }))
    expect second == codec.hex(device.key_of(Seat { interview, role: :elder }))
    expect run_command("invite").stdout != printed
  })
}

test "a short or missing secret is refused" {
  setting = each("RELAY_SECRET=short", "RELAY_SECRET=this one has only 31 characters", "OTHER=1")
  with_commands(setting, () => { expect run_command("invite").exit_code == 2 })
}

test "--data names the folder" {
  with_relay(flags: ["--data", "archive"], () => {
    join("eli", elder).say([0])
    wait(2s)
    expect read_file("archive/sound/0000000000000abc-elder.ulaw") == sound_of([0])
  })
}

test "`serve` is refused without an address to listen on" {
  with_commands(secret_setting, () => {
    expect run_command(each("serve", "serve --listen nonsense")).exit_code == 2
  })
}

test "a second relay on the same data folder is refused, and the first goes on" {
  with_relay(() => {
    (_, eli) = long_interview.until(:closed)
    before = finished_files()
    expect run_command("serve --listen 127.0.0.1:8091").exit_code == 3
    expect finished_files() == before
    _ = eli.report(stopped_at(300, oldest: 300))
    eli.erase(10, 20)
  })
}

test "a device gets no reply under another secret, and can withdraw once the old one is back" {
  with_relay(() => {
    (_, eli) = long_interview.until(:closed)
    before = finished_files()
    _ = eli.receive()
    send_sigterm()
    start(["RELAY_SECRET=another secret that is only for the tests"])
    expect eli.exchange(device.encode(elder, :hello)) == []
    wait(30s)
    expect eli.exchange([]) == [] and finished_files() == before

    send_sigterm()
    start([secret_setting])
    _ = eli.report(stopped_at(300, oldest: 300))
    eli.erase(10, 20)
    expect reported("is_complete") == "true" and reported("elder.withdrawn_frames") == "10"
  })
}

test "the secret and the keys reach neither the disk nor the log" {
  with_relay(() => {
    since = checkpoint()
    _ = short_interview.until(:written)
    keys = [historian, elder].map(holder => codec.hex(device.key_of(holder.seat)))
    for text in keys + [device.secret] {
      expect count_writes_containing(text) == 0 and since.places_reached(text) == []
    }
  })
}

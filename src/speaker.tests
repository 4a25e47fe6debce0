import random
import ./device { spoken }

const now = Moment.epoch()

const joining = Status {
  count: 0,
  has_stopped: false,
  oldest: 0,
  memory: 100_000,
  uplink: 1_000_000,
  clock: 0,
}

fn joined() -> Speaker {
  var speaker = Speaker()
  _ = speaker.report(22, joining, now, now)
  speaker
}

fn Speaker.save(edit self) {
  @note_saved(@unsaved() else panic("there's something to save"))
}

fn Speaker.check(edit self, findings: [Finding]) {
  @note_damage(findings)
  @note_checked(findings)
}

test "frames that arrive during a save are left for the next" {
  var speaker = joined()
  speaker.record(spoken(1), now)
  batch = speaker.unsaved() else panic("there's a frame to save")
  speaker.record(spoken(0), now)
  speaker.note_saved(batch)
  expect speaker.unsaved()?.frames == [spoken(0)]
  speaker.save()
  expect speaker.is_saved()
}

test "a reading that arrives during a save is left for the next" {
  var speaker = joined()
  batch = speaker.unsaved() else panic("there's a reading to save")
  _ = speaker.report(22, Status { ..joining, clock: 80_000 }, now + 10s, now + 10s)
  speaker.note_saved(batch)
  expect speaker.unsaved()?.readings
    == [Reading { samples: 80_000, probed_at: now + 10s, round_trip: 0s }]
}

test "frames that the disk has no time for are played, and asked for once it catches up" {
  var speaker = joined()
  for number in 0..max_unsaved_frames + 6 { expect speaker.receive_live(spoken(number), now) }

  expect speaker.next_request(now) == []
  speaker.save()
  expect speaker.next_request(now) == [max_unsaved_frames, max_unsaved_frames + 1]
}

test "a device that comes back after the end doesn't change its clock's readings" {
  var speaker = joined()
  _ = speaker.report(22, Status { ..joining, has_stopped: true }, now + 1s, now + 1s)
  speaker.save()
  _ = speaker.report(22, joining, now + 24h, now + 24h)
  expect speaker.is_saved()
}

test "a check doesn't lose a frame whose new copy is waiting, or bring back a withdrawn one" {
  var speaker = joined()
  for number in 0..4 { speaker.record(spoken(number), now) }

  speaker.save()
  speaker.check([:damaged, :damaged, :damaged, :intact])
  speaker.record(spoken(0), now)
  speaker.withdraw(Span { start: 3, end: 4 }, now)
  speaker.check([:damaged, :damaged, :intact, :intact])
  expect speaker.track.marks == [:held, :missing, :held, :withdrawn]
}

type Seconds = Int where -25 <= it <= 25

// The link is idle until the recording starts, and so at its quickest.
test "a start is found whether it's before or after the joining" (start: Seconds, seed: u64) {
  var speaker = Speaker(), rng = random.new(seed)
  started = now + 1s * start
  for probe in 0..60 {
    probed_at = now + 500ms * probe
    one_way = 1ms * (10 + rng.below(if probed_at < started { 5 } else { 50 }))
    clock = max((probed_at + one_way - started).ms() * 8, 0)
    _ = speaker.report(22, Status { ..joining, clock }, probed_at, probed_at + one_way * 2)
  }

  fit = clocks.fit(speaker.unsaved()?.readings else [], 0) else panic("the clock is sound")
  expect (fit.start - started).abs() < 1ms
}

fn silent(number: FrameNumber) -> Frame { Frame { number, sound: :silence } }

// Frame 0 is dropped, on a link that has room to recover it only in a pause.
fn is_asked_after(arrivals: [Frame]) -> Bool {
  var speaker = Speaker()
  _ = speaker.report(22, Status { ..joining, uplink: 12_382 }, now, now)
  for frame in arrivals { _ = speaker.receive_live(frame, now) }

  not speaker.next_request(now).is_empty()
}

test "a pause begins and ends with the newest frame" {
  expect is_asked_after([spoken(10), silent(11)])
  expect not is_asked_after([silent(10), spoken(11)])
}

test "a silent frame that's late, repeated or out of order starts no recovery during speech" {
  expect not is_asked_after([spoken(10), silent(2)])
  expect not is_asked_after([silent(10), spoken(11), silent(10)])
  expect not is_asked_after([spoken(10), silent(10)])
  expect not is_asked_after([spoken(11), silent(10)])
}

test "a spoken frame that's late, repeated or out of order doesn't end a pause" {
  expect is_asked_after([silent(10), spoken(2)])
  expect is_asked_after([spoken(10), silent(11), spoken(10)])
  expect is_asked_after([silent(11), spoken(10)])
}

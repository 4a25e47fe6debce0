import ./device { elder, spoken }
import ./keyring { Ticket }
import ./messages { FromDevice, Status }

// Every frame before 100 is missing.
fn track_with_gap() -> Track {
  var track = Track()
  for number in 100..110 { _ = track.hold(number) }

  track
}

// Returns the frames that are asked for in one second, when none of them arrives.
fn asked_in_a_second(track: Track, conditions: Conditions, activity: Activity) -> List<Int> {
  var recovery = Recovery(), asked = List<Int>()
  for round in 0..25 {
    now = Moment.epoch() + round_length * round
    for number in recovery.next_request(track, conditions, activity, now) { asked.push(number) }
  }

  asked
}

fn from(start: Int, count: Size) -> List<Int> { List.filled_by(count, index => start + index) }

// This link has just enough room for speech.
const narrow = Conditions { uplink: 12_382, memory: 1_000, round_trip: 1s }

test "a narrow link is used only in quiet moments, oldest frames first" {
  expect asked_in_a_second(track_with_gap(), narrow, :talking) == []
  expect asked_in_a_second(track_with_gap(), narrow, :quiet) == from(0, 32)
  expect asked_in_a_second(track_with_gap(), narrow, :stopped) == from(0, 50)
}

test "a wide link is used during speech too" {
  wide = Conditions { ..narrow, uplink: 15_000 }
  expect asked_in_a_second(track_with_gap(), wide, :talking) == from(0, 10)
}

test "a frame is asked for again when its answer is overdue" {
  var track = Track()
  _ = track.hold(1)
  _ = track.stop(2)
  quick = Conditions { uplink: 100_000, memory: 1_000, round_trip: 100ms }
  expect asked_in_a_second(track, quick, :stopped) == [0, 0, 0]
}

test "frames that have left the device's memory, or will before a request arrives, are skipped" {
  var track = track_with_gap()
  track.forget_before(10)
  short = Conditions { ..narrow, memory: 100 }
  expect asked_in_a_second(track, short, :quiet) == from(62, 32)

  _ = track.stop(110)
  expect asked_in_a_second(track, short, :stopped) == from(10, 50)
}

test "the costs are the sizes of real datagrams" {
  status = Status { count: 0, has_stopped: false, oldest: 0, memory: 0, uplink: 0, clock: 0 }
  report = FromDevice.report(Ticket { issued_micros: 0, seal: 0 }, status)
  silence = frames.Frame { number: 0, sound: :silence }
  expect device.encode(elder, :update(:recovered(spoken(0)))).size + 48 == sound_cost
  expect device.encode(elder, :update(:live(silence))).size + 48 == silence_cost
  expect device.encode(elder, report).size + 48 == report_cost
}

expect round_length * rounds_per_second == 1s

test "a pause is rounded up, and is 65,535 if it would be more or there's no room" {
  expect [0, 1, 100, 101].map(wanted => pause_for(wanted, 4_382 + 12_150, false)) == [0, 1, 2, 3]
  expect [0, 1].map(wanted => pause_for(wanted, 4_382, false)) == [0, 65_535]
  expect [65_534, 65_536].map(wanted => pause_for(wanted, 232 + 243, true)) == [65_534, 65_535]
}

// One speaker's device and track, while their interview is open.
import ./frames { Frame }
import ./messages { Refusal, Status }
import ./seats { RecordingId }
import ./track { Track }

// A device that has been silent for this long is sent nothing until it's heard again.
const connection_timeout = 10s

pub type Speaker {
  pub readonly recording: RecordingId? = none,  // none until a device has joined
  pub readonly track: Track = Track(),
  probed_at: Moment? = none,  // when the latest probe that it answered was sent
  heard_at: Moment? = none,
}

pub fn Speaker.new() -> Speaker { Speaker {} }

fn Speaker.was_heard_within(self, time: Duration, now: Moment) -> Bool {
  @heard_at is some(heard_at) and now - heard_at < time
}

pub fn Speaker.is_connected(self, now: Moment) -> Bool {
  @was_heard_within(connection_timeout, now)
}

// Takes a device's answer to the probe that was sent at `probed_at`. Returns false if that's a
// repeat, or has been overtaken.
pub fn Speaker.report(
  edit self,
  recording: RecordingId,
  status: Status,
  probed_at: Moment,
  now: Moment,
) -> Bool fails Refusal {
  if @recording is some(joined) and joined != recording { fail :other_recording }
  if @probed_at is some(latest) and probed_at <= latest { return false }
  if not status.has_stopped {
    @track.reach(status.count)
  } else if not @track.stop(status.count) {
    fail :wrong_count
  }

  @recording = recording
  @probed_at = probed_at
  @heard_at = now
  true
}

// Returns whether to play the frame to the other speaker.
pub fn Speaker.receive_live(edit self, frame: Frame, now: Moment) -> Bool {
  @heard_at = now
  should_play = @track.pass_on(frame.number)
  _ = @track.hold(frame.number)
  should_play
}

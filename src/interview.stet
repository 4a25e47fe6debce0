// An open interview: two speakers, and what passes between them. Nothing here waits.
import ./frames { Frame, Span }
import ./messages { Outgoing, Update }
import ./seats { Device, InterviewId, Role, Seat }
import ./speaker { Speaker }

// A device that has been silent for this long isn't waited for. It may still come back.
const patience = 5m

pub data Interview { id: InterviewId, historian: Speaker, elder: Speaker }

pub fn Interview.speaker(self, role: Role) -> edit Speaker {
  match role {
    :historian => @historian
    :elder => @elder
  }
}

pub fn Interview.connected_device(self, role: Role, now: Moment) -> Device? {
  speaker = @speaker(role)
  if not speaker.is_connected(now) { return none }
  Device { seat: Seat { interview: @id, role }, recording: try speaker.recording }
}

fn Interview.pass_on(edit self, from: Role, frame: Frame, now: Moment) -> Outgoing? {
  if not @speaker(from).receive_live(frame, now) { return none }
  Outgoing { to: try @connected_device(from.other(), now), message: :play(frame) }
}

// Returns what to send because of this update, if anything.
pub fn Interview.receive(edit self, from: Device, update: Update, now: Moment) -> Outgoing? {
  role = from.seat.role
  match update {
    :live(frame) => @pass_on(role, frame, now)
    :recovered(frame) => {
      @speaker(role).record(frame, now)
      none
    }
    :aside(aside) => {
      @speaker(role).withdraw(Span { start: aside.since, end: aside.frame.number + 1 }, now)
      @pass_on(role, aside.frame, now)
    }
    :withdraw(passage) => {
      // The device repeats this until it's confirmed, so the answer to a later copy will do.
      @speaker(role).withdraw(passage, now)
      if not @speaker(role).has_erased(passage) { return none }
      Outgoing { to: from, message: :erased(passage) }
    }
  }
}

pub fn Interview.next_request(edit self, role: Role, now: Moment) -> Outgoing? {
  to = try @connected_device(role, now)
  numbers = @speaker(role).next_request(now)
  if numbers.is_empty() { none } else { Outgoing { to, message: :resend(numbers) } }
}

// Whether it's time to write the recordings, since all is saved and no more is expected.
pub fn Interview.is_over(self, now: Moment) -> Bool {
  Role.all.all(role => {
    speaker = @speaker(role)
    speaker.is_up_to_date()
      and (speaker.track.is_settled() or not speaker.was_heard_within(patience, now))
  })
}

// Whether the interview can leave memory, since all is saved and nobody is there.
pub fn Interview.is_idle(self, now: Moment) -> Bool {
  @is_over(now) and not Role.all.any(role => @speaker(role).is_connected(now))
}

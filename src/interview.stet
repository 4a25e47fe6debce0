// An open interview: two speakers, and what passes between them. Nothing here waits.
import ./frames { Frame }
import ./messages { Outgoing, Update }
import ./seats { Device, InterviewId, Role, Seat }
import ./speaker { Speaker }

pub data Interview { id: InterviewId, historian: Speaker = Speaker(), elder: Speaker = Speaker() }

pub fn Interview.speaker(self, role: Role) -> edit Speaker {
  match role {
    :historian => @historian
    :elder => @elder
  }
}

pub fn Interview.connected_device(self, role: Role, now: Moment) -> Device? {
  speaker = @speaker(role)
  if not speaker.is_connected(now) { return none }
  Device { seat: Seat { interview: @id, role }, recording: try speaker.recording }
}

fn Interview.play(self, from: Role, frame: Frame, now: Moment) -> Outgoing? {
  Outgoing { to: try @connected_device(from.other(), now), message: :play(frame) }
}

pub fn Interview.receive(edit self, from: Device, update: Update, now: Moment) -> Outgoing? {
  role = from.seat.role
  match update {
    :live(frame) => {
      if not @speaker(role).receive_live(frame, now) { return none }
      @play(role, frame, now)
    }
    :recovered(frame) => {
      @speaker(role).record(frame, now)
      none
    }
  }
}

pub fn Interview.next_request(edit self, role: Role, now: Moment) -> Outgoing? {
  to = try @connected_device(role, now)
  numbers = @speaker(role).next_request(now)
  if numbers.is_empty() { none } else { Outgoing { to, message: :resend(numbers) } }
}

// An open interview: two speakers, and what passes between them. Nothing here waits.
must only panic explicitly

import ./frames { Frame, FrameNumber, Span }
import ./messages { Outgoing, Update }
import ./seats { Device, InterviewId, Role, Seat }
import ./speaker { Speaker }

// A device that has been silent for this long isn't waited for. It may still come back.
const patience = 5m

pub data Interview { id: InterviewId, historian: Speaker, elder: Speaker }

pub fn Interview.speaker(self, role: Role) -> edit Speaker {
  match role {
    :historian => @historian
    :elder => @elder
  }
}

pub fn Interview.connected_device(self, role: Role, now: Moment) -> Device? {
  speaker = @speaker(role)
  if not speaker.is_connected(now) { return none }
  Device { seat: Seat { interview: @id, role }, recording: try speaker.recording }
}

fn Interview.pass_on(edit self, from: Role, frame: Frame, now: Moment) -> Outgoing? {
  if not @speaker(from).receive_live(frame, now) { return none }
  Outgoing { to: try @connected_device(from.other(), now), message: :play(frame) }
}

// Returns what to send because of this update, if anything.
pub fn Interview.receive(edit self, from: Device, update: Update, now: Moment) -> Outgoing? {
  // Only a frame that came live and in time is played, unchanged, and only to the other speaker.
  claim if result is some(Outgoing { to, message: :play(frame) }) {
    (update == :live(frame) or (update is :aside(aside) and aside.frame == frame))
      and (old self).speaker(from.seat.role).track.is_playable(frame.number)
      and not @speaker(from.seat.role).track.is_playable(frame.number)
      and to.seat == Seat { interview: @id, role: from.seat.role.other() }
  }

  // Such a frame is always played, if the other speaker is there.
  claim if update is :live(frame)
      and (old self).speaker(from.seat.role).track.is_playable(frame.number)
      and (old self).connected_device(from.seat.role.other(), now) is not none {
    result is some(Outgoing { message: :play(_), .. })
  }

  // Once a frame has been recovered, not even its live copy can be played.
  claim if update is :recovered(frame) {
    not @speaker(from.seat.role).track.is_playable(frame.number)
  }

  // What a speaker takes off the record is marked at once.
  claim every number: FrameNumber {
    if (update is :withdraw(passage) and passage.has(number))
        or (update is :aside(aside) and aside.since <= number <= aside.frame.number) {
      @speaker(from.seat.role).track.mark(number) is :withdrawn
    }
  }

  // A withdrawal is confirmed only to its speaker, and only once every frame of it is erased.
  claim if result is some(Outgoing { to, message: :erased(passage) }) {
    update == :withdraw(passage) and to == from and every number in passage.start..passage.end {
      @speaker(from.seat.role).is_frame_erased(number)
    }
  }

  // From then on, it's always confirmed.
  claim if update is :withdraw(passage) and every number in passage.start..passage.end {
    (old self).speaker(from.seat.role).is_frame_erased(number)
  } {
    result is some(Outgoing { message: :erased(_), .. })
  }

  role = from.seat.role
  match update {
    :live(frame) => @pass_on(role, frame, now)
    :recovered(frame) => {
      @speaker(role).record(frame, now)
      none
    }
    :aside(aside) => {
      @speaker(role).withdraw(Span { start: aside.since, end: aside.frame.number + 1 }, now)
      @pass_on(role, aside.frame, now)
    }
    :withdraw(passage) => {
      // The device repeats this until it's confirmed, so the answer to a later copy will do.
      @speaker(role).withdraw(passage, now)
      if not @speaker(role).has_erased(passage) { return none }
      Outgoing { to: from, message: :erased(passage) }
    }
    :absent(passage) => {
      @speaker(role).note_absent(passage, now)
      none
    }
  }
}

pub fn Interview.next_request(edit self, role: Role, now: Moment) -> Outgoing? {
  // A device is only asked for frames that are missing, and that could never be played.
  claim if result is some(Outgoing { message: :resend(numbers), .. }) {
    every number in numbers {
      @speaker(role).track.mark(number) is :missing and not @speaker(role).track.is_playable(number)
    }
  }

  // It's asked for the oldest that are due, as far as its spare capacity goes.
  spec earlier = (old self).speaker(role)
  claim match result {
    some(Outgoing { to, message: :resend(numbers) }) => to.seat == Seat { interview: @id, role }
      and not numbers.is_empty()
      and earlier.should_ask_for(numbers, now)
      and @speaker(role).has_paid_for(numbers.size, earlier)
    some(_) => false
    none => (earlier.recording is none or earlier.should_ask_for([], now))
      and @speaker(role).has_paid_for(0, earlier)
  }

  to = try @connected_device(role, now)
  numbers = @speaker(role).next_request(now)
  if numbers.is_empty() { none } else { Outgoing { to, message: :resend(numbers) } }
}

// Returns what to tell this role's device of both speakers, if it's watching.
pub fn Interview.progress(self, role: Role, now: Moment) -> Outgoing? {
  if not @speaker(role).is_watching { return none }
  to = try @connected_device(role, now)
  Outgoing { to, message: :progress(@historian.progress(now), @elder.progress(now)) }
}

// Whether it's time to write the recordings, since all is saved and no more is expected.
pub fn Interview.is_over(self, now: Moment) -> Bool {
  Role.all.all(role => {
    speaker = @speaker(role)
    speaker.is_up_to_date()
      and (speaker.track.is_settled() or not speaker.was_heard_within(patience, now))
  })
}

pub fn Interview.is_deserted(self, now: Moment) -> Bool {
  not Role.all.any(role => @speaker(role).is_connected(now))
}

// Whether the interview can leave memory, since all is saved and nobody is there.
pub fn Interview.is_idle(self, now: Moment) -> Bool { @is_over(now) and @is_deserted(now) }

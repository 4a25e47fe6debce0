// All the open interviews, and where their devices are. Both cores share this, and a panic here
// would end every conversation.
must only panic explicitly

import net
import tasks
import ./frames { FrameNumber, Span }
import ./interview { Interview }
import ./messages { Outgoing, Status, Update }
import ./seats { Device, InterviewId, Role, Seat }
import ./speaker { Batch, Speaker }
import ./state { Head, State }
import ./track { Finding }

pub const max_open_interviews = 64
pub const interview_opened = tasks.Notify.new()

pub locked port Relay = OpenInterviews {
  is_open,
  open,
  load,
  next_unattended,
  is_over,
  close_if_idle,
  abandon_if_deserted,
  report,
  receive,
  connected,
  progress,
  next_requests,
  unsaved,
  note_saved,
  awaits_check,
  request_check,
  begin_check,
  note_damage,
  note_checked,
  unerased,
  note_erased,
  erase_again,
}

// A device, and the address that it last answered a probe from.
pub data Link { device: Device, peer: net.Peer }

pub data Delivery { peer: net.Peer, outgoing: Outgoing }

spec fn Delivery.seat(self) -> Seat { @outgoing.to.seat }

spec fn are_for_different_seats(deliveries: [Delivery]) -> Bool {
  every later in 0..deliveries.size {
    every index in 0..later { deliveries[index].seat() != deliveries[later].seat() }
  }
}

pub type OpenInterviews {
  // A read of the store waits for its writes, so interviews are loaded from this copy. Only an open
  // one changes, so it's renewed as each closes.
  saved: Frozen<State>,
  interviews: Map<InterviewId, Interview> = Map(),
  links: Map<Seat, Link> = Map(),
  unattended: List<InterviewId> = [],  // the interviews that no keeper has taken yet
}
  claim every id, interview in @interviews { interview.id == id }
  claim every seat, link in @links {
    link.device.seat == seat
      and @interviews.get(seat.interview) is some(interview)
      and interview.speaker(seat.role).recording == link.device.recording
  }
  // While an interview is open, no frame becomes playable again, or comes back on the record.
  claim every method except [interview, speaker] {
    every seat: Seat {
      if @is_open(seat.interview) and (old self).is_open(seat.interview) {
        @speaker(seat).track.follows((old self).speaker(seat).track)
      }
    }
  }
  // Only a check of the disk makes a held frame go missing.
  claim every method except [note_damage, interview, speaker] {
    every seat: Seat {
      if @is_open(seat.interview) and (old self).is_open(seat.interview) {
        @speaker(seat).track.keeps_frames_of((old self).speaker(seat).track)
      }
    }
  }
  // Only a report gives a seat an address.
  claim every method except [report, interview, speaker] {
    every seat, link in @links { (old @links).get(seat) == link }
  }

pub fn OpenInterviews.new(take saved: Frozen<State>) -> OpenInterviews { OpenInterviews { saved } }

// ## Opening and closing

pub fn OpenInterviews.is_open(self, id: InterviewId) -> Bool { @interviews.has(id) }

fn load_speaker(saved: State, seat: Seat, now: Moment) -> Speaker {
  head = saved.head(seat) else return Speaker()
  var speaker = Speaker.restore(head, saved.track(seat))
  if saved.has_left_wavs(seat.interview) { speaker.request_check() }
  if not saved.is_unfinished(seat.interview) { return speaker }
  speaker.resume(now)

  // Data from before late files has none, and a check makes them.
  if saved.has_begun_writing(seat.interview) { speaker.request_check() }
  speaker
}

pub fn OpenInterviews.load(edit self, id: InterviewId, now: Moment) {
  if @is_open(id) {
    panic("loading an open interview would lose what it hasn't saved")
  }

  @interviews[id] = Interview {
    id,
    historian: load_speaker(@saved, Seat { interview: id, role: :historian }, now),
    elder: load_speaker(@saved, Seat { interview: id, role: :elder }, now),
  }

  @unattended.push(id)
  interview_opened.wake_all()
}

// Loads an interview, unless it's open already. Returns false if there's no room for it.
pub fn OpenInterviews.open(edit self, id: InterviewId, now: Moment) -> Bool {
  if @is_open(id) { return true }
  if @interviews.size >= max_open_interviews { return false }
  @load(id, now)
  true
}

pub fn OpenInterviews.next_unattended(edit self) -> InterviewId? { @unattended.pop() }

fn OpenInterviews.interview(self, id: InterviewId) -> edit Interview {
  @interviews.get(id) else panic("an interview is open while it has a link or a keeper")
}

fn OpenInterviews.speaker(self, seat: Seat) -> edit Speaker {
  @interview(seat.interview).speaker(seat.role)
}

pub fn OpenInterviews.is_over(self, id: InterviewId, now: Moment) -> Bool {
  @interview(id).is_over(now)
}

pub fn OpenInterviews.close_if_idle(
  edit self,
  id: InterviewId,
  now: Moment,
  take saved: Frozen<State>,
) -> Bool {
  // Closing loses nothing that the disk doesn't have.
  claim every seat: Seat {
    if (old self).is_open(seat.interview) and not @is_open(seat.interview) {
      seat.interview == id and result and (old self).speaker(seat).is_all_on_disk()
    }
  }

  if not @interview(id).is_idle(now) { return false }
  @close(id, saved)
  true
}

// Closes an interview that mustn't be saved, once nobody is there.
pub fn OpenInterviews.abandon_if_deserted(
  edit self,
  id: InterviewId,
  now: Moment,
  take saved: Frozen<State>,
) -> Bool {
  if not @interview(id).is_deserted(now) { return false }
  @close(id, saved)
  true
}

fn OpenInterviews.close(edit self, id: InterviewId, take saved: Frozen<State>) {
  @saved = saved
  _ = @interviews.swap_remove(id)
  @links.retain((seat, _) => seat.interview != id)
}

// ## The devices

// Takes the answer to a probe, once its ticket is checked and its interview is open.
// Returns the reply, if there is one.
pub fn OpenInterviews.report(
  edit self,
  from: Link,
  status: Status,
  probed_at: Moment,
  now: Moment,
) -> messages.ToDevice? {
  // The reply is a refusal, or a receipt that waits until the track is safe and has the right
  // count.
  claim match result {
    some(:receipt(missing)) => @speaker(from.device.seat).recording == from.device.recording
      and @speaker(from.device.seat).deserves_receipt(missing)
    some(:refused(_)) | none => true
    some(_) => false
  }

  // A device can move only its own seat, and only if that has its recording.
  claim every moved, link in @links {
    (old @links).get(moved) == link
      or (link == from and @speaker(moved).recording == from.device.recording)
  }

  Device { seat, recording } = from.device
  is_news = @speaker(seat).report(recording, status, probed_at, now) catch refusal {
    return :refused(refusal)
  }

  if is_news { @links[seat] = from }
  :receipt(try @speaker(seat).receipt())
}

spec fn OpenInterviews.goes_to(self, delivery: Delivery, seat: Seat) -> Bool {
  delivery.seat() == seat and @links.get(seat) is some(link) and delivery.peer == link.peer
}

pub type Handled = from_stranger | taken(Delivery?)

pub fn OpenInterviews.receive(edit self, from: Link, update: Update, now: Moment) -> Handled {
  // An update counts only if it comes from the seat's own device and address.
  spec sender = from.device.seat
  spec listener = Seat { ..sender, role: sender.role.other() }
  claim (result is :from_stranger) == ((old @links).get(sender) != from)
  claim if result is :from_stranger { identical(self, old self) }

  // It changes nothing of anyone else's.
  claim every other: Seat {
    if other != sender and @is_open(other.interview) {
      identical(@speaker(other), (old self).speaker(other))
    }
  }

  // All that it can lead to is its own frame, played once and to the other speaker if it came live
  // and in time, or word to its sender that a passage is erased.
  claim if result is :taken(some(delivery)) {
    match delivery.outgoing.message {
      :play(frame) => @goes_to(delivery, listener)
        and update.live_frame() == frame
        and (old self).speaker(sender).track.is_playable(frame.number)
        and not @speaker(sender).track.is_playable(frame.number)
      :erased(passage) => @goes_to(delivery, sender)
        and every number in passage.start..passage.end { @speaker(sender).is_frame_erased(number) }
      else => false
    }
  }

  // A live frame that's in time is always played, if the other speaker is there.
  claim if result is :taken(delivery)
      and update.live_frame() is some(frame)
      and (old self).speaker(sender).track.is_playable(frame.number)
      and (old @links).has(listener)
      and (old self).speaker(listener).was_heard_within(10s, now) {
    delivery?.outgoing.message is some(:play(_))
  }

  // A frame that has arrived can't be played later, and what's off the record is marked at once.
  claim if result is :taken(_) {
    match update {
      :live(frame) | :recovered(frame) => not @speaker(sender).track.is_playable(frame.number)
      :aside(aside) => not @speaker(sender).track.is_playable(aside.frame.number)
        and every number in aside.since..=aside.frame.number {
          @speaker(sender).track.mark(number) is :withdrawn
        }
      :withdraw(passage) => every number in passage.start..passage.end {
        @speaker(sender).track.mark(number) is :withdrawn
      }
      // What a device hasn't got isn't wanted from it.
      :absent(passage) => every number in passage.start..passage.end {
        not @speaker(sender).track.is_wanted(number)
      }
    }
  }

  seat = from.device.seat
  if @links.get(seat) != from { return :from_stranger }
  outgoing = @interview(seat.interview).receive(from.device, update, now) else return :taken(none)
  :taken(@route(outgoing))
}

fn OpenInterviews.route(self, take outgoing: Outgoing) -> Delivery? {
  link = try @links.get(outgoing.to.seat)
  Delivery { peer: link.peer, outgoing }
}

// The devices to probe.
pub fn OpenInterviews.connected(self, now: Moment) -> List<Link> {
  @links.values().filter(link => @speaker(link.device.seat).is_connected(now))
}

pub fn OpenInterviews.progress(self, seat: Seat, now: Moment) -> Delivery? {
  // Just a seat that's watching is told, at its own address, and of its own interview.
  claim (result is not none)
    == (@links.has(seat)
      and @speaker(seat).is_watching
      and @speaker(seat).was_heard_within(10s, now))
  claim if result is some(delivery) {
    @goes_to(delivery, seat)
      and delivery.outgoing.message is :progress(historian, elder)
      and historian == @speaker(Seat { ..seat, role: :historian }).progress(now)
      and elder == @speaker(Seat { ..seat, role: :elder }).progress(now)
  }

  if not @links.has(seat) { return none }
  @route(try @interview(seat.interview).progress(seat.role, now))
}

// Whether this is the request that a seat is due, on its way to that seat's address.
spec fn OpenInterviews.is_due_request(self, delivery: Delivery, now: Moment) -> Bool {
  @goes_to(delivery, delivery.seat())
    and delivery.outgoing.message is :resend(numbers)
    and @speaker(delivery.seat()).should_ask_for(numbers, now)
}

fn OpenInterviews.next_request(edit self, seat: Seat, now: Moment) -> Delivery? {
  proved require @links.has(seat)
  claim match result {
    some(delivery) => delivery.seat() == seat and (old self).is_due_request(delivery, now)
    none => (old self).speaker(seat).should_ask_for([], now)
  }

  claim identical(@links, old @links)
  claim every other, _ in @links {
    other == seat or identical(@speaker(other), (old self).speaker(other))
  }

  outgoing = try @interview(seat.interview).next_request(seat.role, now)
  @route(outgoing)
}

// This round's requests for missing frames.
pub fn OpenInterviews.next_requests(edit self, now: Moment) -> List<Delivery> {
  // Each is a request that's due, so none is a frame to play.
  claim every delivery in result { (old self).is_due_request(delivery, now) }

  // No device is asked twice, and one is left out only if it should be asked for nothing.
  claim are_for_different_seats(result)
  claim every seat, _ in @links {
    result.any(delivery => delivery.seat() == seat)
      or (old self).speaker(seat).should_ask_for([], now)
  }

  var deliveries = List<Delivery>()
  linked = @links.keys()
  for index, seat in linked {
    invariant identical(@links, old @links)
    invariant every later in index..linked.size {
      identical(@speaker(linked[later]), (old self).speaker(linked[later]))
    }

    invariant every delivery in deliveries { (old self).is_due_request(delivery, now) }
    invariant every delivery in deliveries { linked[..index].has(delivery.seat()) }
    invariant are_for_different_seats(deliveries)
    invariant every done in linked[..index] {
      deliveries.any(delivery => delivery.seat() == done)
        or (old self).speaker(done).should_ask_for([], now)
    }

    if @next_request(seat, now) is some(delivery) { deliveries.push(delivery) }
  }

  deliveries
}

// ## The keepers

pub fn OpenInterviews.unsaved(self, seat: Seat) -> Batch? { @speaker(seat).unsaved() }

pub fn OpenInterviews.note_saved(edit self, seat: Seat, batch: Batch) {
  @speaker(seat).note_saved(batch)
}

pub fn OpenInterviews.awaits_check(self, seat: Seat) -> Bool { @speaker(seat).awaits_check() }

pub fn OpenInterviews.request_check(edit self, seat: Seat) { @speaker(seat).request_check() }

pub fn OpenInterviews.begin_check(edit self, seat: Seat) { @speaker(seat).begin_check() }

pub fn OpenInterviews.note_damage(edit self, seat: Seat, findings: [Finding]) {
  @speaker(seat).note_damage(findings)
}

pub fn OpenInterviews.note_checked(edit self, seat: Seat, findings: [Finding]) {
  @speaker(seat).note_checked(findings)
}

pub fn OpenInterviews.unerased(self, seat: Seat) -> (Head, List<Span>)? {
  speaker = @speaker(seat)
  if speaker.unerased.is_empty() { none } else { (try speaker.head(), speaker.unerased) }
}

pub fn OpenInterviews.note_erased(edit self, seat: Seat, count: Size) {
  @speaker(seat).note_erased(count)
}

// If its interview has closed meanwhile, this is left for the device's next repeat.
pub fn OpenInterviews.erase_again(edit self, seat: Seat, passage: Span) {
  if @is_open(seat.interview) { @speaker(seat).erase_again(passage) }
}

// ## Privacy

// Nothing calls this. It proves that a device's update or report leads to the same datagram, and
// that it gets the same progress, whatever the other interviews hold. So not even a refusal or a
// count can give their contents away.
pub fn keeps_interviews_apart(
  edit one: OpenInterviews,
  edit other: OpenInterviews,
  from: Link,
  message: messages.FromDevice,
  probed_at: Moment,
  now: Moment,
) -> Bool fails nothing {
  spec id = from.device.seat.interview
  proved require identical(one.interviews.get(id), other.interviews.get(id))
  proved require every seat: Seat {
    if seat.interview == id { one.links.get(seat) == other.links.get(seat) }
  }

  claim result

  if one.progress(from.device.seat, now) != other.progress(from.device.seat, now) { return false }
  match message {
    :hello => true
    :report(_, status) =>
      one.report(from, status, probed_at, now) == other.report(from, status, probed_at, now)
    :update(update) => one.receive(from, update, now) == other.receive(from, update, now)
  }
}

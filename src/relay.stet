// All the open interviews, and where their devices are. Tasks share this, and a panic here would
// end every conversation.
must only panic explicitly

import net
import ./frames { Span }
import ./interview { Interview }
import ./messages { Outgoing, Status, Update }
import ./seats { Device, InterviewId, Role, Seat }
import ./speaker { Batch, Speaker }
import ./state { Head }

pub const max_open_interviews = 64

pub shared port Relay = OpenInterviews {
  is_open,
  is_full,
  add,
  next_unattended,
  is_over,
  close_if_idle,
  report,
  receive,
  connected,
  next_requests,
  unsaved,
  note_saved,
  unerased,
  note_erased,
}

// A device, and the address that it last answered a probe from.
pub data Link { device: Device, peer: net.Peer }

pub data Delivery { peer: net.Peer, outgoing: Outgoing }

pub type OpenInterviews {
  interviews: Map<InterviewId, Interview> = Map(),
  links: Map<Seat, Link> = Map(),
  unattended: List<InterviewId> = [],  // the interviews that no keeper has taken yet
}

pub fn OpenInterviews.new() -> OpenInterviews { OpenInterviews {} }

// ## Opening and closing

pub fn OpenInterviews.is_open(self, id: InterviewId) -> Bool { @interviews.has(id) }

pub fn OpenInterviews.is_full(self) -> Bool { @interviews.size >= max_open_interviews }

pub fn OpenInterviews.add(edit self, take interview: Interview) {
  id = interview.id
  @interviews[id] = interview
  @unattended.push(id)
}

pub fn OpenInterviews.next_unattended(edit self) -> InterviewId? { @unattended.pop() }

fn OpenInterviews.interview(self, id: InterviewId) -> edit Interview {
  @interviews.get(id) else panic("an interview is open while it has a link or a keeper")
}

fn OpenInterviews.speaker(self, seat: Seat) -> edit Speaker {
  @interview(seat.interview).speaker(seat.role)
}

pub fn OpenInterviews.is_over(self, id: InterviewId, now: Moment) -> Bool {
  @interview(id).is_over(now)
}

pub fn OpenInterviews.close_if_idle(edit self, id: InterviewId, now: Moment) -> Bool {
  if not @interview(id).is_idle(now) { return false }
  _ = @interviews.swap_remove(id)
  @links.retain((seat, _) => seat.interview != id)
  true
}

// ## The devices

// Takes the answer to a probe, once its ticket is checked and its interview is open.
// Returns the reply, if there is one.
pub fn OpenInterviews.report(
  edit self,
  from: Link,
  status: Status,
  probed_at: Moment,
  now: Moment,
) -> messages.ToDevice? {
  // The reply is a refusal, or a receipt that waits until the track is safe and has the right
  // count.
  claim match result {
    some(:receipt(missing)) => @speaker(from.device.seat).recording == from.device.recording
      and @speaker(from.device.seat).deserves_receipt(missing)
    some(:refused(_)) | none => true
    some(_) => false
  }

  Device { seat, recording } = from.device
  is_news = @speaker(seat).report(recording, status, probed_at, now) catch refusal {
    return :refused(refusal)
  }

  if is_news { @links[seat] = from }
  :receipt(try @speaker(seat).receipt())
}

pub type Handled = from_stranger | taken(Delivery?)

pub fn OpenInterviews.receive(edit self, from: Link, update: Update, now: Moment) -> Handled {
  seat = from.device.seat
  if @links.get(seat) != from { return :from_stranger }
  outgoing = @interview(seat.interview).receive(from.device, update, now) else return :taken(none)
  :taken(@route(outgoing))
}

fn OpenInterviews.route(self, take outgoing: Outgoing) -> Delivery? {
  link = try @links.get(outgoing.to.seat)
  Delivery { peer: link.peer, outgoing }
}

// The devices to probe.
pub fn OpenInterviews.connected(self, now: Moment) -> List<Link> {
  @links.values().filter(link => @speaker(link.device.seat).is_connected(now))
}

// This round's requests for missing frames.
pub fn OpenInterviews.next_requests(edit self, now: Moment) -> List<Delivery> {
  var deliveries = List<Delivery>()
  for link in @connected(now) {
    seat = link.device.seat
    outgoing = @interview(seat.interview).next_request(seat.role, now) else continue
    deliveries.push(Delivery { peer: link.peer, outgoing })
  }

  deliveries
}

// ## The keepers

pub fn OpenInterviews.unsaved(self, seat: Seat) -> Batch? { @speaker(seat).unsaved() }

pub fn OpenInterviews.note_saved(edit self, seat: Seat, batch: Batch) {
  @speaker(seat).note_saved(batch)
}

pub fn OpenInterviews.unerased(self, seat: Seat) -> (Head, List<Span>)? {
  speaker = @speaker(seat)
  if speaker.unerased.is_empty() { none } else { (try speaker.head(), speaker.unerased) }
}

pub fn OpenInterviews.note_erased(edit self, seat: Seat, count: Size) {
  @speaker(seat).note_erased(count)
}

// All the open interviews, and where their devices are. Tasks share this, and a panic here would
// end every conversation.
must only panic explicitly

import net
import ./interview { Interview }
import ./messages { Outgoing, Status, Update }
import ./seats { Device, InterviewId, Role, Seat }

pub const max_open_interviews = 64

pub shared port Relay = OpenInterviews { open, report, receive, connected, next_requests }

// A device, and the address that it last answered a probe from.
pub data Link { device: Device, peer: net.Peer }

pub data Delivery { peer: net.Peer, outgoing: Outgoing }

pub type OpenInterviews {
  interviews: Map<InterviewId, Interview> = Map(),
  links: Map<Seat, Link> = Map(),
}

pub fn OpenInterviews.new() -> OpenInterviews { OpenInterviews {} }

// Returns false if there's no room.
pub fn OpenInterviews.open(edit self, id: InterviewId) -> Bool {
  if @interviews.has(id) { return true }
  if @interviews.size >= max_open_interviews { return false }
  @interviews[id] = Interview { id }
  true
}

// Takes the answer to a probe, whose ticket has been checked. Returns the reply, if there is one.
pub fn OpenInterviews.report(
  edit self,
  from: Link,
  status: Status,
  probed_at: Moment,
  now: Moment,
) -> messages.ToDevice? {
  Device { seat, recording } = from.device
  edit interview = @interviews.get(seat.interview) else return none
  is_news = interview.speaker(seat.role).report(recording, status, probed_at, now) catch refusal {
    return :refused(refusal)
  }

  if is_news { @links[seat] = from }
  none
}

pub type Handled = from_stranger | taken(Delivery?)

pub fn OpenInterviews.receive(edit self, from: Link, update: Update, now: Moment) -> Handled {
  seat = from.device.seat
  if @links.get(seat) != from { return :from_stranger }
  edit interview = @interviews.get(seat.interview) else return :from_stranger
  outgoing = interview.receive(from.device, update, now) else return :taken(none)
  :taken(@route(outgoing))
}

fn OpenInterviews.route(self, take outgoing: Outgoing) -> Delivery? {
  link = try @links.get(outgoing.to.seat)
  Delivery { peer: link.peer, outgoing }
}

// The devices to probe.
pub fn OpenInterviews.connected(self, now: Moment) -> List<Link> {
  @links.values().filter(link => {
    seat = link.device.seat
    @interviews.get(seat.interview) is some(open) and open.speaker(seat.role).is_connected(now)
  })
}

// This round's requests for missing frames.
pub fn OpenInterviews.next_requests(edit self, now: Moment) -> List<Delivery> {
  var deliveries = List<Delivery>()
  for seat, link in @links {
    edit interview = @interviews.get(seat.interview) else continue
    outgoing = interview.next_request(seat.role, now) else continue
    deliveries.push(Delivery { peer: link.peer, outgoing })
  }

  deliveries
}

// The socket's side of the relay.
must only panic explicitly

import net
import tasks
import server/saved_state
import ./confirmations { Confirmation, Confirmations, confirmation_moved }
import ./keyring { Keyring, Ticket }
import ./messages { Status, ToDevice }
import ./recovery
import ./relay { Delivery, Link, Relay }
import ./relay_clock { RelayClock }
import ./seats { Device }
import ./wire

const probe_interval = 500ms
const ticket_lifetime = 5s

pub data Network { socket: net.Socket, keys: Keyring, clock: RelayClock }

fn address_of(peer: net.Peer) -> Text {
  "{peer.endpoint() else panic("a UDP sender has an address")}"
}

// A datagram that can't be sent is as good as lost, which the protocol allows for.
fn Network.send(self, peer: net.Peer, to: Device, message: ToDevice) {
  _ = Udp.reply(@socket, peer, wire.write(@keys, to, message))
}

fn Network.deliver(self, delivery: Delivery) {
  @send(delivery.peer, delivery.outgoing.to, delivery.outgoing.message)
}

fn Network.probe(self, to: Link) {
  @send(to.peer, to.device, :probe(@keys.ticket(to.device.seat, address_of(to.peer), @clock.now())))
}

fn Network.handle_report(self, from: Link, ticket: Ticket, status: Status) {
  now = @clock.now()
  seat = from.device.seat

  // The ticket is no good if the device's address has just changed, so offer it another.
  probed_at = @keys.issued_at(ticket, seat, address_of(from.peer)) else return @probe(from)
  if now - probed_at > ticket_lifetime { return }

  // The interview mustn't close between the two calls.
  var reply: ToDevice? = :refused(:full)
  atomic Relay {
    if Relay.open(seat.interview, now) { reply = Relay.report(from, status, probed_at, now) }
  }

  if reply is some(message) { @send(from.peer, from.device, message) }
}

fn Network.handle(self, sender: net.Peer, datagram: [u8]) {
  // Nothing is answered or acted on unless it's signed, and then only as from its signer and
  // sender.
  claim before Network.send(_, _, _, _) { wire.read returned _ }
  claim before wire.read(_, bytes) { bytes == datagram }
  claim before Relay.receive(link, update, _) {
    link.peer == sender
      and last wire.read returned signed
      and signed.from == link.device
      and signed.message == :update(update)
  }

  // A report also needs a ticket that was sent to that seat at that address in the last five
  // seconds.
  claim before Relay.report(link, status, probed_at, now) {
    link.peer == sender
      and last wire.read returned signed
      and signed.from == link.device
      and last Keyring.issued_at(_, ticket, seat, address) returned issued
      and signed.message == :report(ticket, status)
      and seat == link.device.seat
      and last address_of(peer) returned own_address
      and peer == sender
      and address == own_address
      and issued == probed_at
      and now - probed_at <= 5s
  }

  // Only such a report opens an interview, so a stranger can't take up the relay's places.
  claim before Relay.open(id, now) {
    last wire.read returned signed
      and signed.from.seat.interview == id
      and last Keyring.issued_at returned some(issued)
      and now - issued <= 5s
  }

  // A withdrawal goes on to be confirmed only once the relay takes it to be erased.
  claim before Confirmations.add(confirmation) {
    last Relay.receive(link, _, _) returned handled
      and link == confirmation.to
      and handled is :taken(some(delivery))
      and delivery.outgoing.message == :erased(confirmation.passage)
  }

  // One datagram gets at most one answer, so a frame isn't sent on twice.
  claim Udp.reply.calls.size <= 1

  received = wire.read(@keys, datagram) catch _ { return }
  from = Link { device: received.from, peer: sender }
  match received.message {
    :hello => @probe(from)
    :report(ticket, status) => @handle_report(from, ticket, status)
    :update(update) => match Relay.receive(from, update, @clock.now()) {
      :taken(some(delivery)) => match delivery.outgoing.message {
        :erased(passage) => Confirmations.add(Confirmation { to: from, passage })
        else => @deliver(delivery)
      }
      :taken(none) => {}
      // The address may be forged, so it never gets more bytes than it sent.
      :from_stranger => if datagram.size >= wire.probe_size { @probe(from) }
    }
  }
}

// Handles datagrams until it's canceled or the socket fails.
fn Network.listen(self) {
  var datagram = List<u8>()
  loop {
    datagram.clear()
    match Udp.receive(@socket, edit datagram, wire.max_datagram_size) {
      :ok(_, sender) => @handle(sender, datagram)
      :refused | :timed_out => {}
      :closed | :canceled | :malformed => return
    }
  }
}

fn Network.keep_probing(self) {
  while tasks.sleep(probe_interval) is :woke {
    for link in Relay.connected(@clock.now()) {
      // The probe goes first, or watching would delay it on a narrow link, and skew the clock's
      // readings.
      @probe(link)
      if Relay.progress(link.device.seat, @clock.now()) is some(progress) { @deliver(progress) }
    }
  }
}

fn Network.keep_recovering(self) {
  while tasks.sleep(recovery.round_length) is :woke {
    for request in Relay.next_requests(@clock.now()) { @deliver(request) }
  }
}

fn Network.keep_confirming(self) {
  while confirmation_moved.wait_for_item(() => Confirmations.next_to_send()) is :ok(approved) {
    @send(approved.to.peer, approved.to.device, :erased(approved.passage))
  }
}

spec fn is_delivery_of(delivery: Delivery, peer: net.Peer, to: Device, message: ToDevice) -> Bool {
  delivery.peer == peer and delivery.outgoing.to == to and delivery.outgoing.message == message
}

// Runs until it's canceled or the socket fails.
pub fn Network.run(self) {
  // The conversation never waits for the disk. Even a read of the store waits for its writes.
  claim never uses files
  claim never uses saved_state.Store

  // Only the keeper can say that a withdrawal's words are gone.
  claim never uses Confirmations.approve

  // Apart from probes and refusals, it sends only what the relay has decided on, to where it said.
  claim never uses Udp.reply except [Network.send]
  claim before Network.send(_, peer, to, message) {
    message is :probe(_) | :refused(_)
      or any Relay.receive(_, _, _) returned handled {
        handled is :taken(some(delivery))
          and is_delivery_of(delivery, peer, to, message)
          and message is not :erased(_)
      }
      or any Confirmations.next_to_send() returned next {
        next is some(approved)
          and approved.to == Link { device: to, peer }
          and message == :erased(approved.passage)
      }
      or any Relay.next_requests(_) returned requests {
        requests.any(delivery => is_delivery_of(delivery, peer, to, message))
      }
      or any Relay.progress(_, _) returned progress {
        progress is some(delivery) and is_delivery_of(delivery, peer, to, message)
      }
      or any Relay.report(link, _, _, _) returned reply {
        link.peer == peer and link.device == to and reply == message
      }
  }

  tasks.cancel_when(
    () => @listen(),
    () => {
      _ = tasks.all(() => @keep_probing(), () => @keep_recovering(), () => @keep_confirming())
    },
  )
}

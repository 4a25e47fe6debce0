// The socket's side of the relay.
import net
import ./keyring { Keyring }
import ./seats { Device }
import ./wire { ToDevice }

pub type Network { socket: net.Socket, keys: Keyring, opened: Moment, opened_steady: MonotonicTime }

pub fn Network.new(take socket: net.Socket, take keys: Keyring) -> Network {
  Network { socket, keys, opened: Clock.now(), opened_steady: Clock.monotonic() }
}

// The relay's clock, which both devices' clocks are measured against. It's close to the date, so
// that readings from before a restart still count, but it doesn't jump when the date is set.
pub fn Network.now(self) -> Moment { @opened + (Clock.monotonic() - @opened_steady) }

fn address_of(peer: net.Peer) -> Text {
  "{peer.endpoint() else panic("a UDP sender has an address")}"
}

// A datagram that can't be sent is as good as lost, which the protocol allows for.
fn Network.send(self, peer: net.Peer, to: Device, message: ToDevice) {
  _ = Udp.reply(@socket, peer, wire.write(@keys, to, message))
}

fn Network.probe(self, peer: net.Peer, to: Device) {
  @send(peer, to, :probe(@keys.ticket(to.seat, address_of(peer), @now())))
}

fn Network.handle(self, sender: net.Peer, datagram: [u8]) {
  received = wire.read(@keys, datagram) catch _ { return }
  @probe(sender, received.from)
}

// Handles datagrams until it's canceled or the socket fails.
pub fn Network.listen(self) {
  var datagram = List<u8>()
  loop {
    datagram.clear()
    match Udp.receive(@socket, edit datagram, wire.max_datagram_size) {
      :ok(_, sender) => @handle(sender, datagram)
      :refused | :timed_out => {}
      :closed | :canceled | :malformed => return
    }
  }
}

import cli
import codec
import error
import net
import serving
import settings
import tasks
import server/config
import ./keyring { Keyring }
import ./network { Network }
import ./relay { OpenInterviews, Relay }
import ./seats { Role, Seat }

data ServeOptions {
  listen: net.Address,  // where the devices send their datagrams
}

// Relays and records interviews. Both commands need the same secret in RELAY_SECRET.
type Action =
  | invite               // print a new interview's name, and a key for each speaker
  | serve(ServeOptions)  // run the relay

Action is cli.Cli

fn read_keyring() -> Keyring {
  problem: LogLine = "set RELAY_SECRET to at least {keyring.min_secret_size} random characters"
  secret = settings.secret("RELAY_SECRET") else fail config.exit_error(2, problem)
  keyring.new(secret.expose()) else fail config.exit_error(2, problem)
}

fn invite(keys: Keyring) {
  interview = Random.bytes(8).be64(0) else panic("there are eight bytes")
  Console.print("interview {seats.interview_name(interview)}")
  for role in Role.all {
    Console.print("{role.name} {codec.hex(keys.seat_key(Seat { interview, role }))}")
  }
}

fn serve(take keys: Keyring, address: net.Address) {
  _serving = serving.begin()
  network = Network(net.listen_udp(address.host, address.port), keys)
  Console.line("listening on {address}")
  was_told_to_stop = tasks.cancel_when(
    () => {
      with Relay = OpenInterviews() { network.run() }
      tasks.is_canceled()
    },
    () => { _ = Signal.wait_for_term() },
  )
  if not was_told_to_stop { fail error.other("the socket failed") }
}

// The exit code is 2 for a bad option or setting, and 1 for any other failure.
fn main() {
  match cli.read<Action>("relay") {
    :invite => invite(read_keyring())
    :serve(options) => serve(read_keyring(), options.listen)
  }
}

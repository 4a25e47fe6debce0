// A UDP relay for interviews over a poor link. README.md says how to run it.
import cli
import codec
import cores
import error
import net
import serving
import settings
import system
import tasks
import server/config
import server/saved_state
import ./confirmations { Confirmations, Waiting }
import ./keeper { Keeper }
import ./keyring { Keyring }
import ./network { Network }
import ./relay { OpenInterviews, Relay }
import ./relay_clock { RelayClock }
import ./seats { Role, Seat }
import ./state { database }

data ServeOptions {
  listen: net.Address,  // where the devices send their datagrams
  data: cli.File?,      // the folder to keep interviews in (data by default)
}

// Relays and records interviews. Both commands need the same secret in RELAY_SECRET.
type Action =
  | invite               // print a new interview's name, and a key for each speaker
  | serve(ServeOptions)  // run the relay

Action is cli.Cli

fn read_keyring() -> Keyring {
  problem: LogLine = "set RELAY_SECRET to at least {keyring.min_secret_size} random characters"
  secret = settings.secret("RELAY_SECRET") else fail config.exit_error(2, problem)
  keyring.new(secret.expose()) else fail config.exit_error(2, problem)
}

fn invite(keys: Keyring) {
  interview = Random.bytes(8).be64(0) else panic("there are eight bytes")
  Console.print("interview {seats.interview_name(interview)}")
  for role in Role.all {
    Console.print("{role.name} {codec.hex(keys.seat_key(Seat { interview, role }))}")
  }
}

fn converse(take keys: Keyring, address: net.Address, clock: RelayClock) {
  network = Network { socket: net.listen_udp(address.host, address.port), keys, clock }
  Console.line("listening on {address}")
  until_stopped(() => {
    network.run()
    if not tasks.is_canceled() { fail error.other("the socket failed") }
  })
}

fn until_stopped<E>(work: fn() fails E) fails E {
  tasks.cancel_when(work, () => { _ = Signal.wait_for_term() })
}

// A write to the store or a rename blocks its whole core, so the conversation has one to itself.
fn serve(keys: Keyring, address: net.Address, data: Path) {
  _serving = serving.begin()
  clock = RelayClock()
  keeper.resume(clock.now())
  disk_keeper = Keeper(data, clock)
  cores.each(2, core => {
    if core == 0 {
      converse(keys, address, clock)
    } else {
      database.upkeep().run(() => until_stopped(() => disk_keeper.run()))
    }
  })
}

// The exit code is 2 for a bad option or setting, 3 if the data is in use, 4 if it's damaged, and 1
// for any other failure.
fn main() {
  system.private_file_modes()  // so that this machine's other users can't read the recordings
  match cli.read<Action>("relay") {
    :invite => invite(read_keyring())
    :serve(options) => {
      keys = read_keyring()
      data: Path = options.data?.path() else "data"
      with saved_state.Store = database.open_in(data) {
        with Relay = OpenInterviews(database.state()), Confirmations = Waiting() {
          serve(keys, options.listen, data)
        }
      }
    }
  }
}

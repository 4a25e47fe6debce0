// The devices in a scene. By custom, ann is the historian's and eli is the elder's.
import server/scenarios { becomes_true, read_file_bytes, udp_connect_to, wait, write_bytes }
import /src/device { elder, spoken }
import /src/frames { Frame, Span }
import /src/keyring { Ticket }
import /src/messages { FromDevice, Status, ToDevice }
import /src/progress { Progress }
import /src/seats { Device, Role, Seat }
import /src/wav
import ./folder { Place, channels, samples_in, samples_of }

// ## Frame numbers

pub fn range(start: Int, end: Int) -> List<Int> {
  List.filled_by(end - start, index => start + index)
}

pub fn all_but(count: Int, gaps: [Int]) -> List<Int> {
  range(0, count).filter(number => not gaps.has(number))
}

// ## What a device reports

// This device has no spare capacity, so it's asked for nothing.
pub fn made(count: Int) -> Status {
  Status { count, has_stopped: false, oldest: 0, memory: 3_000, uplink: 0, clock: 160 * count }
}

// This one has stopped, and still has its frames from `oldest` on.
pub fn stopped_at(count: Int, oldest: Int = 0) -> Status {
  Status { ..made(count), has_stopped: true, oldest }
}

// This one watches. It keeps 20 s of sound, has room to recover it only in a pause, and never
// reports a clock.
pub fn watching(count: Int, has_stopped: Bool = false) -> Status {
  Status { ..made(count), has_stopped, memory: 1_000, uplink: 12_500, clock: 0, is_watching: true }
}

pub fn with_room(status: Status) -> Status { Status { ..status, uplink: 1_000_000 } }

// ## Datagrams

// A device at one address.
pub data Phone { name: Text, device: Device }

pub fn phone(name: Str, device: Device) -> Phone {
  udp_connect_to(name, 8090)
  Phone { name, device }
}

pub fn join(name: Str, device: Device, status: Status = made(0)) -> Phone {
  joined = phone(name, device)
  expect joined.report(status) == []
  joined
}

pub fn Phone.role(self) -> Role { @device.seat.role }

pub fn Phone.path(self, place: Place) -> Text { place.path(@role()) }

// Sends a datagram, unless it's empty, and returns what has arrived or does so in the next moment.
pub fn Phone.exchange(self, datagram: [u8]) -> List<ToDevice> {
  var arrived = List<ToDevice>(), next = write_bytes(@name, datagram, 5ms).bytes()
  while not next.is_empty() {
    arrived.push(device.decode(@device, next))
    next = write_bytes(@name, [], 5ms).bytes()
  }

  arrived
}

// These two leave out the probes, which keep coming.
pub fn Phone.send(self, message: FromDevice) -> List<ToDevice> {
  @exchange(device.encode(@device, message)).filter(reply => reply is not :probe(_))
}

pub fn Phone.receive(self) -> List<ToDevice> {
  @exchange([]).filter(reply => reply is not :probe(_))
}

pub fn Phone.new_ticket(self) -> Ticket {
  replies = @exchange(device.encode(@device, :hello))
  some(:probe(ticket)) =
    replies.last_where(reply => reply is :probe(_)) else panic("a hello gets a probe")
  ticket
}

pub fn Phone.report(self, status: Status) -> List<ToDevice> {
  @send(:report(@new_ticket(), status))
}

// Like `report`, for when the relay may be down.
pub fn Phone.try_report(self, status: Status) -> List<ToDevice> {
  some(:probe(ticket)) = @exchange(device.encode(@device, :hello)).last() else return []
  @send(:report(ticket, status))
}

// Whether no interview is open, so that 64 others fit.
pub fn are_all_closed() -> Bool {
  devices = List.filled_by(64, index => Device {
    ..elder,
    seat: Seat { interview: u64(index), role: :elder },
  })

  devices.all(other => phone("other{other.seat.interview}", other).report(made(0)) == [])
}

// ## Sound

// The words in one of its frames. The elder's are the frame's number, and the historian's differ.
pub fn Phone.word(self, number: Int) -> Int {
  if @role() is :historian { 1_000 + number } else { number }
}

pub fn Phone.frame(self, number: Int) -> Frame { Frame { ..spoken(@word(number)), number } }

// Sends these frames as `live`.
pub fn Phone.say(self, numbers: [Int]) {
  for number in numbers { _ = @send(:update(:live(@frame(number)))) }
}

// Sends these frames as `recovered`, whether or not they were asked for.
pub fn Phone.upload(self, numbers: [Int]) {
  for number in numbers { _ = @send(:update(:recovered(@frame(number)))) }
}

// What the other device gets if these frames are played.
pub fn Phone.as_played(self, numbers: [Int]) -> List<ToDevice> {
  numbers.map(number => ToDevice.play(@frame(number)))
}

// The first `count` frames as its speaker's WAV should have them, with these silent.
pub fn Phone.samples_without(self, silent: [Int], count: Int) -> List<u8> {
  samples_of(range(0, count).map(at => if silent.has(at) { none } else { some(@word(at)) }))
}

// Whether the elder's WAV and channel have 300 frames, of which just these are silent.
pub fn Phone.is_recorded_without(self, silent: [Int]) -> Bool {
  expected = @samples_without(silent, 300)
  samples_in(:elder) == expected and channels().elder == expected
}

// Whether the frame is on disk just as it was sent. This goes by the bytes, and not by the relay.
pub fn Phone.is_intact(self, number: Int) -> Bool {
  :samples(sent) = @frame(number).sound else panic("every frame is spoken")
  Place.all.any(place => {
    at = place.first_byte + place.frame_size * number
    expected = match place {
      :sound_file | :late_file => copy sent[..]
      :wav => wav.interleave([sent[..].map(code => wav.from_mu_law(code))])
    }

    read_file_bytes(@path(place))?.slice(at, at + place.frame_size) == expected[..]
  })
}

// ## Requests and answers

// Reports, and returns the frames that the relay then asks for.
pub fn Phone.frames_asked_for(self, status: Status) -> List<Int> {
  var replies = @report(with_room(status)), numbers = Set<Int>()
  wait(100ms)
  replies.append(@receive())
  _ = @report(status)
  for reply in replies {
    if reply is :resend(asked) {
      for number in asked { numbers.add(number) }
    }
  }

  numbers.keys().sorted()
}

// Stops, and answers the requests that follow. Returns what was asked for, and the receipt's count.
pub fn Phone.stop_and_answer(self, count: Int, oldest: Int = 0) -> (List<Int>, Int) {
  var asked = List<Int>()
  for _ in 0..20 {
    var replies = @report(with_room(stopped_at(count, oldest)))
    wait(300ms)
    replies.append(@receive())
    for reply in replies {
      if reply is :receipt(missing) { return (asked.sorted(), missing) }
      if reply is :resend(numbers) {
        for number in numbers { asked.push_unique(number) }
        @upload(numbers.map(number => Int(number)))
      }
    }
  }

  panic("there was no receipt")
}

// Returns whether the relay confirms that the passage is erased.
pub fn Phone.withdraw(self, start: Int, end: Int) -> Bool {
  passage = Span { start, end }
  @send(:update(:withdraw(passage))).has(:erased(passage))
}

// Repeats a withdrawal until it's confirmed.
pub fn Phone.erase(self, start: Int, end: Int) {
  expect becomes_true(3s, () => @withdraw(start, end))
}

// ## Watching

// Returns the progress that comes in this much time from now on.
pub fn Phone.progress_within(self, time: Duration) -> List<(Progress, Progress)> {
  _ = @receive()
  wait(time)
  @receive().filter_map(reply => {
    if reply is :progress(first, second) { some((first, second)) } else { none }
  })
}

// Returns the historian's and the elder's progress, as they're next told.
pub fn Phone.next_progress(self) -> (Progress, Progress) {
  @progress_within(500ms).last() else panic("no progress came")
}

// Watches for a moment, if the relay is up, and returns the last that it's told of the elder.
pub fn Phone.try_watch(self, status: Status) -> Progress {
  _ = @try_report(status)
  @progress_within(500ms).last()?.1 else Progress {}
}

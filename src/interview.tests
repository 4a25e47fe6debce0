// Plays whole interviews over a bad link, and keeps a plain account of what the relay was given.
import random
import ./device { elder, historian, spoken }
import ./messages { Status }

type Percent = Int where 0 <= it <= 100

// Time is counted in ticks, which are one frame long.
data Link {
  loss: Percent,
  delay: Int,
  jitter: Int,
  uplink: u32,
  memory: Int,
  is_watching: Bool = false,
  off: List<Span> = [],  // when the device was off, and made no frames
}

fn Link.was_off(self, tick: Int) -> Bool { @off.any(time => time.has(tick)) }

type Packet = to_relay(Update) | status(Status, probed_at: Int) | request(List<Int>)

const length = 1_500
const off_the_record = Span { start: 400, end: 500 }

type World {
  link: Link,
  rng: random.Rng,
  interview: Interview = Interview {
    id: elder.seat.interview,
    historian: Speaker(),
    elder: Speaker(),
  },
  tick: Int = 0,
  in_flight: List<(Int, Packet)> = [],
  delivered: Set<Int> = Set(),
  asked: Set<Int> = Set(),
  played: Set<Int> = Set(),
  is_withdrawn: Bool = false,
  bytes_this_second: Int = 0,
  busiest_second: Int = 0,
}

fn at(tick: Int) -> Moment { Moment.epoch() + 20ms * tick }

// The elder talks for six seconds, and pauses for four.
fn frame(number: Int) -> Frame {
  if number % 500 < 300 { spoken(number) } else { Frame { number, sound: :silence } }
}

fn World.status(self) -> Status {
  count = min(@tick, length)
  Status {
    count,
    has_stopped: @tick >= length,
    oldest: max(count - @link.memory, 0),
    memory: @link.memory,
    uplink: @link.uplink,
    clock: 160 * count,
    is_watching: @link.is_watching,
  }
}

fn World.send(edit self, packet: Packet) {
  if packet is :to_relay(update) {
    @bytes_this_second += device.encode(elder, :update(update)).size + 48
  }

  copies = if @rng.below(100) < @link.loss { 0 } else if @rng.below(50) == 0 { 2 } else { 1 }
  for _ in 0..copies {
    @in_flight.push((@tick + @link.delay + @rng.below(@link.jitter + 1), packet))
  }
}

fn World.relay_receives(edit self, update: Update) {
  if update is :live(given) | :recovered(given) { @delivered.add(given.number) }
  if update is :withdraw(_) { @is_withdrawn = true }
  if @interview.receive(elder, update, at(@tick)) is some(Outgoing { to, message: :play(heard) }) {
    expect to == historian and update == :live(heard)
    expect not @asked.has(heard.number) and @played.add(heard.number)
  }
}

fn World.arrive(edit self, packet: Packet) {
  match packet {
    :to_relay(update) => @relay_receives(update)
    :status(status, probed_at) =>
      _ = @interview.elder.report(elder.recording, status, at(probed_at), at(@tick))
    :request(numbers) => for number in numbers {
      if @link.off.first_where(time => time.has(number)) is some(time) {
        @send(:to_relay(:absent(time)))
      } else if number >= @status().oldest {
        @send(:to_relay(:recovered(frame(number))))
      }
    }
  }
}

fn World.relay_asks(edit self) {
  some(Outgoing { message: :resend(numbers), .. }) =
    @interview.next_request(:elder, at(@tick)) else return
  for number in numbers {
    expect not @delivered.has(number) and not (@is_withdrawn and off_the_record.has(number))
    @asked.add(number)
  }

  @send(:request(numbers.map(number => Int(number))))
}

fn World.step(edit self) {
  if @tick % 25 == 0 {
    _ = @interview.historian.report(historian.recording, @status(), at(@tick), at(@tick))
    @send(:status(@status(), @tick - @link.delay))
    if @tick > off_the_record.end { @send(:to_relay(:withdraw(off_the_record))) }
  }

  if @tick < length and not @link.was_off(@tick) { @send(:to_relay(:live(frame(@tick)))) }
  now = @tick
  due = @in_flight.filter(((arrival, _)) => arrival <= now)
  @in_flight.retain(((arrival, _)) => arrival > now)
  for (_, packet) in due { @arrive(packet) }

  if @tick % 2 == 0 { @relay_asks() }
  @tick += 1
  if @tick % 50 == 0 {
    @busiest_second = max(@busiest_second, replace(edit @bytes_this_second, 0))
  }
}

fn play(link: Link, seed: u64) -> World {
  var world = World { link, rng: random.new(seed) }
  while not (world.interview.elder.track.is_settled() and world.is_withdrawn) {
    expect world.tick < 20 * length
    world.step()
  }

  // What would be saved is what arrived, less what was withdrawn.
  kept = world.delivered.keys().filter(number => not off_the_record.has(number)).sorted()
  expect world.interview.elder.unsaved()?.frames == kept.map(frame)
  expect world.interview.elder.track.is_complete() == (kept.size == length - off_the_record.size())
  world
}

const rural = Link { loss: 20, delay: 8, jitter: 6, uplink: 12_382, memory: length }

type Loss = Int where 0 <= it <= 50

test "a device that remembers everything ends with a complete track" (loss: Loss, seed: u64) {
  expect play(Link { ..rural, loss }, seed).interview.elder.track.is_complete()
}

type Tick = Int where 0 <= it < length
type Restarts = List<(Tick, Tick)> where it.size <= 4

test "whenever a device was off, all that it has is recovered" (
  restarts: Restarts,
  loss: Loss,
  seed: u64,
) {
  off = restarts.map(((one, other)) => Span { start: min(one, other), end: max(one, other) + 1 })
  link = Link { ..rural, loss, off }
  track = play(link, seed).interview.elder.track
  for number in 0..length {
    expect (track.mark(number) is :missing)
      == (link.was_off(number) and not off_the_record.has(number))
  }
}

test "watching changes nothing that's played, asked for or recorded" {
  link = Link { ..rural, memory: 200 }
  seed: u64 = each(1, 2)
  (plain, watched) = (play(link, seed), play(Link { ..link, is_watching: true }, seed))
  expect watched.played.keys() == plain.played.keys() and watched.asked.keys() == plain.asked.keys()
  expect watched.interview.elder.unsaved() == plain.interview.elder.unsaved()
  expect watched.interview.progress(:elder, at(watched.tick)) is not none
}

test "on a link that only reorders a little, every frame is heard and none is asked for" {
  world = play(Link { ..rural, loss: 0, jitter: 2 }, 1)
  expect world.asked.is_empty() and world.played.size >= length - 2
}

test "a short memory is enough if the pauses are" {
  expect play(Link { ..rural, loss: 10, memory: 750 }, each(1, 2)).interview.elder.track
    .is_complete()
}

// Asking strictly for the oldest frames would get none back before the end.
test "when too much is lost to recover it all, what's asked for is still there to be sent" {
  world = play(Link { ..rural, loss: 30, jitter: 0, uplink: 5_000, memory: 200 }, 1)
  early = world.asked.keys().filter(number => number < length - 200)
  expect early.size > 15 and early.count(number => world.delivered.has(number)) > early.size / 3
}

// The answers to a pause's last requests can meet the first words after it.
test "the uplink is overfilled by at most a round trip's worth of answers" {
  world = play(Link { ..rural, loss: 40, jitter: 0 }, 1)
  expect world.busiest_second <= 12_382 + 8_000 * 16 / 50
}

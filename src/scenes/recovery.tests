// Asking a device for the frames that the link dropped.
import random
import tasks
import server/scenarios { checkpoint, start, wait }
import /src/device { elder, historian, spoken }
import /src/messages { FromDevice, Status, ToDevice }
import /src/progress { Progress }
import /src/frames { Frame, Span }
import ./helpers/folder { passages, reported, samples_in }
import ./helpers/phones {
  Phone, all_but, join, made, phone, range, stopped_at, watching, with_room,
}
import ./helpers/running { with_relay }
import ./helpers/watchers { watchers }

with scenarios

test "a dropped frame is asked for in a quiet moment, and isn't played when it comes" {
  with_relay(() => {
    ann = join("ann", historian)
    eli = join("eli", elder)
    expect eli.report(Status { ..made(0), uplink: 12_382 }) == []
    eli.say([0, 2, 3, 4, 5])
    wait(500ms)
    expect eli.receive() == [] and ann.receive() == eli.as_played([0, 2, 3, 4, 5])

    pause = Frame { number: 6, sound: :silence }
    _ = eli.send(:update(:live(pause)))
    wait(80ms)
    expect eli.receive() == [:resend([1])]

    eli.upload([1])
    wait(1s)
    expect eli.receive() == [] and ann.receive() == [:play(pause)]
  })
}

test "a device isn't asked for frames after two seconds of silence, until it's heard again" {
  with_relay(() => {
    eli = join("eli", elder)
    _ = eli.report(with_room(made(5)))
    wait(1_700ms)
    _ = eli.receive()
    wait(300ms)
    expect eli.receive().has(:resend([0]))
    wait(3s)
    expect eli.receive() == []

    var replies = eli.send(:update(:live(spoken(4))))
    wait(100ms)
    replies.append(eli.receive())
    expect replies == [:resend([0])]
  })
}

// ## A story over a narrow link

// One direction of a link with 12,500 bytes a second, 150 ms of delay and 5% loss.
data Lane { rng: random.Rng, free_at_ms: F64 = 0.0, in_flight: Deque<(F64, List<u8>)> = Deque() }

fn Lane.send(edit self, datagram: [u8], now_ms: Int) {
  @free_at_ms = max(@free_at_ms, F64(now_ms)) + F64(datagram.size + 48) / 12.5
  if @rng.below(100) >= 5 { @in_flight.push_back((@free_at_ms + 150.0, copy datagram)) }
}

fn Lane.next_arrival(edit self, now_ms: Int) -> List<u8>? {
  if (try @in_flight.first()).0 > F64(now_ms) { none } else { (try @in_flight.pop_front()).1 }
}

const story_length = 6_000

// The elder's device, which keeps 3,000 frames and answers requests.
data Storyteller {
  up: Lane,
  down: Lane,
  heeds_warnings: Bool,
  made: List<Frame> = [],
  spoken: Int = 0,
  is_pausing: Bool = false,
  receipt: Int? = none,
}

fn Storyteller.send(edit self, message: FromDevice, now_ms: Int) {
  @up.send(device.encode(elder, message), now_ms)
}

fn Storyteller.make_a_frame(edit self, now_ms: Int) {
  if @spoken == story_length { return }
  number = @made.size
  frame = if @is_pausing { Frame { number, sound: :silence } } else { spoken(number) }
  if not @is_pausing { @spoken += 1 }
  @made.push(frame)
  @send(:update(:live(frame)), now_ms)
}

fn Storyteller.hear(edit self, message: ToDevice, now_ms: Int) {
  oldest = max(@made.size - 3_000, 0)
  match message {
    :probe(ticket) => {
      has_stopped = @spoken == story_length
      @send(
        :report(ticket, Status { ..watching(@made.size), has_stopped, oldest, memory: 3_000 }),
        now_ms,
      )
    }
    :resend(numbers) => for number in numbers {
      if number >= oldest { @send(:update(:recovered(@made[number])), now_ms) }
    }
    :progress(_, own) => @is_pausing = @heeds_warnings and own.standing is :needs_a_pause
    :receipt(missing) => @receipt = missing
    :refused(_) | :play(_) | :erased(_) => panic("nothing calls for this")
  }
}

// Returns how many frames the receipt says are missing.
fn tell_a_story(heeds_warnings: Bool, seed: u64) -> Int {
  // A scene's own connections take longer than a frame for each datagram.
  :ok(socket) = Udp.connect("127.0.0.1", 8090) else panic("the relay is listening")
  _ = Udp.write(socket, device.encode(elder, :hello))
  _ = tasks.sleep(1ms)
  var probe = List<u8>()
  _ = Udp.receive_now(socket, edit probe, 512)
  :probe(ticket) = device.decode(elder, probe) else panic("a hello gets a probe")
  _ = Udp.write(socket, device.encode(elder, :report(ticket, watching(0))))

  (up, down) = (Lane { rng: random.new(seed) }, Lane { rng: random.new(seed + 100) })
  var teller = Storyteller { up, down, heeds_warnings }
  started = checkpoint().at
  while teller.receipt is none {
    now = checkpoint().at - started
    expect now < 200_000
    if now >= 20 * teller.made.size { teller.make_a_frame(now) }
    while teller.down.next_arrival(now) is some(datagram) {
      teller.hear(device.decode(elder, datagram), now)
    }

    while teller.up.next_arrival(now) is some(datagram) { _ = Udp.write(socket, datagram) }

    var reply = List<u8>()
    while Udp.receive_now(socket, edit reply, 512) is :ok(_, _) {
      teller.down.send(replace(edit reply, []), now)
    }

    _ = tasks.sleep(10ms)
  }

  teller.receipt else panic("the loop has ended")
}

test "two minutes of talk lose nothing just if the elder pauses when told" {
  set_time_limit(120s)
  with_relay(() => {
    heeds_warnings = each(true, false)
    missing = tell_a_story(heeds_warnings, each(1, 2))
    expect (missing == 0) == heeds_warnings
  })
}

// ## A device that was off

fn absent(start: u32, end: u32) -> List<u8> {
  device.raw(elder, 0x08, concat([start.be_bytes(), end.be_bytes()]))
}

// The elder's device, which was off for 100 to 349, is silent from 500 on and stops at 1,500.
data Restarted {
  phone: Phone,
  memory: Int,
  made: Int = 0,
  inbox: List<ToDevice> = [],
  recovered: Set<Int> = Set(),
  receipt: Int? = none,
  told: Progress = Progress {},
}

fn Restarted.status(self) -> Status {
  Status {
    ..watching(@made),
    has_stopped: @made == 1_500,
    oldest: max(@made - @memory, 0),
    memory: @memory,
    uplink: 12_382,
  }
}

fn Restarted.frame(self, number: Int) -> Frame {
  if number < 500 { @phone.frame(number) } else { Frame { number, sound: :silence } }
}

// Sends a datagram, unless it's empty, and answers what had come by then.
fn Restarted.send(edit self, datagram: [u8]) {
  var has_said_absent = false
  for reply in replace(edit @inbox, @phone.exchange(datagram)) {
    match reply {
      :probe(ticket) =>
        @inbox.append(@phone.exchange(device.encode(elder, :report(ticket, @status()))))
      :resend(numbers) => for number in numbers {
        if 100 <= number < 350 {
          if not has_said_absent { @inbox.append(@phone.exchange(absent(100, 350))) }
          has_said_absent = true
        } else if number >= @status().oldest {
          @recovered.add(number)
          @inbox.append(@phone.send(:update(:recovered(@frame(number)))))
        }
      }
      :progress(_, own) => @told = own
      :receipt(missing) => @receipt = missing
      else => panic("nothing calls for this")
    }
  }
}

test "a device that was off says so, and what the link dropped afterward is recovered" {
  with_relay(() => {
    (memory, dropped) = each((3_000, range(400, 450)), (1_000, range(350, 450)))
    _ = join("ann", historian).report(stopped_at(0))
    wait(10s)
    var eli = Restarted { phone: join("eli", elder), memory }
    started = checkpoint().at
    for number in range(0, 100) + range(350, 1_500) {
      wait(1ms * max(started + 20 * number - checkpoint().at, 0))
      if number == 1_499 { expect eli.recovered.keys().sorted() == dropped }
      eli.made = number + 1
      is_sent = not dropped.has(number)
      eli.send(if is_sent { device.encode(elder, :update(:live(eli.frame(number)))) } else { [] })
    }

    for _ in 0..30 {
      wait(100ms)
      eli.send([])
    }

    retell = Span { start: 100, end: 350 }
    expect eli.told == Progress { standing: :finished, made: 1_500, safe: 1_250, lost: 250, retell }
    expect eli.receipt == 250 and passages("elder.missing") == [(100, 349)]
    expect reported("is_complete") == "false"
    expect samples_in(:elder)
      == eli.phone.samples_without(range(100, 350) + range(500, 1_500), 1_500)
  })
}

test "only its own device can say that a frame is absent, and one that comes after all is kept" {
  with_relay(() => {
    var both = watchers()
    both.eli.upload(all_but(300, range(100, 200)))
    both.eli.erase(150, 160)
    (both.of_ann, both.of_eli) = (watching(0, has_stopped: true), watching(300, has_stopped: true))
    _ = phone("other", elder).exchange(absent(0, 300))
    kept = Progress { made: 300, safe: 200, withdrawn: 10 }
    expect both.settle() == Progress { ..kept, standing: :catching_up, wanted: 90, pause: 2 }

    _ = both.eli.exchange(absent(0, each<u32>(300, 0xffff_ffff)))
    expect both.settle()
      == Progress { ..kept, standing: :finished, lost: 90, retell: Span { start: 100, end: 150 } }
    expect both.eli.report(stopped_at(300)).has(:receipt(90))
    both.eli.upload([100])
    wait(1s)
    expect reported("elder.missing_frames") == "89"

    start([])
    expect both.eli.frames_asked_for(stopped_at(300)) == range(101, 150) + range(160, 200)
  })
}

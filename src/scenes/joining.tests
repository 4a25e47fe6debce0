// Who may take a seat and keep it, and when an interview opens and closes.
import server/scenarios {
  becomes_true, checkpoint, move_clock, send_sigterm, udp_connect_to, wait, write_bytes,
}
import /src/device { elder, historian, spoken }
import /src/messages { FromDevice }
import /src/seats { Device, Seat }
import /src/frames { Frame, Span }
import ./helpers/folder { is_on_disk }
import ./helpers/interviews { short_interview }
import ./helpers/phones { join, made, phone, stopped_at }
import ./helpers/running { with_relay }

with scenarios

test "a hello gets a probe, and noise gets nothing" {
  with_relay(() => {
    udp_connect_to("phone", 8090)
    expect write_bytes("phone", "noise".repeat(20), 1s).bytes().is_empty()
    reply = write_bytes("phone", device.encode(elder, :hello), 1s).bytes()
    expect device.decode(elder, reply) is :probe(_)

    since = checkpoint()
    send_sigterm()
    expect since.exit_codes() == [0]
  })
}

test "copied datagrams don't take over a seat" {
  with_relay(() => {
    ann = join("ann", historian)
    eli = join("eli", elder)
    thief = phone("thief", historian)
    expect thief.send(:report(ann.new_ticket(), made(0))) == []
    thief.say([0])
    expect eli.receive() == []
    eli.say([0])
    expect thief.receive() == [] and ann.receive() == eli.as_played([0])
  })
}

test "a device that changes its address keeps its seat, and an old report doesn't move it back" {
  with_relay(() => {
    before = join("before", historian)
    eli = join("eli", elder)
    old_ticket = before.new_ticket()
    after = join("after", historian)
    _ = before.send(:report(old_ticket, made(0)))
    eli.say([0])
    expect after.receive() == eli.as_played([0]) and before.receive() == []
  })
}

test "a ticket is good for five seconds" {
  with_relay(() => {
    ann = phone("ann", historian)
    ticket = ann.new_ticket()
    age = each(4_800ms, 5_100ms, 72h)
    wait(age)
    eli = join("eli", elder)
    _ = ann.send(:report(ticket, made(0)))
    eli.say([0])
    expect ann.receive() == if age < 5s { eli.as_played([0]) } else { [] }
  })
}

test "setting the date back doesn't make a ticket last longer" {
  with_relay(() => {
    ann = phone("ann", historian)
    ticket = ann.new_ticket()
    wait(1m)
    move_clock(-1m)
    eli = join("eli", elder)
    _ = ann.send(:report(ticket, made(0)))
    eli.say([0])
    expect ann.receive() == []
  })
}

test "the historian's key can't speak, withdraw or end for the elder, even from the elder's address" {
  with_relay(() => {
    ann = join("ann", historian)
    eli = join("eli", elder)
    eli.say([0])
    forgeries: List<FromDevice> = [
      :update(:live(spoken(1))),
      :update(:recovered(spoken(1))),
      :update(:withdraw(Span { start: 0, end: 1 })),
      :report(eli.new_ticket(), stopped_at(1)),
    ]
    for message in forgeries {
      genuine = device.encode(elder, message)
      _ = eli.exchange(device.signed(device.key_of(historian.seat), genuine[..genuine.size - 16]))
    }

    eli.say([2])
    wait(2s)
    expect ann.receive() == eli.as_played([0, 2])
      and [0, 1, 2].map(is_on_disk) == [true, false, true]
  })
}

test "an address that hasn't joined is probed, but never with more bytes than it sent" {
  with_relay(() => {
    stranger = phone("stranger", elder)
    pause = Frame { number: 0, sound: :silence }
    expect stranger.exchange(device.encode(elder, :update(:live(pause)))) == []
    expect stranger.exchange(device.encode(elder, :update(:live(spoken(0))))) is [:probe(_)]
  })
}

test "a device that starts numbering again, or miscounts, is refused" {
  with_relay(() => {
    eli = join("eli", elder)
    eli.say([0, 1])
    restarted = phone("restarted", Device { ..elder, recording: 23 })
    expect restarted.report(made(0)) == [:refused(:other_recording)]
    expect eli.report(stopped_at(1)) == [:refused(:wrong_count)]
  })
}

test "a device is probed until it has been silent for ten seconds" {
  with_relay(() => {
    eli = join("eli", elder)
    wait(11s)
    expect eli.exchange([]).size == 20
    wait(5s)
    expect eli.exchange([]) == []
  })
}

test "one interview too many is refused, until the idle ones have closed" {
  with_relay(() => {
    for index in 0..64 {
      _ = join("eli{index}", Device { ..elder, seat: Seat { interview: u64(index), role: :elder } })
    }

    expect phone("late", elder).report(made(0)) == [:refused(:full)]
    wait(20m)
    _ = join("late", elder)
  })
}

test "a finished interview stays open while a device is still there" {
  with_relay(() => {
    (_, eli) = short_interview.until(:stopped)
    wait(8s)
    expect becomes_true(3s, () => eli.withdraw(1, 2))
  })
}

test "an idle interview leaves memory, and comes back as it was" {
  with_relay(() => {
    eli = join("eli", elder)
    eli.say([0, 2])
    wait(6m)
    expect eli.frames_asked_for(stopped_at(3)) == [1]
  })
}

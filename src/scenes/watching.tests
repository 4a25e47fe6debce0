// What a device that's watching is told. progress.tests checks each field against a plain list.
import tasks
import server/scenarios { send_sigterm, set_disk_fault, start, wait }
import /src/device { elder, historian }
import /src/messages { Status }
import /src/progress { Progress }
import /src/seats { Device, Seat }
import /src/frames { Span }
import ./helpers/folder { reported, zero }
import ./helpers/phones { all_but, join, made, phone, range, stopped_at, watching }
import ./helpers/running { with_relay }
import ./helpers/watchers { Watchers, progress_after_a_power_cut, watchers }

with scenarios

// ## Who is told

test "a device gets progress only while its latest report is a watch" {
  with_relay(() => {
    ann = join("ann", historian, watching(0))
    ann.say(range(0, 100))
    wait(1s)
    whole = Progress { standing: :recording, made: 100, safe: 100 }
    _ = ann.report(watching(100))
    expect ann.next_progress() == (whole, Progress {})

    eli = join("eli", elder)
    expect ann.next_progress() == (whole, Progress { standing: :recording })
    expect eli.progress_within(2s) == []

    _ = ann.report(Status { ..watching(100), is_watching: false })
    expect ann.progress_within(2s) == []

    other = phone("other", Device { ..historian, recording: 12 })
    expect other.report(watching(100)) == [:refused(:other_recording)]
    expect other.progress_within(2s) == [] and ann.progress_within(2s) == []
  })
}

test "progress comes twice a second, until ten seconds of silence" {
  with_relay(() => {
    ann = join("ann", historian, watching(0))
    wait(11s)
    expect ann.receive().count(reply => reply is :progress(_, _)) == 20
    expect ann.progress_within(5s) == []
    ann.say([0])
    expect ann.progress_within(1s).size == 2
  })
}

test "progress follows a device to its new address, and a stale or refused report changes nothing" {
  with_relay(() => {
    before = join("before", historian, watching(0))
    var old_ticket = before.new_ticket()
    after = phone("after", historian)
    _ = after.report(watching(5))
    _ = before.send(:report(old_ticket, made(5)))
    expect after.report(stopped_at(4)).has(:refused(:wrong_count))
    expect after.progress_within(1s).size == 2 and before.progress_within(1s) == []

    old_ticket = after.new_ticket()
    _ = after.report(made(5))
    _ = after.send(:report(old_ticket, watching(5)))
    expect after.progress_within(1s) == []
  })
}

test "devices that watch at the same time are told only of their own interviews" {
  with_relay(() => {
    phones = List.filled_by(3, index => {
      join(
        "eli{index}",
        Device { ..elder, seat: Seat { interview: u64(index), role: :elder } },
        watching(0),
      )
    })

    simulate(only: [], () => tasks.each_index(3, index => phones[index].say(range(0, index + 1))))
    wait(1s)
    for index, speaker in phones {
      _ = speaker.report(watching(0))
      own = Progress { standing: :recording, made: index + 1, safe: index + 1 }
      expect speaker.next_progress() == (Progress {}, own)
    }
  })
}

// ## What they are told

test "each frame that's made counts as safe, withdrawn, wanted or lost, apart from the newest" {
  with_relay(() => {
    var both = watchers()
    both.eli.say(all_but(300, range(100, 200) + [297, 298]))
    for start in [150, 400] { _ = both.eli.withdraw(start, start + 10) }

    both.of_eli = watching(300)
    first = Progress {
      standing: :recording,
      made: 300,
      safe: 198,
      withdrawn: 10,
      wanted: 90,
      pause: 3,
    }

    expect both.settle() == first

    both.of_eli = Status { ..watching(300), oldest: 170 }
    second = Progress { ..first, wanted: 30, lost: 60, pause: 1 }
    expect both.settle() == Progress { ..second, retell: Span { start: 100, end: 150 } }

    both.eli.upload([120])
    expect both.settle() == Progress { ..second, safe: 199, lost: 59 }
  })
}

// The elder's frames arrive up to this count, apart from 100 and 550.
fn Watchers.talk_until(edit self, count: Int) {
  from = @of_eli?.count else 0
  @eli.say(all_but(count, [100, 550]).filter(number => number >= from))
  @of_eli = watching(count)
}

test "the warning goes on at half the memory, and off under a tenth" {
  with_relay(() => {
    var both = watchers()
    both.talk_until(599)
    expect both.settle().standing is :recording
    both.talk_until(600)
    expect both.settle().standing is :needs_a_pause

    if each(true, false) {
      both.talk_until(650)
      both.eli.upload([100])
      expect both.settle().standing is :needs_a_pause
      both.eli.upload([550])
    } else {
      both.talk_until(649)
      both.eli.upload([100])
      expect both.settle().standing is :recording
      both.talk_until(650)
    }

    expect both.settle().standing is :recording
  })
}

test "a warning that went on while nobody watched is still on, until a restart" {
  with_relay(() => {
    eli = phone("eli", elder)
    _ = eli.report(Status { ..watching(0), is_watching: false })
    eli.say(all_but(650, [100, 550]))
    eli.upload([100])
    _ = eli.report(watching(650))
    expect eli.next_progress().1.standing is :needs_a_pause

    send_sigterm()
    start([])
    ann = join("ann", historian, watching(0))
    expect ann.next_progress().1
      == Progress { standing: :out_of_touch, made: 650, safe: 649, wanted: 1, pause: 65_535 }
    _ = eli.report(watching(650))
    expect ann.next_progress().1.standing is :recording
  })
}

test "a silent device is out of touch, and needs its pause again when it's back" {
  with_relay(() => {
    var both = watchers()
    both.talk_until(600)
    both.of_eli = none
    away = Progress { standing: :out_of_touch, made: 600, safe: 598, wanted: 2, pause: 1 }
    expect both.settle(3s) == away
    both.of_eli = Status { ..watching(600), uplink: 4_382 }
    expect both.settle() == Progress { ..away, standing: :needs_a_pause, pause: 65_535 }
  })
}

test "a device that has stopped catches up, and stays finished once it's switched off" {
  with_relay(() => {
    var both = watchers()
    both.eli.say(all_but(300, range(100, 200)))
    both.of_eli = watching(300, has_stopped: true)
    behind = Progress { standing: :catching_up, made: 300, safe: 200, wanted: 100, pause: 2 }
    expect both.settle() == behind
    both.of_eli = none
    expect both.settle(3s) == Progress { ..behind, standing: :out_of_touch }

    expect both.eli.stop_and_answer(300) == (range(100, 200), 0)
    finished = Progress { standing: :finished, made: 300, safe: 300 }
    expect both.settle() == finished and both.settle(15s) == finished
  })
}

test "a speaker can finish with frames lost, which are wanted again after a restart" {
  with_relay(() => {
    var both = watchers()
    both.ann.say(range(0, 300))
    _ = both.eli.report(watching(0))
    both.eli.say(all_but(300, range(100, 200)))
    both.eli.erase(0, 10)
    both.of_ann = watching(300, has_stopped: true)
    both.of_eli = Status { ..watching(300, has_stopped: true), oldest: 300 }
    kept = Progress { made: 300, safe: 190, withdrawn: 10 }
    retell = Span { start: 100, end: 200 }
    expect both.settle(3s) == Progress { ..kept, standing: :finished, lost: 100, retell }
    expect both.eli.report(Status { ..watching(300, has_stopped: true), oldest: 300 })
      .has(:receipt(100))
    expect reported("elder.missing_frames") == "100" and reported("elder.withdrawn_frames") == "10"
    expect reported("historian.missing_frames") == "0"
    expect reported("historian.withdrawn_frames") == "0"

    send_sigterm()
    start([])
    both.of_eli = none
    expect both.settle() == Progress { ..kept, standing: :out_of_touch, wanted: 100, pause: 65_535 }
  })
}

test "frames that the disk refuses are played, but aren't safe or wanted" {
  with_relay(() => {
    var both = watchers()
    both.eli.say(range(0, 100))
    expect both.settle().safe == 100
    set_disk_fault(:full)
    both.eli.say(range(100, 200))
    expect both.ann.receive().filter(reply => reply is :play(_))
      == both.eli.as_played(range(100, 200))
    both.of_eli = watching(200, has_stopped: true)
    expect both.settle(3s) == Progress { standing: :catching_up, made: 200, safe: 100 }
    set_disk_fault(:ok)
    expect both.settle(3s) == Progress { standing: :finished, made: 200, safe: 200 }
  })
}

test "frames that are found damaged are wanted, and no longer safe" {
  with_relay(() => {
    both = watchers()
    both.eli.say(range(0, 100))
    expect both.settle().safe == 100
    zero(20, 30)
    expect both.settle(2s)
      == Progress { standing: :recording, made: 100, safe: 90, wanted: 10, pause: 1 }
  })
}

test "frames that are found damaged aren't safe, even if the disk is too full to note it" {
  with_relay(() => {
    both = watchers()
    both.eli.say(range(0, 10))
    expect both.settle().safe == 10
    zero(2, 3)
    set_disk_fault(:full)
    expect both.settle(2s)
      == Progress { standing: :recording, made: 10, safe: 9, wanted: 1, pause: 1 }
  })
}

// ## What is called safe

test "whatever fails, what's called safe or finished outlasts a power cut" {
  set_time_limit(120s)
  with_relay(() => {
    eli = join("eli", elder, watching(0))
    eli.say([0, 1, 2])
    _ = eli.report(watching(3, has_stopped: true))
    told = simulate(() => List.filled_by(3, _ => eli.try_watch(watching(3, has_stopped: true))))
    kept = progress_after_a_power_cut()
    expect told.all(progress => progress.safe <= kept.safe)
    if told.any(progress => progress.standing is :finished) {
      expect kept == Progress { standing: :finished, made: 3, safe: 3 }
    }
  })
}

test "whenever a crash interrupts the mending of a frame, it's called safe only once it is" {
  set_time_limit(120s)
  with_relay(() => {
    eli = join("eli", elder, watching(0))
    eli.say([0, 1, 2])
    wait(2s)
    zero(1, 2)
    wait(2s)
    simulate(only: [:crash], () => {
      eli.upload([1])
      wait(1s)
    })

    wait(2s)
    told = eli.try_watch(watching(3))
    expect told.safe >= 2 and progress_after_a_power_cut().safe >= told.safe
  })
}

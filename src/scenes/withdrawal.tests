// Taking a passage off the record. changed_wavs.tests has the words that come back in an old file.
import tasks
import server/scenarios {
  becomes_true, checkpoint, consistently, count_writes_containing, kill, power_loss,
  read_file_bytes, remove_file, set_disk_fault, start, stored_rows, wait, write_file,
}
import /src/device { elder, historian, spoken }
import /src/messages { Aside, Status }
import /src/frames { Span }
import /src/wav
import ./helpers/folder {
  Channels, are_all_whole, bytes_of, channels, clear_sound, elder_sound, finished_files, hold_up,
  in_report, is_on_disk, passages, path_of, recordings, refuse_the_rest, reported, samples_in,
  samples_of, set_mode, sound_of, times_logged,
}
import ./helpers/interviews { clocked_interview, long_interview, short_interview }
import ./helpers/phones { Phone, join, made, phone, range, stopped_at }
import ./helpers/running { with_relay }

with scenarios

// ## During the interview

test "a withdrawn passage is erased before it's confirmed, and is never asked for or kept again" {
  with_relay(() => {
    eli = join("eli", elder)
    eli.say([0, 1, 3, 5])
    wait(1s)
    expect is_on_disk(1) and not eli.withdraw(1, 4)
    expect becomes_true(2s, () => eli.withdraw(1, 4))
    power_loss()
    expect [0, 1, 3, 5].map(is_on_disk) == [true, false, false, true]

    start([])
    expect eli.frames_asked_for(stopped_at(6)) == [4]
    eli.upload([2])
    wait(2s)
    expect count_writes_containing(device.words_of(2)) == 0
  })
}

test "a long passage is erased to its ends, and no further" {
  with_relay(() => {
    eli = join("eli", elder)
    eli.say([0, 1, 410, 411, 999, 1_000])
    wait(2s)
    expect becomes_true(2s, () => eli.withdraw(1, 1_000))
    expect read_file_bytes(elder_sound)
      == concat([sound_of([0]), List.filled(999 * 160, u8(0xff)), sound_of([1_000])])
  })
}

test "talk that's off the record is heard, but never written or asked for" {
  with_relay(() => {
    ann = join("ann", historian)
    eli = join("eli", elder)
    eli.say([0])
    _ = eli.send(:update(:aside(Aside { since: 1, frame: spoken(3) })))
    eli.say([5])
    expect ann.receive() == eli.as_played([0, 3, 5])
    expect eli.frames_asked_for(stopped_at(6)) == [4]
    wait(2s)
    expect is_on_disk(5) and count_writes_containing(device.words_of(3)) == 0
  })
}

test "a passage that's withdrawn while it's being saved is still erased" {
  with_relay(() => {
    eli = join("eli", elder)
    set_disk_fault(:slow(700ms))
    eli.say([0, 1])
    wait(500ms * each(1..8))
    expect becomes_true(30s, () => eli.withdraw(0, 1))
    expect not is_on_disk(0)
  })
}

test "whatever fails, a confirmed or saved withdrawal is erased, and the rest is kept" {
  set_time_limit(120s)
  with_relay(() => {
    eli = join("eli", elder)
    eli.say([0, 1, 2])
    wait(2s)
    was_confirmed = simulate(() => {
      _ = eli.withdraw(1, 2)
      wait(1200ms)
      eli.withdraw(1, 2)
    })

    power_loss()
    if was_confirmed { expect not is_on_disk(1) }
    start([])
    wait(2s)
    is_withdrawn = stored_rows("pages")[0].value.contains("withdrawn")
    expect is_withdrawn or not was_confirmed
    expect [0, 1, 2].map(is_on_disk) == [true, not is_withdrawn, true]
  })
}

test "devices that repeat their withdrawals at the same time each get just their own answer" {
  with_relay(() => {
    phones = [join("ann", historian), join("eli", elder)]
    for index, speaker in phones { speaker.erase(index, index + 1) }

    simulate(only: [], () => tasks.each_index(2, index => {
      passage = Span { start: index, end: index + 1 }
      replies = phones[index].send(:update(:withdraw(passage)))
      wait(200ms)
      expect replies + phones[index].receive() == [:erased(passage)]
    }))
  })
}

// ## In the finished files

test "a withdrawal after the end takes the passage out of the finished files too" {
  with_relay(() => {
    (_, eli) = short_interview.until(:stopped)
    expect reported("elder.withdrawn") == "[]"
    wait(1m)
    _ = eli.report(stopped_at(3))
    expect becomes_true(3s, () => eli.withdraw(1, 2))
    expect reported("elder.withdrawn").contains(`"first_frame":1,"last_frame":1`)
    expect reported("is_complete") == "true"
    expect samples_in(:elder) == samples_of([0, none, 2])
    expect samples_in(:historian) == samples_of([1_000, 1_001, 1_002])
  })
}

test "a withdrawal may end at eight hours, and is ignored if it ends later" {
  with_relay(() => {
    (_, eli) = long_interview.until(:closed)
    before = finished_files()
    _ = eli.report(stopped_at(300, oldest: 300))
    too_long = device.raw(elder, 0x06, concat([u32(100).be_bytes(), u32(1_440_001).be_bytes()]))
    expect consistently(5s, () => not eli.exchange(too_long).any(reply => reply is :erased(_)))
    expect finished_files() == before and eli.is_recorded_without([])

    eli.erase(100, 1_440_000)
    expect reported("is_complete") == "true" and reported("elder.withdrawn_frames") == "200"
    expect passages("elder.withdrawn") == [(100, 299)]
  })
}

test "a withdrawal isn't confirmed while its speaker's WAV is read-only" {
  with_relay(() => {
    (_, eli) = long_interview.until(:closed)
    set_mode(:elder, 0o400)
    _ = eli.report(stopped_at(300, oldest: 300))
    expect consistently(5s, () => not eli.withdraw(10, 20))
    set_mode(:elder, 0o600)
    eli.erase(10, 20)
    expect reported("is_complete") == "true" and reported("elder.withdrawn_frames") == "10"
  })
}

test "a passage that's withdrawn while the recordings are being written isn't left in them" {
  with_relay(() => {
    set_disk_fault(:stalled("data/recordings"))
    (_, eli) = short_interview.until(:stopped)
    wait(3s)
    expect consistently(3s, () => not eli.withdraw(1, 2))
    set_disk_fault(:ok)
    expect becomes_true(3s, () => eli.withdraw(1, 2))
    expect reported("elder.withdrawn") != "[]" and samples_in(:elder) == samples_of([0, none, 2])
  })
}

test "a file that a crash left half written is gone before a withdrawal is confirmed" {
  with_relay(() => {
    eli = join("eli", elder)
    eli.say([0, 1])
    name = each("elder.wav", "together.wav")
    write_file("{recordings}/.{name}.df7784049e4f422b-2.saving~", device.words_of(1))
    eli.erase(1, 2)
    expect not is_on_disk(1)
  })
}

test "a withdrawal is out of the finished files even when it isn't time to write them again" {
  with_relay(() => {
    eli = join("eli", elder)
    eli.say([0, 1])
    wait(301s)
    expect reported("elder.has_ended") == "false"
    _ = eli.report(made(2))
    expect becomes_true(3s, () => eli.withdraw(1, 2))
    power_loss()
    expect samples_in(:elder) == samples_of([0, none])
    expect channels().elder == samples_of([0, none]) and are_all_whole()
  })
}

test "whatever fails, a confirmed withdrawal is in none of the finished files" {
  set_time_limit(120s)
  with_relay(() => {
    (_, eli) = short_interview.until(:written)
    if each(false, true) { clear_sound() }
    was_confirmed = simulate(() => {
      _ = eli.withdraw(1, 2)
      wait(1200ms)
      eli.withdraw(1, 2)
    })

    power_loss()
    expect are_all_whole()
    if was_confirmed {
      expect samples_in(:elder) == samples_of([0, none, 2])
      expect channels().historian == samples_of([1_000, 1_001, 1_002])
      expect channels().elder == samples_of([0, none, 2])
    }

    start([])
    _ = eli.report(stopped_at(3))
    expect becomes_true(3s, () => eli.withdraw(1, 2))
    expect reported("elder.withdrawn") != "[]" and samples_in(:elder) == samples_of([0, none, 2])
    expect samples_in(:historian) == samples_of([1_000, 1_001, 1_002])
  })
}

test "talk that's off the record changes none of the old files" {
  with_relay(() => {
    eli = join("eli", elder)
    eli.say([0, 1])
    wait(301s)
    expect reported("elder.frames") == "2"
    before = finished_files()
    _ = eli.report(made(2))
    _ = eli.send(:update(:aside(Aside { since: 2, frame: spoken(2) })))
    eli.erase(2, 3)
    expect finished_files() == before
  })
}

test "a withdrawal doesn't wait for the sound beside it, if that's gone" {
  with_relay(() => {
    (_, eli) = short_interview.until(:written)
    clear_sound()
    remove_file(path_of(:elder))
    eli.erase(1, 2)
    expect channels().elder[320..640] == samples_of([none])
  })
}

// ## The sound around it

// Checks the files once the elder has withdrawn 10 to 19, given together.wav's earlier channels and
// the time at which the elder's track began in them.
fn check_withdrawal(ann: Phone, eli: Phone, before: Channels, starts_at: Str) {
  expect reported("is_complete") == "true" and passages("elder.withdrawn") == [(10, 19)]
  expect samples_in(:historian) == ann.samples_without([], 100)
  expect samples_in(:elder) == eli.samples_without(range(10, 20), 100)

  // The report's time is to the nearest millisecond, and a sample is made from the four around it.
  expect reported("elder.starts_at") == starts_at
  seconds = starts_at.trim_chars("\"").strip_prefix("0:00:")?.to_float() else panic("it's a time")
  offset = (seconds * 8_000.0).to_int() else panic("it's finite")
  (start, end, slack) = (2 * (offset + 1_600), 2 * (offset + 3_200), 2 * 7)
  Channels { historian: left, elder: right } = channels()
  expect offset > 0
    and left == before.historian
    and right[start + slack..end - slack].all(byte => byte == 0)
  expect right[..start - slack] == before.elder[..start - slack]
  expect right[end + slack..] == before.elder[end + slack..]
}

test "a withdrawal costs no other sound, even after the sound files are cleared away" {
  with_relay(() => {
    (ann, eli) = clocked_interview.until(:written)
    (before, starts_at) = (channels(), reported("elder.starts_at"))
    historian_wav = bytes_of(:historian)
    wait(each(0s, 1m))  // The interview closes in the longer time.
    clear_sound()
    _ = eli.report(stopped_at(100, oldest: 100))
    eli.erase(10, 20)
    check_withdrawal(ann, eli, before, starts_at)
    expect bytes_of(:historian) == historian_wav

    start([])
    _ = ann.report(stopped_at(100, oldest: 100))
    ann.erase(0, 5)
    expect reported("is_complete") == "true" and passages("historian.withdrawn") == [(0, 4)]
    expect samples_in(:historian) == ann.samples_without(range(0, 5), 100)
    expect samples_in(:elder) == eli.samples_without(range(10, 20), 100)
  })
}

test "a withdrawal costs no other sound, whenever the relay is killed" {
  set_time_limit(120s)
  with_relay(() => {
    (ann, eli) = clocked_interview.until(:written)
    (before, starts_at) = (channels(), reported("elder.starts_at"))
    clear_sound()
    simulate(only: [:crash], () => {
      _ = eli.withdraw(10, 20)
      wait(1200ms)
    })

    _ = eli.report(stopped_at(100, oldest: 100))
    eli.erase(10, 20)
    check_withdrawal(ann, eli, before, starts_at)
  })
}

// Has the next writing of the recordings fail, once the elder has withdrawn 10 to 19.
fn Phone.erase_without_rewriting(self) {
  hold_up(:historian)
  @erase(10, 20)
  refuse_the_rest()
  wait(1s)
  set_disk_fault(:ok)
}

test "a withdrawal leaves the old together.wav just as the new one will be" {
  with_relay(() => {
    (ann, eli) = clocked_interview.until(:written)
    (before, starts_at) = (channels(), reported("elder.starts_at"))
    if each(false, true) { clear_sound() }
    eli.erase_without_rewriting()
    power_loss()
    expect are_all_whole() and in_report("elder.withdrawn") == "[]"
    erased = channels()
    start([])
    check_withdrawal(ann, eli, before, starts_at)
    expect channels() == erased
  })
}

test "a withdrawal finds its passage in the old together.wav, though the track has since moved" {
  with_relay(() => {
    (ann, eli) = (phone("ann", historian), phone("eli", elder))
    for (speaker, clock, count) in [(ann, 1, 100), (eli, 0, 30)] {
      _ = speaker.report(Status { ..made(0), clock })
      speaker.upload(range(0, count))
    }

    wait(301s)
    expect reported("elder.starts_at") == `"0:00:00.000"`
    before = channels()

    // The elder's first reading puts its track after the historian's.
    _ = eli.report(made(31))
    wait(2s)
    if each(false, true) {
      start([])
      _ = eli.report(made(31))
    }

    eli.erase(10, 20)
    expect are_all_whole() and channels().historian == before.historian
    expect channels().elder == eli.samples_without(range(10, 20) + range(30, 100), 100)
    wait(301s)
    expect reported("elder.starts_at") == `"0:00:02.000"`
  })
}

test "an earlier withdrawal changes no file when it's erased again after a restart" {
  set_time_limit(120s)
  with_relay(() => {
    (_, eli) = clocked_interview.without([50, 60]).until(:written)
    eli.erase(10, 20)
    expect passages("elder.withdrawn") == [(10, 19)]
    before = finished_files()
    hold_up(:historian)
    eli.upload([50])
    wait(2s)
    kill()
    set_disk_fault(:ok)
    two_bad_reads = [1, 2].map(call => "error(Disk.read_at_yielding, {call}, failed(other))")
    simulate(replay: each("", two_bad_reads.join(", ")), () => {
      start([])
      wait(1500ms)
    })

    wait(5s)
    expect finished_files() == before
  })
}

test "a together.wav that has been edited is removed by a withdrawal, and the rest stay" {
  with_relay(() => {
    (_, eli) = clocked_interview.until(:written)
    since = checkpoint()
    trimmed = copy samples_in(:together)[4 * 800..]
    write_file(path_of(:together), concat([wav.header(2, trimmed.size / 4), trimmed]))
    eli.erase_without_rewriting()
    expect finished_files().keys() == [:historian, :elder, :report]
    expect times_logged(since, "together.wav") == 1
  })
}

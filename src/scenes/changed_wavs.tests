// Finished WAVs that someone else has changed, and when one is left.
import server/scenarios {
  Checkpoint, becomes_true, checkpoint, consistently, main_host, power_loss, read_file_bytes,
  remove_file, send_sigterm, set_disk_fault, start, wait, write_file,
}
import /src/device { elder }
import /src/messages { Status }
import /src/wav
import ./helpers/folder {
  Channels, FinishedFile, Harm, Place, Wav, are_all_whole, bytes_of, channels, clear_sound, do_harm,
  edited, elder_sound, files_at, finished_files, has_report, hold_up, in_report, left_wavs,
  passages, path_of, put_back, quieten, quieter, recordings, refuse_new_wavs, reported, samples_in,
  samples_of, wavs,
}
import ./helpers/interviews {
  Script, clocked_interview, gapped_interview, long_interview, send_late_frame, short_interview,
}
import ./helpers/phones { Phone, are_all_closed, join, range, stopped_at }
import ./helpers/running { with_relay }

with scenarios

// A complete interview that has closed, and whose sound files have then been cleared away.
fn cleared_interview(has_withdrawal: Bool) -> (Phone, Phone) {
  (ann, eli) = long_interview.until(:written)
  if has_withdrawal { eli.erase(10, 20) }
  wait(15s)
  clear_sound()
  (ann, eli)
}

// Keeps the header, as a broken copy would.
fn cut_elder_wav() { do_harm(path_of(:elder), :cut, 44 + 60 * 320, 320) }

fn is_named_as_left(since: Checkpoint, file: Wav) -> Bool {
  since.log_lines().any(line => line.contains("/{file.file_name}") and line.contains("it's left"))
}

fn Phone.keep_reporting(self, seconds: Int) {
  for _ in 0..2 * seconds {
    _ = @report(stopped_at(300, oldest: 300))
    wait(500ms)
  }
}

// ## A change that costs no sound

test "withdrawn words go again when an old finished folder is put back" {
  with_relay(() => {
    (ann, eli) = long_interview.until(:written)
    backup = files_at(recordings)
    eli.erase(10, 20)
    wait(15s)
    if each(false, true) { clear_sound() }
    (is_down, is_repeated) = each((false, false), (true, false), (false, true))
    if is_down { send_sigterm() }
    put_back(recordings, backup)
    if is_down { start([]) }
    if is_repeated {
      _ = eli.report(stopped_at(300, oldest: 300))
      eli.erase(10, 20)
      expect eli.is_recorded_without(range(10, 20))
    }

    expect becomes_true(30s, () => in_report("elder.withdrawn_frames") == "10")
    expect eli.is_recorded_without(range(10, 20)) and in_report("is_complete") == "true"
    expect [samples_in(:historian), channels().historian].all(
      heard => heard == ann.samples_without([], 300)
    )
  })
}

test "a repeat isn't confirmed while its words are in a file whose size and date are unchanged" {
  with_relay(() => {
    (_, eli) = short_interview.until(:written)
    path: Text = each(elder_sound, path_of(:elder), path_of(:together))
    backup = read_file_bytes(path) else []
    eli.erase(1, 2)
    wait(2s)
    erased = read_file_bytes(path)
    main_host().edit_disk(disk => { disk.files[path] = backup })
    wait(2s)
    expect read_file_bytes(path) == backup and not eli.withdraw(1, 2)
    eli.erase(1, 2)
    expect read_file_bytes(path) == erased
  })
}

test "an old folder that lacks later frames loses its words, and those frames only if they're cleared" {
  with_relay(() => {
    eli = join("eli", elder)
    eli.upload([0, 1, 2])
    wait(301s)
    backup = files_at(recordings)
    _ = eli.report(stopped_at(5))
    eli.upload([0, 1, 2, 3, 4])
    eli.erase(1, 2)
    wait(15s)
    is_cleared = each(false, true)
    if is_cleared { clear_sound() }
    put_back(recordings, backup)
    wait(15s)
    expected = eli.samples_without(if is_cleared { [1, 3, 4] } else { [1] }, 5)
    expect passages("elder.withdrawn") == [(1, 1)]
    expect samples_in(:elder) == expected and channels().elder == expected
  })
}

test "an edited WAV is replaced if its sound file is still there" {
  with_relay(() => {
    (ann, eli) = long_interview.until(:closed)
    quieten(:historian)
    eli.keep_reporting(5)
    eli.erase(10, 20)
    expect reported("is_complete") == "true"
    expect samples_in(:historian) == ann.samples_without([], 300)
  })
}

test "an edited together.wav that a review let be isn't trusted at the first withdrawal" {
  with_relay(() => {
    (ann, eli) = long_interview.until(:written)
    sound = files_at("data/sound")
    clear_sound()
    write_file(path_of(:together), edited(bytes_of(:together) else [], :swap_channels))
    quieten(:historian)
    eli.keep_reporting(2)
    refuse_new_wavs()
    put_back("data/sound", sound)
    eli.keep_reporting(2)
    expect left_wavs() == [] and channels().elder == ann.samples_without([], 300)
    for _ in 0..6 {
      expect not eli.withdraw(10, 20) or bytes_of(:together) is none
      wait(500ms)
    }

    expect bytes_of(:together) is none
  })
}

// ## A WAV that has only lost sound

test "with no withdrawal, a WAV that's cut counts as damaged" {
  with_relay(() => {
    (_, eli) = cleared_interview(has_withdrawal: false)
    cut_elder_wav()
    expect eli.stop_and_answer(300, oldest: 300) == ([], 240)
    expect passages("elder.missing") == [(60, 299)] and eli.is_recorded_without(range(60, 300))
  })
}

test "a WAV that's cut or zeroed partway through a frame has only lost sound" {
  with_relay(() => {
    (_, eli) = short_interview.until(:stopped)
    wait(15s)
    clear_sound()
    do_harm(path_of(:elder), each(Harm.cut, :zero_a_frame), 44 + 320 + each(2, 200, 318), 1_000)
    _ = eli.report(stopped_at(3, oldest: 3))
    wait(each(0s, 2s))
    eli.erase(2, 3)
    expect passages("elder.missing") == [(1, 1)]
  })
}

test "a WAV that was damaged before the first withdrawal costs those frames, but an edited one stays" {
  with_relay(() => {
    (_, eli) = short_interview.until(:stopped)
    wait(15s)
    clear_sound()
    is_edited = each(false, true)
    changed = if is_edited { quieter(samples_in(:elder)) } else { samples_of([0, 1, none]) }
    write_file(path_of(:elder), concat([wav.header(1, 3 * 160), changed]))
    _ = eli.report(stopped_at(3, oldest: 3))
    expect becomes_true(5s, () => eli.withdraw(0, 1)) == not is_edited
    expect if is_edited { not has_report() } else { passages("elder.missing") == [(2, 2)] }
    expect samples_in(:elder) == if is_edited { changed } else { samples_of([none, 1, none]) }
    expect channels().elder[..320] == samples_of([none])
  })
}

// ## An only copy, after a withdrawal

test "an edited WAV that's the only copy is left and logged, and a repeat isn't confirmed" {
  with_relay(() => {
    (_, eli) = long_interview.until(:written)
    eli.erase(10, 20)
    wait(15s)
    sound = files_at("data/sound")
    clear_sound()
    file = each<Wav>(:elder, :historian)
    quieten(file)
    left = wavs()
    for is_restarted in [false, true] {
      since = checkpoint()
      if is_restarted { start([]) }
      wait(1m)
      expect finished_files() == left and since.was_logged(path_of(file))
      _ = eli.report(stopped_at(300, oldest: 300))
      expect consistently(5s, () => not eli.withdraw(10, 20)) and finished_files() == left
    }

    put_back("data/sound", sound)
    eli.erase(10, 20)
    expect reported("is_complete") == "true" and eli.is_recorded_without(range(10, 20))
  })
}

test "an interview whose files are left gives up its place, and goes on once they're moved away" {
  with_relay(() => {
    (_, eli) = short_interview.until(:stopped)
    eli.erase(1, 2)
    wait(15s)
    clear_sound()
    only_copy = concat([wav.header(1, 3 * 160), quieter(samples_in(:elder))])
    write_file(path_of(:elder), only_copy)
    wait(15s)
    expect are_all_closed()
    for file in [FinishedFile.elder, :together] { remove_file(path_of(file)) }

    wait(6m, jumps: 20)
    expect passages("elder.missing") == [(0, 0), (2, 2)] and are_all_whole()
    _ = eli.report(stopped_at(3, oldest: 3))
    eli.erase(1, 2)

    // It's still the only copy, though its frames now count as damaged.
    write_file(path_of(:elder), only_copy)
    wait(15s)
    expect bytes_of(:elder) == only_copy
  })
}

// ## An only copy, before any withdrawal

test "an edited only copy is left, though the elder takes a while to withdraw" {
  with_relay(() => {
    (ann, eli) = cleared_interview(has_withdrawal: false)
    since = checkpoint()
    quieten(:historian)
    left = bytes_of(:historian)
    eli.keep_reporting(5)
    expect consistently(8s, () => not eli.withdraw(10, 20))
    expect not has_report() and bytes_of(:historian) == left and is_named_as_left(since, :historian)
    expect eli.is_recorded_without(range(10, 20))
      and channels().historian == ann.samples_without([], 300)
  })
}

test "a left WAV holds up the withdrawals of just its own interview" {
  with_relay(() => {
    (_, other) = Script { ..long_interview, interview: 0xdef }.until(:closed)
    (_, eli) = cleared_interview(has_withdrawal: false)
    quieten(:historian)
    only_copy = bytes_of(:historian)
    eli.keep_reporting(2)
    expect left_wavs().has(:historian)

    _ = other.report(stopped_at(300, oldest: 300))
    other.erase(10, 20)
    expect reported("is_complete", 0xdef) == "true"
    expect reported("elder.withdrawn_frames", 0xdef) == "10"

    expect consistently(5s, () => not eli.withdraw(10, 20))
    expect not has_report() and bytes_of(:historian) == only_copy
  })
}

test "an edited only copy is left with no withdrawal, until its sound file is put back" {
  with_relay(() => {
    (ann, eli) = long_interview.until(:closed)
    sound = read_file_bytes(ann.path(:sound_file)) else []
    clear_sound()
    quieten(:historian)
    (left, does_join) = (wavs(), each(true, false))
    if not does_join { write_file(ann.path(:sound_file), []) }
    for is_restarted in [false, true] {
      since = checkpoint()
      if is_restarted { start([]) }
      if does_join { eli.keep_reporting(5) }
      wait(30s)
      expect not has_report() and wavs() == left
      expect is_named_as_left(since, :historian) and is_named_as_left(since, :together)
    }

    write_file(ann.path(:sound_file), sound)
    wait(12s)
    expect reported("is_complete") == "true"
    expect samples_in(:historian) == ann.samples_without([], 300)
  })
}

test "with no withdrawal, each left file stays until it's moved away, and no device is needed" {
  with_relay(() => {
    (_, eli) = cleared_interview(has_withdrawal: false)
    quieten(:historian)
    together = bytes_of(:together)
    eli.keep_reporting(2)
    remove_file(path_of(:historian))
    wait(1m)
    expect bytes_of(:together) == together and not has_report()
    remove_file(path_of(:together))
    wait(12s)
    expect passages("historian.missing") == [(0, 299)] and eli.is_recorded_without([])
  })
}

// What the owner may do to together.wav, while the elder's WAV is cut or gone.
table Handling  | is_left: Bool {
  touch         | false
  cut_short     | false
  quieten_elder | true
  cut_middle    | true
}

test "a together.wav that has the only copy is left if it may be edited, but not if it's just cut" {
  with_relay(() => {
    (_, eli) = clocked_interview.until(:closed)
    clear_sound()
    (handling, kept) = (each(Handling.all), each(60, 0))
    do_harm(path_of(:elder), :cut, 44 + kept * 320, 320)
    Channels { historian: left, elder: right } = channels()
    bytes = bytes_of(:together) else []
    changed = match handling {
      :touch => bytes
      :cut_short => copy bytes[..bytes.size - 5_000]
      :quieten_elder => {
        pairs = quieter(right).chunks(2).list().map(sample => copy sample)
        concat([bytes[..44], range(0, pairs.size).flat_map(at => left[2 * at..][..2] + pairs[at])])
      }
      :cut_middle => {
        samples = concat([bytes[44..bytes.size - 8_000], bytes[bytes.size - 4_000..]])
        concat([wav.header(2, samples.size / 4), samples])
      }
    }

    write_file(path_of(:together), changed)
    expect eli.stop_and_answer(100, oldest: 100) == ([], 100 - kept)
    wait(3s)

    // With none of the elder's sound to compare it with, there's no telling.
    if handling.is_left or kept == 0 {
      expect bytes_of(:together) == changed and not has_report()
    } else {
      expect passages("elder.missing") == [(60, 99)]
    }
  })
}

test "an edited only copy is left even if its size and date are as they were" {
  with_relay(() => {
    (ann, eli) = cleared_interview(has_withdrawal: each(false, true))
    only_copy = edited(bytes_of(:historian) else [], :quieten)
    main_host().edit_disk(disk => { disk.files[path_of(:historian)] = only_copy })
    eli.keep_reporting(5)
    expect bytes_of(:historian) == only_copy and not has_report() and left_wavs().size == 2
  })
}

// Sends a late frame, whose writing is held up at this file.
fn Phone.begin_slow_writing(self, file: Wav) {
  hold_up(file)
  send_late_frame(self)
  wait(3s)
}

test "an edited only copy is left even if it's put back while the files are being written" {
  with_relay(() => {
    (_, eli) = gapped_interview.until(:closed)
    only_copy = edited(bytes_of(:elder) else [], :quieten)
    for place in [Place.sound_file, :wav] { remove_file(eli.path(place)) }

    eli.keep_reporting(3)
    expect passages("elder.missing") == [(0, 299)]
    eli.begin_slow_writing(:historian)
    write_file(path_of(:elder), only_copy)
    set_disk_fault(:ok)
    wait(2m)
    expect bytes_of(:elder) == only_copy and left_wavs() == [:elder]
  })
}

test "whatever fails as an edited only copy is found, it's left and the report goes" {
  set_time_limit(120s)
  with_relay(() => {
    (_, eli) = short_interview.until(:stopped)
    wait(15s)
    clear_sound()
    quieten(:elder)
    (left, status) = (wavs(), stopped_at(3, oldest: 3))
    _ = eli.report(status)
    simulate(() => wait(1500ms))
    power_loss()
    start([])
    expect eli.stop_and_answer(3, oldest: 3) == ([], 3)
    wait(6m, jumps: 20)
    expect wavs() == left and not has_report()
  })
}

// ## The report beside a WAV that is left

test "the report goes when a WAV is cut, though together.wav is left" {
  with_relay(() => {
    (_, eli) = cleared_interview(has_withdrawal: true)
    cut_elder_wav()
    left = wavs()
    for is_restarted in [false, true] {
      since = checkpoint()
      if is_restarted { start([]) }
      wait(30s)
      expect not has_report() and wavs() == left and is_named_as_left(since, :together)
      expect eli.stop_and_answer(300, oldest: 300) == ([], 240)
      wait(5s)
      expect not has_report() and wavs() == left
    }
  })
}

test "there's a new report once the cut WAV is put back, or together.wav is moved away" {
  with_relay(() => {
    (_, eli) = cleared_interview(has_withdrawal: true)
    uncut = bytes_of(:elder) else []
    cut_elder_wav()
    expect becomes_true(30s, () => not has_report())
    expect eli.stop_and_answer(300, oldest: 300) == ([], 240)
    wait(each(0s, 15s))
    is_put_back = each(true, false)
    if is_put_back { write_file(path_of(:elder), uncut) } else { remove_file(path_of(:together)) }

    expect becomes_true(30s, has_report)
    expect reported("is_complete") == "{is_put_back}"
    expect passages("elder.missing") == if is_put_back { [] } else { [(60, 299)] }
    expect reported("elder.withdrawn_frames") == "10"
    _ = eli.report(stopped_at(300, oldest: 300))
    eli.erase(10, 20)
  })
}

test "frames that were found damaged beside a left WAV aren't called safe when a device joins" {
  with_relay(() => {
    (_, eli) = cleared_interview(has_withdrawal: true)
    cut_elder_wav()
    wait(30s)
    _ = eli.report(Status { ..stopped_at(300, oldest: 300), is_watching: true })
    for (_, told) in eli.progress_within(2s) { expect (told.safe, told.lost) == (50, 240) }
  })
}

test "the report goes when one frame is spoiled, and is back once the device has sent that again" {
  with_relay(() => {
    (_, eli) = cleared_interview(has_withdrawal: true)
    var bytes = bytes_of(:elder) else []
    bytes[44 + 50 * 320..][..8].copy_from("spoiled!")
    write_file(path_of(:elder), bytes)
    wait(30s)
    expect not has_report()
    _ = eli.report(stopped_at(300, oldest: 300))
    wait(each(3s, 0s))
    eli.upload([50])
    expect reported("is_complete") == "true" and eli.is_recorded_without(range(10, 20))
  })
}

test "beside a left WAV, a start removes an untrue report, and keeps one that lists the loss" {
  with_relay(() => {
    eli = join("eli", elder)
    eli.upload([0, 1, 2])
    eli.erase(0, 1)
    wait(302s)
    (untrue, whole) = (files_at("{recordings}/report"), samples_in(:elder))
    clear_sound()
    remove_file(path_of(:elder))
    write_file(elder_sound, [])
    wait(15s)
    expect passages("elder.missing") == [(1, 2)]
    listing = bytes_of(:report)

    write_file(path_of(:elder), concat([wav.header(1, 3 * 160), quieter(whole)]))
    wait(15s)
    expect left_wavs() == [:elder] and bytes_of(:report) == listing
    send_sigterm()
    is_untrue = each(false, true)
    if is_untrue { put_back("{recordings}/report", untrue) }
    start([])
    wait(5s)
    expect bytes_of(:report) == if is_untrue { none } else { listing }
  })
}

test "the report goes at once if it's a writing that comes upon the loss" {
  with_relay(() => {
    (_, eli) = gapped_interview.until(:closed)
    remove_file(elder_sound)
    eli.begin_slow_writing(:together)
    cut_elder_wav()
    set_disk_fault(:ok)
    expect becomes_true(3s, () => not has_report())
    wait(1m)
    expect passages("elder.missing") == [(60, 99), (101, 299)]
  })
}

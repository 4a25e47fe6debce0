// Putting a backup back, and clearing the sound files away.
import server/scenarios {
  becomes_true, checkpoint, kill, power_loss, read_file_bytes, remove_file, send_sigterm, start,
  wait, write_file,
}
import /src/device { elder, historian }
import /src/messages { Status }
import /src/seats { Role }
import ./helpers/folder {
  FinishedFile, allow_new_wavs, bytes_of, clear_sound, elder_sound, files_at, finished_files,
  in_report, is_on_disk, passages, path_of, put_back, recordings, refuse_new_wavs, reported,
  samples_in, samples_of, sound_of, wav_of, wavs, zero,
}
import ./helpers/interviews {
  Position, clocked_interview, gapped_interview, long_interview, short_interview, track_length,
}
import ./helpers/phones { join, phone, range, stopped_at, watching }
import ./helpers/running { with_relay }
import ./helpers/watchers { progress_after_a_power_cut }

with scenarios

// ## Backups

test "a backup restores damaged frames to a closed interview, but not withdrawn ones" {
  with_relay(() => {
    (ann, eli) = clocked_interview.until(:sent)
    backup = read_file_bytes(elder_sound) else []
    eli.erase(22, 25)
    zero(20, 30)
    for speaker in [ann, eli] { _ = speaker.report(stopped_at(100, oldest: 100)) }

    expect passages("elder.missing") == [(20, 21), (25, 29)]
    wait(1m)
    is_running = each(true, false)
    if not is_running { send_sigterm() }
    write_file(elder_sound, backup)
    if not is_running { start([]) }
    wait(12s)
    expect reported("is_complete") == "true" and passages("elder.withdrawn") == [(22, 24)]
    expect samples_in(:elder) == eli.samples_without([22, 23, 24], 100)
    expect not [22, 23, 24].any(is_on_disk)
  })
}

test "a backup of the finished files does the same, once the sound file is touched" {
  with_relay(() => {
    (_, eli) = short_interview.until(:written)
    backup = finished_files()
    clear_sound()
    if each(false, true) { remove_file(path_of(:elder)) }
    _ = eli.report(stopped_at(3, oldest: 3))
    eli.erase(1, 2)
    wait(1m)
    for file in [FinishedFile.elder, :together, :report] { write_file(path_of(file), backup[file]) }

    write_file(elder_sound, [])
    wait(12s)
    expect reported("is_complete") == "true" and passages("elder.withdrawn") == [(1, 1)]
    expect samples_in(:elder) == samples_of([0, none, 2])
    expect bytes_of(:together) != backup[:together]
  })
}

test "withdrawn words in a backup of the finished files don't wait for new ones" {
  with_relay(() => {
    (_, eli) = clocked_interview.until(:written)
    backup = finished_files()
    eli.erase(10, 20)
    expect passages("elder.withdrawn") == [(10, 19)]
    erased = wavs()
    for file, bytes in backup { write_file(path_of(file), bytes) }

    write_file(elder_sound, [])
    refuse_new_wavs()
    wait(3s)
    kill()
    expect wavs() == erased
  })
}

test "a backup of the whole data folder lacks a later withdrawal, until that's repeated" {
  with_relay(() => {
    (_, eli) = long_interview.until(:closed)
    send_sigterm()
    backup = files_at("data/")
    start([])
    _ = eli.report(stopped_at(300, oldest: 300))
    eli.erase(10, 20)

    send_sigterm()
    put_back("data/", backup)
    start([])
    wait(15s)
    expect reported("elder.withdrawn_frames") == "0" and eli.is_recorded_without([])
    _ = eli.report(stopped_at(300, oldest: 300))
    eli.erase(10, 20)
    expect reported("is_complete") == "true" and reported("elder.withdrawn_frames") == "10"
    expect eli.is_recorded_without(range(10, 20))
  })
}

// ## Clearing the sound files

test "a closed interview's files can be moved away, and aren't written again" {
  with_relay(() => {
    _ = short_interview.until(:stopped)
    wait(1m)
    since = checkpoint()
    clear_sound()
    for role in Role.all { remove_file(path_of(wav_of(role))) }

    wait(1m)
    expect since.log_lines() == [] and bytes_of(:elder) is none
  })
}

// The files in the data folder, apart from the store's and the finished ones.
fn working_files() -> List<Text> {
  files_at("data/")
    .keys()
    .filter(path => not path.starts_with("data/state") and not path.starts_with(recordings))
}

test "late frames outlast the clearing of the sound files, though the disk refuses new WAVs" {
  with_relay(() => {
    (_, eli) = gapped_interview.until(:closed)
    backup = read_file_bytes(elder_sound) else []
    refuse_new_wavs()
    _ = eli.report(stopped_at(300, oldest: 300))
    eli.upload(range(100, 200))
    expect becomes_true(3s, () => eli.report(stopped_at(300, oldest: 300)) == [:receipt(0)])
    if each(true, false) { clear_sound() } else { write_file(elder_sound, backup) }
    kill()
    start([])
    wait(5s)
    expect in_report("elder.missing_frames") == "100"
    allow_new_wavs()
    wait(1m)
    expect reported("is_complete") == "true" and eli.is_recorded_without([])
    clear_sound()
    expect working_files() == []
  })
}

test "what a device sends after it had vanished outlasts the clearing, unless it's withdrawn" {
  with_relay(() => {
    (ann, eli) = (join("ann", historian), join("eli", elder))
    ann.upload(range(0, 300))
    _ = ann.report(stopped_at(300, oldest: 300))
    eli.upload(range(0, 100))
    wait(301s)
    expect reported("elder.frames") == "100"
    _ = eli.report(watching(100))
    eli.upload(range(100, 300))
    wait(1s)
    expect eli.next_progress().1.safe == 300

    clear_sound()
    eli.erase(150, 160)
    expect not range(150, 160).any(is_on_disk)
    expect becomes_true(3s, () => eli.report(stopped_at(300, oldest: 300)).has(:receipt(0)))
    expect reported("is_complete") == "true" and eli.is_recorded_without(range(150, 160))
  })
}

test "whatever fails, a late frame that's called safe outlasts a power cut and the clearing" {
  set_time_limit(120s)
  with_relay(() => {
    eli = phone("eli", elder)
    status = Status { ..stopped_at(2, oldest: 2), is_watching: true }
    _ = eli.report(status)
    eli.upload([0])
    wait(2s)
    expect reported("elder.missing_frames") == "1"
    told = simulate(() => {
      eli.upload([1])
      wait(1s)
      eli.try_watch(status)
    })

    power_loss()
    clear_sound()
    expect progress_after_a_power_cut().safe >= max(told.safe, 1)
  })
}

// What may happen to the elder's track once it has a report, if its WAVs are left alone.
type Event =
  | send(Position)
  | withdraw(Position)
  | clear
  | put_back_backup
  | overwrite_with_noise
  | refuse_wavs
  | allow_wavs
  | crash

type Events = List<Event> where it.size <= 10

// Frame 0 is in the WAV, and frame 1 was damaged but is in a backup. The device has the rest.
fn check_safe_sound(events: [Event], has_stopped: Bool) {
  eli = join("eli", elder)
  eli.upload([0, 1])
  wait(2s)
  zero(1, 2)
  status = Status { ..watching(track_length), has_stopped, oldest: track_length }
  _ = eli.report(status)
  wait(301s, jumps: 20)
  expect passages("elder.missing") == [(1, 4)]

  var safe = Set.of([0]), withdrawn = Set<Int>()
  for event in events {
    _ = eli.report(status)
    match event {
      :send(number) => {
        eli.upload([number])
        safe.add(number)
      }
      :withdraw(number) => {
        eli.erase(number, number + 1)
        withdrawn.add(number)
      }
      :clear => clear_sound()
      :put_back_backup => {
        write_file(elder_sound, sound_of([0, 1]))
        safe.add(1)
      }
      :overwrite_with_noise => write_file(elder_sound, "noise".repeat(200))
      :refuse_wavs => refuse_new_wavs()
      :allow_wavs => allow_new_wavs()
      :crash => {
        power_loss()
        start([])
      }
    }

    wait(2s)
    safe = safe.difference(withdrawn)
    expect eli.try_watch(status).safe == safe.size and not withdrawn.any(is_on_disk)
  }

  allow_new_wavs()
  _ = eli.report(stopped_at(track_length, oldest: track_length))
  wait(62s, jumps: 20)
  silent = range(0, track_length).filter(number => not safe.has(number))
  expect reported("elder.missing_frames") == "{silent.size - withdrawn.size}"
  expect samples_in(:elder) == eli.samples_without(silent, track_length)
  clear_sound()
  expect working_files() == []
}

test "once there's a report, nothing that's done to the sound files loses a frame that was safe" (
  events: Events,
  has_stopped: Bool,
) {
  with_relay(() => check_safe_sound(events, has_stopped))
}

test "a frame that a backup has restored outlasts the clearing too" {
  with_relay(() => check_safe_sound([:refuse_wavs, :put_back_backup, :clear, :crash], true))
}

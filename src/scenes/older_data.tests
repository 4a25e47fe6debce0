// Data that older builds of the relay wrote. AGENTS.md lists each kind.
import server/scenarios { remove_file, send_sigterm, start, wait, write_file }
import /src/device { elder }
import /src/wav
import ./helpers/folder {
  Channels, Place, channels, clear_sound, elder_sound, has_report, passages, path_of,
  refuse_new_wavs, reported, samples_in, samples_of, sound_of,
}
import ./helpers/phones { Phone, join, made, phone, range }
import ./helpers/running { with_relay }

with scenarios

// ## From before checksums

// A store from before checksums, after an interview of five frames each. The elder's frame 3
// was silent, and frame 4 never came.
const old_store = embed "store_before_checksums/"

fn old_sound() -> List<u8> { concat([sound_of([0, 1, 2]), List.filled(160, u8(0xff))]) }

// Starts the relay on that store, with this as the elder's sound file.
fn with_old_interview(sound: [u8]?, has_wav: Bool, scene: fn(Phone)) {
  with_relay(autostart: false, () => {
    for (name, bytes) in old_store { write_file("data/{name}", bytes) }

    eli = phone("eli", elder)
    write_file(Place.sound_file.path(:historian), sound_of(range(1_000, 1_005)))
    if sound is some(bytes) { write_file(elder_sound, bytes) }
    finished = concat([wav.header(1, 5 * 160), samples_of([0, 1, 2, none, none])])
    if has_wav { write_file(path_of(:elder), finished) }
    start([])
    scene(eli)
  })
}

test "an interview from before checksums stays as it is, until a withdrawal or a late frame" {
  with_old_interview(old_sound(), true, eli => {
    wait(1m)
    expect not has_report()
    expect eli.stop_and_answer(5) == ([4], 0)
    eli.erase(1, 2)
    expect reported("is_complete") == "true"
    expect samples_in(:elder) == samples_of([0, none, 2, none, 4])
    expect samples_in(:historian) == samples_of([1_000, 1_001, 1_002, 1_003, 1_004])
  })
}

test "such an interview's WAV isn't replaced by the zeros before a late frame" {
  with_old_interview(none, true, eli => {
    expect eli.stop_and_answer(5) == ([4], 0)
    expect reported("is_complete") == "true"
    expect samples_in(:elder) == samples_of([0, 1, 2, none, 4])
  })
}

test "frames that were cut from such an interview are missing, until a backup is put back" {
  cut_at = each(160, 200, 319)
  var sound = old_sound()
  for at in cut_at..480 { sound[at] = 0 }

  with_old_interview(sound, false, eli => {
    write_file("{elder_sound}.cut", "the bytes from {cut_at} up to 480 were lost\n")
    for _ in 0..2 {
      expect eli.stop_and_answer(5, oldest: 5) == ([], 3)
      expect passages("elder.missing") == [(1, 2), (4, 4)]
      expect samples_in(:elder) == samples_of([0, none, none, none, none])
      wait(1m)
    }

    write_file(elder_sound, old_sound())
    wait(12s)
    expect passages("elder.missing") == [(4, 4)]
    expect samples_in(:elder) == samples_of([0, 1, 2, none, none])
  })
}

test "such an interview's files stay through a withdrawal" {
  with_old_interview(old_sound(), true, eli => {
    expect eli.stop_and_answer(5, oldest: 5) == ([], 1)
    (left, right) = (samples_of([1_000, 1_001, 1_002, 1_003, 1_004]), samples_in(:elder))
    pairs = range(0, 800).flat_map(at => concat([left[2 * at..][..2], right[2 * at..][..2]]))
    write_file(path_of(:historian), concat([wav.header(1, 800), left]))
    write_file(path_of(:together), concat([wav.header(2, 800), pairs]))
    refuse_new_wavs()
    eli.erase(1, 2)
    expect channels() == Channels { historian: left, elder: samples_of([0, none, 2, none, none]) }
  })
}

// ## From before late files

test "frames from before late files outlast the clearing too" {
  with_relay(() => {
    eli = join("eli", elder)
    eli.upload([0])
    wait(301s)
    _ = eli.report(made(1))
    eli.upload([1, 2])
    send_sigterm()
    remove_file(eli.path(:late_file))
    start([])
    wait(2s)
    clear_sound()
    expect eli.stop_and_answer(3, oldest: 3) == ([], 0)
    expect reported("elder.is_complete") == "true" and samples_in(:elder) == samples_of([0, 1, 2])
  })
}

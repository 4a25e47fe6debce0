// Saved sound that's cut or zeroed. mishaps.tests has generated damage of every kind.
import server/scenarios {
  becomes_true, checkpoint, consistently, power_loss, read_file_bytes, remove_file, set_disk_fault,
  start, wait, write_file,
}
import /src/device { elder, historian }
import /src/frames { Frame, Sound }
import /src/wav
import ./helpers/folder {
  Place, are_all_whole, bytes_of, clear_sound, do_harm, elder_sound, finished_files, has_report,
  hold_up, is_on_disk, passages, path_of, reported, samples_in, samples_of, sound_of, times_logged,
  zero,
}
import ./helpers/interviews { clocked_interview, short_interview }
import ./helpers/phones { Phone, are_all_closed, join, made, range, stopped_at }
import ./helpers/running { with_relay }

with scenarios

// ## A sound file that is cut

test "a sound file that has lost frames gets no report while the device has them" {
  with_relay(() => {
    eli = join("eli", elder)
    eli.say([0, 1])
    wait(2s)
    write_file(elder_sound, device.words_of(0))
    since = checkpoint()
    _ = eli.report(stopped_at(2))
    wait(5s)
    expect not has_report() and since.was_logged("has lost 1 of its frames")
  })
}

// Frames 0 to 4 are saved, their file is cut to this size or removed, and frames 5 to 9 follow.
fn talk_across_a_cut(size: Int?) -> Phone {
  eli = join("eli", elder)
  eli.say([0, 1, 2, 3, 4])
  wait(2s)
  match size {
    some(kept) => write_file(elder_sound, sound_of([0, 1, 2, 3, 4])[..kept])
    none => remove_file(elder_sound)
  }

  eli.say([5, 6, 7, 8, 9])
  wait(2s)
  eli
}

test "the frames that a cut takes are asked for before the device stops, and the rest are kept" {
  with_relay(() => {
    (size, first_lost) = each<(Int?, Int)>((160, 1), (799, 4), (none, 0))
    eli = talk_across_a_cut(size)
    expect eli.frames_asked_for(made(10)) == range(first_lost, 5)
    expect consistently(5s, () => eli.report(stopped_at(10)) == [])
    expect not has_report()
    expect (read_file_bytes(elder_sound) else [])[800..] == sound_of([5, 6, 7, 8, 9])
  })
}

test "a cut isn't forgotten after a withdrawal and a power cut, or if the device vanishes" {
  with_relay(() => {
    since = checkpoint()
    eli = talk_across_a_cut(160)
    status = each(made(10), stopped_at(10))
    _ = eli.report(status)
    expect becomes_true(3s, () => eli.withdraw(9, 10)) and not is_on_disk(9)
    power_loss()
    start([])
    expect consistently(3s, () => eli.report(status) == [])
    wait(302s)
    expect passages("elder.missing") == [(1, 4)] and times_logged(since, elder_sound) == 1
  })
}

test "once a cut file is mended, the interview finishes" {
  with_relay(() => {
    eli = talk_across_a_cut(160)
    _ = eli.report(stopped_at(10))
    wait(2s)
    write_file(elder_sound, sound_of([0, 1, 2, 3, 4, 5, 6, 7, 8, 9]))
    expect becomes_true(3s, () => eli.report(stopped_at(10)) == [:receipt(0)])
    expect reported("elder.is_complete") == "true"
    expect samples_in(:elder) == samples_of([0, 1, 2, 3, 4, 5, 6, 7, 8, 9])
  })
}

test "mending a cut file from a backup doesn't bring back what has been withdrawn" {
  with_relay(() => {
    eli = talk_across_a_cut(160)
    expect becomes_true(3s, () => eli.withdraw(3, 4))
    _ = eli.report(stopped_at(10))
    write_file(elder_sound, sound_of([0, 1, 2, 3, 4, 5, 6, 7, 8, 9]))
    expect reported("elder.is_complete") == "true"
    expect [2, 3, 4].map(is_on_disk) == [true, false, true]
  })
}

test "a sound file that's cut after its track's end is saved gets no receipt, and no report" {
  with_relay(() => {
    ann = join("ann", historian)
    eli = join("eli", elder)
    eli.say([0, 1])
    expect eli.report(stopped_at(2)) == []
    wait(2s)
    write_file(elder_sound, sound_of([0]))
    _ = ann.report(stopped_at(0))
    wait(2s)
    expect eli.report(stopped_at(2)) == [] and not has_report()
    expect eli.frames_asked_for(stopped_at(2)) == [1]
  })
}

test "whenever a file is cut, and whatever comes next, its receipt waits until it's mended" {
  with_relay(() => {
    ann = join("ann", historian)
    eli = join("eli", elder)
    eli.say([0, 1])
    cut_at = each(0..4)
    for stage in 0..4 {
      wait(2s)
      if stage == cut_at {
        remove_file(path_of(:elder))
        write_file(elder_sound, sound_of([0]))
      }

      match stage {
        0 => _ = eli.report(stopped_at(2))
        1 => _ = ann.report(stopped_at(0))
        2 => wait(15s)  // The interview closes, if its recordings are written.
        else => {}
      }
    }

    if each(false, true) {
      power_loss()
      start([])
    }

    expect consistently(3s, () => eli.report(stopped_at(2)) == [])
    write_file(elder_sound, sound_of([0, 1]))
    expect becomes_true(3s, () => eli.report(stopped_at(2)) == [:receipt(0)])
  })
}

test "an interview whose sound file is cut finishes with nobody's help" {
  with_relay(() => {
    (ann, eli) = clocked_interview.without(range(50, 100)).until(:sent)
    since = checkpoint()
    write_file(elder_sound, sound_of(range(0, 20)))
    eli.say(range(50, 100))
    expect eli.stop_and_answer(100, oldest: 100) == ([], 30)
    _ = ann.report(stopped_at(100, oldest: 100))
    expect passages("elder.missing") == [(20, 49)]
    expect samples_in(:elder) == eli.samples_without(range(20, 50), 100)
    wait(12s)
    expect times_logged(since, elder_sound) == 1 and are_all_closed()
  })
}

// ## Frames that are zeroed

test "frames that are zeroed are asked for again, and aren't played" {
  with_relay(() => {
    (ann, eli) = clocked_interview.until(:sent)
    _ = ann.receive()
    since = checkpoint()
    zero(20, 30)
    expect eli.stop_and_answer(100) == (range(20, 30), 0)
    expect ann.receive() == []
    _ = ann.report(stopped_at(100))
    expect reported("is_complete") == "true" and samples_in(:elder) == eli.samples_without([], 100)
    wait(1m)
    expect times_logged(since, elder_sound) == 1
  })
}

test "zeroed frames that the device has forgotten are missing" {
  with_relay(() => {
    (ann, eli) = clocked_interview.until(:sent)
    zero(20, 30)
    expect eli.stop_and_answer(100, oldest: 25) == (range(25, 30), 5)
    _ = ann.report(stopped_at(100))
    expect passages("elder.missing") == [(20, 24)]
    expect samples_in(:elder) == eli.samples_without(range(20, 25), 100)
    expect reported("elder.is_complete") == "false" and reported("is_complete") == "false"
    expect reported("historian.is_complete") == "true"
  })
}

test "withdrawn frames stay withdrawn when they're zeroed" {
  with_relay(() => {
    (ann, eli) = clocked_interview.until(:sent)
    eli.erase(22, 25)
    zero(20, 30)
    expect eli.stop_and_answer(100) == ([20, 21, 25, 26, 27, 28, 29], 0)
    _ = ann.report(stopped_at(100))
    expect reported("is_complete") == "true" and passages("elder.withdrawn") == [(22, 24)]
    expect samples_in(:elder) == eli.samples_without([22, 23, 24], 100)
  })
}

test "frames that are zeroed after the end are kept from the finished file" {
  with_relay(() => {
    (_, eli) = clocked_interview.until(:written)
    zero(20, 30)
    eli.erase(50, 60)
    expect reported("is_complete") == "true"
    expect samples_in(:elder) == eli.samples_without(range(50, 60), 100)
  })
}

test "every sample comes back from the WAV, even if it has been tagged or its header is damaged" {
  with_relay(() => {
    eli = join("eli", elder)
    var codes = [[u8(0); 160]; 2]
    for at in 0..320 { codes[at / 160][at % 160] = u8.wrap(at) }

    for number, sound in [Sound.samples(codes[0]), :samples(codes[1]), :silence] {
      _ = eli.send(:update(:live(Frame { number, sound })))
    }

    eli.say([3])
    _ = eli.report(stopped_at(4))
    expect reported("elder.is_complete") == "true"
    samples = samples_in(:elder)
    header = wav.header(1, 4 * 160)
    tagged = concat([header[..36], "LIST", [3, 0, 0, 0], "tag", [0], header[36..]])
    write_file(path_of(:elder), concat([each(tagged, List.filled(44, u8(0))), samples]))
    clear_sound()
    hold_up(:historian)  // and so all the new files
    eli.erase(3, 4)
    expected = concat([samples[..3 * 320], samples_of([none])])
    expect bytes_of(:elder)?.ends_with(expected) == true
    set_disk_fault(:ok)
    expect reported("elder.is_complete") == "true" and samples_in(:elder) == expected
  })
}

test "the log names each damaged file once, however often it's checked" {
  with_relay(() => {
    (_, eli) = short_interview.until(:written)
    since = checkpoint()
    do_harm(path_of(:elder), :zero_a_frame, 44, 320)
    zero(0, 2)
    for number in 5..8 {
      wait(5s)
      start([])
      _ = eli.report(stopped_at(3, oldest: 3))
      eli.erase(number, number + 1)
    }

    expect Place.all.map(place => times_logged(since, eli.path(place))) == [1, 0, 1]
  })
}

test "whatever fails during a check, just the damaged frame is lost" {
  with_relay(() => {
    eli = join("eli", elder)
    eli.say([0, 1, 2])
    wait(2s)
    write_file(elder_sound, sound_of([0, 9, 2]))
    simulate(() => wait(1s))
    power_loss()
    start([])
    expect eli.stop_and_answer(3) == ([1], 0)
  })
}

// ## The report

test "a report that damage has made untrue is removed at once" {
  with_relay(() => {
    (_, eli) = short_interview.until(:written)
    remove_file(path_of(:elder))
    write_file(elder_sound, sound_of([0]))
    wait(2s)
    expect not has_report()
    expect eli.frames_asked_for(stopped_at(3)) == [1, 2]
  })
}

test "a cut that can't be noted, because the disk is full, still holds back the receipt, and costs the report" {
  with_relay(() => {
    (_, eli) = short_interview.until(:written)
    remove_file(path_of(:elder))
    write_file(elder_sound, sound_of([0]))
    set_disk_fault(:full)
    wait(2s)
    expect eli.report(stopped_at(3)) == [] and not has_report()
  })
}

test "a report that already lists the damage stays while the files are written again" {
  with_relay(() => {
    (ann, eli) = clocked_interview.without([99]).until(:sent)
    zero(20, 30)
    for speaker in [ann, eli] { _ = speaker.report(stopped_at(100, oldest: 100)) }

    expect passages("elder.missing") == [(20, 29), (99, 99)]
    set_disk_fault(:slow(200ms))
    eli.upload([99])
    expect consistently(10s, are_all_whole)
    expect passages("elder.missing") == [(20, 29)]
  })
}

test "damage removes only the report, and only if that counts the frame as present" {
  with_relay(() => {
    eli = join("eli", elder)
    eli.upload([0, 2])
    wait(301s)
    expect passages("elder.missing") == [(1, 1)]
    var expected = finished_files()
    _ = eli.report(made(0))
    eli.upload([1, 3])
    wait(2s)

    number = each(0..4)
    do_harm(path_of(:elder), :zero_a_frame, 44 + 320 * number, 320)
    expected[:elder] = bytes_of(:elder) else panic("it was only damaged")
    if number is 0 | 2 { _ = expected.swap_remove(:report) }
    do_harm(eli.path(:late_file), :zero_a_frame, 160 * number, 160)
    zero(number, number + 1)
    wait(2s)
    expect finished_files() == expected
    expect eli.frames_asked_for(stopped_at(4)) == [number]
  })
}

test "whenever the relay is killed as it finds damage, the untrue report is removed" {
  with_relay(() => {
    _ = short_interview.until(:written)
    remove_file(path_of(:elder))
    zero(1, 2)
    simulate(only: [:crash], () => wait(1s))
    wait(3s)

    // If the interview had closed with the crash, no device is waited for, and there's a new one.
    expect not has_report() or passages("elder.missing") == [(1, 1)]
  })
}

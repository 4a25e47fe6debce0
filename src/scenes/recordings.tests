// Writing the four finished files, and writing them again.
import server/scenarios {
  becomes_true, checkpoint, consistently, count_files_containing, kill, power_loss, read_file,
  read_file_bytes, send_sigterm, set_disk_fault, start, wait, write_file,
}
import /src/device { elder, historian }
import /src/messages { Status }
import ./helpers/folder {
  Channels, FinishedFile, are_all_whole, channels, elder_sound, finished_files, has_report, hold_up,
  in_report, passages, path_of, recordings, refuse_the_rest, reported, samples_in, samples_of,
  sound_of, times_logged, wavs,
}
import ./helpers/interviews { Script, clocked_interview, gapped_interview, send_late_frame }
import ./helpers/phones { join, made, phone, range, stopped_at }
import ./helpers/running { with_relay }

with scenarios

// ## The first writing

test "the recordings are written once the last gap is filled, with each frame once" {
  with_relay(() => {
    ann = join("ann", historian)
    eli = join("eli", elder)
    eli.say([0, 2, 2])
    _ = ann.report(stopped_at(0))
    _ = eli.report(stopped_at(3))
    wait(5s)
    expect not has_report()

    for _ in 0..2 { eli.upload([1]) }
    expect reported("is_complete") == "true"
    expect samples_in(:elder) == samples_of([0, 1, 2])
  })
}

test "an interview with no frames is complete, and its WAVs have only their headers" {
  with_relay(() => {
    (ann, eli) = Script { frames: 0 }.until(:stopped)
    for speaker in [ann, eli] {
      expect becomes_true(3s, () => speaker.report(stopped_at(0)) == [:receipt(0)])
    }

    expect reported("is_complete") == "true"
    for name in ["historian", "elder"] {
      expect reported("{name}.frames") == "0" and not reported(name).contains(`"clock"`)
    }

    expect wavs().values().map(bytes => bytes.size) == [44, 44, 44]
  })
}

test "frames that the device has forgotten are listed as missing" {
  with_relay(() => {
    eli = join("eli", elder)
    eli.say([0, 3])
    expect eli.frames_asked_for(stopped_at(4, oldest: 3)) == []
    expect reported("elder.is_complete") == "false"
    expect reported("elder.missing")
      == `[{"first_frame":1,"last_frame":2,"from":"0:00:00.020","to":"0:00:00.060"}]`
    expect samples_in(:elder) == samples_of([0, none, none, 3])
  })
}

test "a device that vanishes leaves an incomplete recording, which it can complete the next day" {
  with_relay(() => {
    _ = join("ann", historian).report(stopped_at(0))
    eli = join("eli", elder)
    eli.say([0, 1])
    wait(301s)
    expect reported("is_complete") == "false" and reported("elder.has_ended") == "false"

    wait(24h)
    expect eli.frames_asked_for(stopped_at(3)) == [2]
    eli.upload([2])
    wait(3s)
    expect reported("is_complete") == "true" and samples_in(:elder) == samples_of([0, 1, 2])
  })
}

test "the recordings wait five minutes for a silent device, counting again after a restart" {
  with_relay(() => {
    join("eli", elder).say([0])
    wait(295s)
    send_sigterm()
    start([])
    wait(295s)
    expect not has_report()
    wait(5s)
    expect reported("elder.frames") == "1"
  })
}

test "a failed write of the recordings is tried again after a minute" {
  with_relay(() => {
    join("eli", elder).say([0])
    wait(295s)
    set_disk_fault(:full)
    wait(10s)
    set_disk_fault(:ok)
    wait(50s)
    expect not has_report()
    wait(5s)
    expect reported("elder.frames") == "1" and samples_in(:elder) == samples_of([0])
  })
}

test "together.wav has the historian on the left and the elder on the right, less what's withdrawn" {
  with_relay(() => {
    eli = phone("eli", elder)
    for (speaker, count) in [(phone("ann", historian), 2), (eli, 3)] {
      _ = speaker.report(stopped_at(count))
      speaker.upload(range(0, count))
    }

    expect reported("is_complete") == "true"
    expect channels()
      == Channels { historian: samples_of([1_000, 1_001, none]), elder: samples_of([0, 1, 2]) }

    expect becomes_true(3s, () => eli.withdraw(1, 2))
    expect reported("historian.withdrawn") == "[]"
    expect channels()
      == Channels { historian: samples_of([1_000, 1_001, none]), elder: samples_of([0, none, 2]) }
  })
}

test "sound that's in the file but isn't marked as held stays out of the recordings" {
  with_relay(() => {
    eli = join("eli", elder)
    eli.say([0, 2])
    wait(2s)
    write_file(elder_sound, sound_of([0, 1, 2]))  // as a crash during a save could leave it
    _ = eli.report(stopped_at(3, oldest: 3))
    expect reported("elder.is_complete") == "false"
    expect samples_in(:elder) == samples_of([0, none, 2])
  })
}

test "there's no first report until all three WAVs are whole" {
  with_relay(() => {
    write_file(path_of(:together), "")  // Only a file that's there can be held up.
    hold_up(:together)
    (_, eli) = gapped_interview.until(:stopped)
    refuse_the_rest()
    wait(10s)
    expect samples_in(:elder) == eli.samples_without(range(100, 200), 300)
    expect not has_report()
    set_disk_fault(:slow(200ms))
    expect becomes_true(70s, has_report)
    expect are_all_whole() and eli.is_recorded_without(range(100, 200))
    expect in_report("elder.missing_frames") == "100"
  })
}

// ## Writing them again

test "the files are whole throughout a late frame's writing, and the new report comes last" {
  with_relay(() => {
    (_, eli) = gapped_interview.until(:closed)
    set_disk_fault(:slow(200ms))
    send_late_frame(eli)
    expect becomes_true(20s, () => {
      expect are_all_whole()
      in_report("elder.missing_frames") != "100"
    })

    expect eli.is_recorded_without(range(101, 200))
    expect in_report("elder.missing_frames") == "99" and passages("elder.missing") == [(101, 199)]
  })
}

test "the old files stay as they were while the disk refuses new ones" {
  with_relay(() => {
    (_, eli) = gapped_interview.until(:closed)
    (before, since) = (finished_files(), checkpoint())
    hold_up(:historian)
    send_late_frame(eli)
    refuse_the_rest()
    wait(125s)
    expect times_logged(since, "historian.wav") == 3 and finished_files() == before
    set_disk_fault(:ok)
    wait(56s)
    expect reported("elder.missing_frames") == "99" and eli.is_recorded_without(range(101, 200))
  })
}

test "the files outlast a kill at each stage of their writing, and the wait after it" {
  with_relay(() => {
    (_, eli) = gapped_interview.until(:closed)
    hold_up(each(FinishedFile.all))
    send_late_frame(eli)
    wait(2s)
    kill()
    set_disk_fault(:ok)
    expect are_all_whole() and in_report("elder.missing_frames") == "100"
    before = finished_files()
    for file in FinishedFile.all {
      write_file("{recordings}/.{file.file_name}.df7784049e4f422b-2.saving~", "half written")
    }

    start([])
    wait(295s)
    expect finished_files() == before
    wait(5s)
    expect reported("elder.missing_frames") == "99" and eli.is_recorded_without(range(101, 200))
    expect count_files_containing("half written") == 0
  })
}

test "whatever fails while they're written again, the files are whole, and no report is early" {
  set_time_limit(120s)
  with_relay(() => {
    eli = phone("eli", elder)
    _ = eli.report(stopped_at(2, oldest: 2))
    eli.upload([0])
    wait(2s)
    expect reported("elder.missing_frames") == "1"
    simulate(() => {
      eli.upload([1])
      wait(1200ms)
    })

    for _ in 0..2 {
      expect are_all_whole()
      if in_report("elder.missing_frames") == "0" {
        expect samples_in(:elder) == samples_of([0, 1]) and channels().elder == samples_of([0, 1])
      }

      power_loss()
    }
  })
}

test "the old report stays beside the new WAVs while the disk refuses the new one" {
  with_relay(() => {
    (_, eli) = gapped_interview.until(:closed)
    hold_up(:report)
    send_late_frame(eli)
    refuse_the_rest()
    wait(10s)
    expect eli.is_recorded_without(range(101, 200)) and in_report("elder.missing_frames") == "100"
    set_disk_fault(:ok)
    wait(50s)
    expect reported("elder.missing_frames") == "99"
  })
}

test "the files stay while a device that had vanished sends the rest" {
  with_relay(() => {
    (ann, eli) = (join("ann", historian), join("eli", elder))
    ann.upload(range(0, 300))
    _ = ann.report(stopped_at(300, oldest: 300))
    eli.upload(range(0, 100))
    wait(301s)
    expect reported("elder.frames") == "100" and reported("elder.has_ended") == "false"
    before = finished_files()
    for first in 100..300 by 10 {
      _ = eli.report(Status { ..made(first), clock: 0 })
      eli.upload(range(first, first + 10))
      wait(3s)
      expect finished_files() == before
    }

    set_disk_fault(:slow(200ms))
    _ = eli.report(stopped_at(300, oldest: 300))
    expect consistently(10s, are_all_whole)
    expect reported("elder.frames") == "300" and reported("is_complete") == "true"
  })
}

test "the files and a transcript stay while an identical backup has them written again" {
  with_relay(() => {
    _ = gapped_interview.until(:closed)
    (before, since) = (finished_files(), checkpoint())
    write_file("{recordings}/transcript.txt", "So we left the farm")
    write_file(elder_sound, read_file_bytes(elder_sound) else [])
    set_disk_fault(:slow(200ms))
    expect consistently(20s, () => finished_files() == before)
    expect since.was_logged("its recordings are written")
    expect read_file("{recordings}/transcript.txt") == "So we left the farm"
  })
}

test "the owner's own file outlasts a late frame and a withdrawal" {
  with_relay(() => {
    (ann, eli) = clocked_interview.without([7]).until(:written)
    expect passages("elder.missing") == [(7, 7)]
    write_file("{recordings}/consent.txt", "I agree")
    var together = samples_in(:together)
    for withdrawn in [range(0, 0), range(10, 20)] {
      if withdrawn.is_empty() { eli.upload([7]) } else { eli.erase(10, 20) }
      wait(2s)
      expect read_file("{recordings}/consent.txt") == "I agree"
      expect reported("is_complete") == "true"
      expect passages("elder.withdrawn") == if withdrawn.is_empty() { [] } else { [(10, 19)] }
      expect samples_in(:elder) == eli.samples_without(withdrawn, 100)
      expect samples_in(:historian) == ann.samples_without([], 100)
      expect replace(edit together, samples_in(:together)) != samples_in(:together)
    }
  })
}

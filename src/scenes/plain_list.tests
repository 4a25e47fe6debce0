// Generated interviews, checked against a plain list of what should have become of each frame.
import server/scenarios { read_file, send_sigterm, start, wait, write_file }
import /src/device { elder, historian, spoken }
import /src/messages { Aside }
import /src/seats { Role }
import /src/frames { Frame }
import ./helpers/folder {
  Place, is_on_disk, listed, recordings, reported, samples_in, samples_of, wav_of,
}
import ./helpers/interviews { Position, ended, track_length }
import ./helpers/phones { join, made }
import ./helpers/running { with_relay }

with scenarios

type Step =
  | say(Role, Position)
  | say_nothing(Role, Position)
  | say_aside(Role, Position)
  | send_again(Role, Position)
  | withdraw(Role, Position, Position)
  | let_save
  | restart
  | vanish
  | restore_sound(Role)
  | add_own_file(OwnFile)

// The owner's own files, some of which are named much as the relay's are.
table OwnFile | path: Str {
  transcript  | "transcript.txt"
  edited      | "elder (edited).wav"
  copied      | "report.json.bak"
  being_read  | ".report.json.swp"
  being_saved | ".notes.txt.df7784049e4f422b.saving~"
  in_a_folder | "scans/elder.wav"
}

type Steps = List<Step> where it.size <= 20

// What should have become of a frame. Each step has its own word, so that copies differ.
type Fate = missing | kept(word: Int?) | withdrawn

fn keep(edit fate: Fate, word: Int?) {
  if fate is :missing { fate = :kept(word) }
}

// Replaces a sound file with one that has each of these frames that's kept.
fn restore_sound(role: Role, backup: [Fate]) {
  sound = backup.flat_map(fate => match fate {
    :kept(some(word)) => copy device.words_of(word).bytes
    else => List.filled(160, u8(0xff))
  })

  write_file(Place.sound_file.path(role), sound)
}

fn check_against_list(steps: [Step]) {
  phones = [join("ann", historian), join("eli", elder)]
  var fates = List.filled(2, List.filled(track_length, Fate.missing))
  var backups = List.filled(2, List.filled(track_length, Fate.missing))  // which nothing erases
  for word, step in steps {
    match step {
      :say(role, number) => {
        _ = phones[Int(role)].send(:update(:live(Frame { ..spoken(word), number })))
        keep(edit fates[Int(role)][number], word)
      }
      :say_nothing(role, number) => {
        _ = phones[Int(role)].send(:update(:live(Frame { number, sound: :silence })))
        keep(edit fates[Int(role)][number], none)
      }
      :say_aside(role, number) => {
        aside = Aside { since: number, frame: Frame { ..spoken(word), number } }
        _ = phones[Int(role)].send(:update(:aside(aside)))
        fates[Int(role)][number] = :withdrawn
      }
      :send_again(role, number) => {
        _ = phones[Int(role)].send(:update(:recovered(Frame { ..spoken(word), number })))
        keep(edit fates[Int(role)][number], word)
      }
      :withdraw(role, one, other) => {
        _ = phones[Int(role)].withdraw(min(one, other), max(one, other) + 1)
        for number in min(one, other)..=max(one, other) { fates[Int(role)][number] = :withdrawn }
      }
      :let_save => wait(1s)
      :restart => {
        send_sigterm()
        start([])
        for each_phone in phones { _ = each_phone.report(made(0)) }
      }
      :vanish => {
        wait(11m, jumps: 20)
        for each_phone in phones { _ = each_phone.report(made(0)) }
      }
      :restore_sound(role) => {
        wait(2s)
        restore_sound(role, backups[Int(role)])
      }
      :add_own_file(file) => write_file("{recordings}/{file.path}", file.name)
    }

    for role, track in fates {
      for number, fate in track {
        if fate is :kept(_) { backups[role][number] = fate }
      }
    }
  }

  for each_phone in phones { _ = each_phone.report(ended) }

  wait(2s)
  for role in Role.all {
    track = fates[Int(role)]
    expect phones[Int(role)].report(ended) == [:receipt(track.count(fate => fate is :missing))]
    expect reported("{role.name}.is_complete") == "{not track.has(:missing)}"
    expect listed("{role.name}.missing", track_length) == track.map(fate => fate is :missing)
    expect listed("{role.name}.withdrawn", track_length) == track.map(fate => fate is :withdrawn)
    expect reported("{role.name}.missing_frames") == "{track.count(fate => fate is :missing)}"
    expect reported("{role.name}.withdrawn_frames") == "{track.count(fate => fate is :withdrawn)}"
    words = track.map(fate => if fate is :kept(word) { word } else { none })
    expect samples_in(wav_of(role)) == samples_of(words)
  }

  for word in 0..steps.size {
    expect is_on_disk(word) == fates.any(track => track.has(:kept(word)))
  }

  for step in steps {
    if step is :add_own_file(file) { expect read_file("{recordings}/{file.path}") == file.name }
  }
}

test "the receipts, the report and the files agree with a plain list" (steps: Steps) {
  with_relay(() => check_against_list(steps))
}

test "a file of the owner's is left alone, whatever its name" {
  with_relay(() => check_against_list([:add_own_file(each(OwnFile.all)), :withdraw(:elder, 0, 0)]))
}

test "the first copy of a frame is the one that's kept, even across a restart" {
  with_relay(() => check_against_list([
    :say(:elder, 0),
    :say_nothing(:elder, 1),
    :say_aside(:historian, 0),
    each(Step.let_save, :restart, :vanish),
    :send_again(:elder, 0),
    :say(:elder, 1),
    :send_again(:historian, 0),
  ]))
}

// Generated damage of any kind, checked against what's really on disk.
import server/scenarios {
  becomes_true, power_loss, read_file_bytes, remove_file, start, wait, write_file,
}
import /src/device { elder, historian }
import /src/seats { Role }
import ./helpers/folder {
  Harm, Place, do_harm, has_report, in_report, left_wavs, listed, passages_in, path_of, put_back,
  reported, samples_in, wav_of,
}
import ./helpers/interviews { Position, track_length }
import ./helpers/phones { Phone, join, made, range }
import ./helpers/running { with_relay }

with scenarios

type Offset = Int where 0 <= it < 160

type Mishap =
  | harm(Role, Place, Harm, Position, Offset)
  | withdraw(Role, Position)
  | send_last_frame(Role)
  | put_back(Role)
  | crash
  | finish

type Mishaps = List<Mishap> where it.size <= 8

type Oldest = Int where 0 <= it <= track_length

fn intact_frames(phones: [Phone]) -> List<List<Int>> {
  phones.map(speaker => range(0, track_length).filter(number => speaker.is_intact(number)))
}

// A device should be asked for just the frames that aren't intact and that it still has. The rest
// of those should be counted, listed and silent, and every other frame should be as it was sent.
fn finish_and_check(phones: [Phone], withdrawn: [List<Int>], oldest: Int) {
  numbers = range(0, track_length)
  not_on_disk = List.filled_by(2, index => phones[index].frames_not_on_disk(withdrawn[index]))
  missing = not_on_disk.map(track => track.filter(number => number < oldest))
  for index, speaker in phones {
    wanted = not_on_disk[index].filter(number => number >= oldest)
    expect speaker.stop_and_answer(track_length, oldest) == (wanted, missing[index].size)
  }

  wait(2s)
  for index, speaker in phones {
    name = speaker.role().name
    expect reported("{name}.is_complete") == "{missing[index].is_empty()}"
    expect listed("{name}.missing", track_length)
      == numbers.map(number => missing[index].has(number))
    expect listed("{name}.withdrawn", track_length)
      == numbers.map(number => withdrawn[index].has(number))
    expect samples_in(wav_of(speaker.role()))
      == speaker.samples_without(missing[index] + withdrawn[index], track_length)
  }
}

// The frames that aren't withdrawn, and aren't on disk as they were sent.
fn Phone.frames_not_on_disk(self, withdrawn: [Int]) -> List<Int> {
  range(0, track_length).filter(number => not withdrawn.has(number) and not @is_intact(number))
}

// Whether there's a report that counts one of these frames as present.
fn Phone.is_reported_present(self, numbers: [Int]) -> Bool {
  if not has_report() { return false }
  missing = passages_in(in_report("{@role().name}.missing"))
  numbers.any(number => not missing.any(((first, last)) => first <= number <= last))
}

// A WAV may be left only while sound is damaged, which no report may hide. The owner then moves it
// away, with whatever was `intact` in it.
fn erase_despite_harm(
  phones: [Phone],
  role: Role,
  number: Int,
  withdrawn: [List<Int>],
  may_be_left: Bool,
  edit intact: List<List<Int>>,
) {
  while not becomes_true(3s, () => phones[Int(role)].withdraw(number, number + 1)) {
    not_on_disk = List.filled_by(2, index => phones[index].frames_not_on_disk(withdrawn[index]))
    expect may_be_left
      and not left_wavs().is_empty()
      and not_on_disk.any(track => not track.is_empty())
    for index, speaker in phones { expect not speaker.is_reported_present(not_on_disk[index]) }

    for file in left_wavs() { remove_file(path_of(file)) }
    intact = intact_frames(phones)
  }
}

fn check_mishaps(mishaps: [Mishap], oldest: Int) {
  phones = [join("ann", historian), join("eli", elder)]
  for speaker in phones { speaker.say(range(0, track_length - 1)) }

  wait(2s)
  backups = phones.map(speaker => read_file_bytes(speaker.path(:sound_file)) else [])
  var withdrawn = List.filled(2, List<Int>()), intact = intact_frames(phones), has_finished = false
  var is_wav_harmed = false
  for step, mishap in mishaps + [Mishap.finish] {
    wait(2s)

    // The relay keeps all that's intact, apart from what's withdrawn, and none of that.
    earlier = replace(edit intact, intact_frames(phones))
    for index in 0..2 {
      expect earlier[index].all(number => intact[index].has(number) or withdrawn[index].has(number))
      expect not intact[index].any(number => withdrawn[index].has(number))
    }

    if mishap is :finish and has_finished { start([]) }  // so that it looks at every file again
    for speaker in phones { _ = speaker.report(made(0)) }

    match mishap {
      :harm(role, place, harm, number, offset) => {
        at = place.first_byte + place.frame_size * number + place.frame_size / 160 * offset
        do_harm(phones[Int(role)].path(place), harm, at, place.frame_size)
        if place is :wav { is_wav_harmed = true }
        intact = intact_frames(phones)
      }
      :withdraw(role, number) => {
        withdrawn[Int(role)].push(number)
        erase_despite_harm(phones, role, number, withdrawn, is_wav_harmed, edit intact)
        expect not phones[Int(role)].is_intact(number)
      }
      :put_back(role) => {
        write_file(phones[Int(role)].path(:sound_file), backups[Int(role)])
        intact = intact_frames(phones)
      }
      :send_last_frame(role) => phones[Int(role)].upload([track_length - 1])
      :crash => {
        power_loss()
        start([])
      }
      :finish => {
        // A withdrawal from past the end has the files written again, and changes nothing in them.
        if has_finished {
          erase_despite_harm(phones, :historian, 100 + step, withdrawn, is_wav_harmed, edit intact)
        }

        finish_and_check(phones, withdrawn, oldest)
        has_finished = true
      }
    }
  }
}

test "whatever the damage, just the frames that it spoiled are lost" (
  mishaps: Mishaps,
  oldest: Oldest,
) {
  with_relay(() => check_mishaps(mishaps, oldest))
}

test "each kind of damage costs just the frames that it touches" {
  with_relay(() => check_mishaps([:harm(:elder, :sound_file, each(Harm.all), 1, each(0, 159))], 2))
}

test "after the end, a frame is lost only if it's damaged in both places" {
  with_relay(
    () => check_mishaps(
      [
        :finish,
        :harm(:elder, :wav, each(Harm.all), 2, 1),
        :harm(:elder, :sound_file, each(Harm.all), 1, 1),
        each(Mishap.withdraw(:elder, 0), :send_last_frame(:elder)),
      ],
      track_length,
    )
  )
}

test "after a withdrawal, a frame that's damaged in both places is in no report as present" {
  with_relay(
    () => check_mishaps(
      [
        :finish,
        :withdraw(:elder, 0),
        :harm(:elder, :sound_file, :cut, 1, 1),
        :harm(:elder, :wav, each(Harm.all), 2, 1),
      ],
      track_length,
    )
  )
}

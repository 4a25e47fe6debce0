// Generated changes to a finished interview, checked by listening to its files for each frame.
import server/scenarios {
  becomes_true, kill, read_file_bytes, remove_file, start, wait, write_file,
}
import /src/seats { Role }
import /src/wav
import ./helpers/folder {
  Edit, FinishedFile, Place, Wav, all_wavs, bytes_of, channels, clear_sound, edited, files_at,
  finished_files, has_report, in_report, left_wavs, listed, path_of, put_back, quieter, recordings,
  reported, samples_in,
}
import ./helpers/interviews { Position, Script, ended, track_length }
import ./helpers/phones { Phone, join, range }
import ./helpers/running { with_relay }

with scenarios

// What the owner, the devices and the relay may do once an interview is finished.
type Meddling =
  | replace_wav(Wav, Edit)  // The edit is made to a copy from before any withdrawal.
  | remove_wav(Wav)
  | put_back_folder
  | cut_sound(Role, Position)
  | put_back_sound
  | clear
  | move_left_away
  | join(Role)
  | send_again(Role, Position)
  | withdraw(Role, Position)
  | let_notice
  | wait_long
  | crash

type Meddlings = List<Meddling> where it.size <= 8

fn Meddling.is_by_owner(self) -> Bool {
  match self {
    :replace_wav(_, _) | :remove_wav(_) | :put_back_folder | :move_left_away => true
    :cut_sound(_, _) | :put_back_sound | :clear => true
    :join(_) | :send_again(_, _) | :withdraw(_, _) | :let_notice | :wait_long | :crash => false
  }
}

// A complete interview, backups of it from before any withdrawal, and what's been withdrawn since.
data Finished {
  phones: List<Phone>,
  folder: Map<Text, List<u8>>,
  sound: Map<Text, List<u8>>,
  originals: Map<FinishedFile, List<u8>>,
  withdrawn: Set<(Role, Int)> = Set(),
}

// The withdrawal is of the elder's frame 1.
fn Finished.new(has_withdrawal: Bool) -> Finished {
  (ann, eli) = Script { frames: track_length }.until(:written)
  var finished = Finished {
    phones: [ann, eli],
    folder: files_at(recordings),
    sound: files_at("data/sound"),
    originals: finished_files(),
  }

  if has_withdrawal {
    eli.erase(1, 2)
    finished.withdrawn.add((:elder, 1))
  }

  finished
}

fn Finished.phone(self, role: Role) -> Phone { @phones[Int(role)] }

// Takes a step, and checks any receipt or `erased` that it gets.
fn Finished.apply(edit self, meddling: Meddling) {
  match meddling {
    :replace_wav(file, change) => write_file(path_of(file), edited(@originals[file], change))
    :remove_wav(file) => remove_file(path_of(file))
    :put_back_folder => put_back(recordings, @folder)
    :cut_sound(role, number) => {
      path = Place.sound_file.path(role)
      write_file(path, (read_file_bytes(path) else []).first_items(160 * number))
    }
    :put_back_sound => put_back("data/sound", @sound)
    :clear => clear_sound()
    :move_left_away => for file in left_wavs() { remove_file(path_of(file)) }
    :join(role) => {
      // Whatever a receipt counts as missing, so does any report.
      wait(25s, jumps: 20)
      (_, missing) = @phone(role).stop_and_answer(track_length, oldest: track_length)
      if has_report() {
        expect in_report("{role.name}.missing_frames").to_int() is some(n) and n >= missing
      }
    }
    :send_again(role, number) => {
      _ = @phone(role).report(ended)
      @phone(role).upload([number])
      wait(2s)
    }
    :withdraw(role, number) => {
      @withdrawn.add((role, number))
      _ = @phone(role).report(ended)
      if becomes_true(3s, () => @phone(role).withdraw(number, number + 1)) {
        expect not audible_frames(@phones).has((role, number))
      }
    }
    :let_notice => wait(25s, jumps: 20)
    :wait_long => wait(6m, jumps: 20)
    :crash => {
      kill()
      start([])
    }
  }
}

// ## Listening

// The frames that can be heard anywhere in the relay's files, even if they're quieter or have
// moved.
fn audible_frames(phones: [Phone]) -> Set<(Role, Int)> {
  sound = (files_at("data/sound").values() + files_at("data/late").values()).map(
    codes => wav.decode(codes)
  )
  frames_in(sound + all_wavs.flat_map(file => tracks_of(file)), phones)
}

// The channels of a finished WAV, if it's there.
fn tracks_of(file: Wav) -> List<List<u8>> {
  if bytes_of(file) is none { return [] }
  if file is not :together { return [samples_in(file)] }
  both = channels()
  [both.historian, both.elder]
}

fn frames_in(tracks: [List<u8>], phones: [Phone]) -> Set<(Role, Int)> {
  heard = tracks.flat_map(track => track.chunks(320).map(frame => copy frame[16..304]))
  var audible = Set<(Role, Int)>()
  for speaker in phones {
    for number, frame in speaker.samples_without([], track_length).chunks(320).list() {
      middle = copy frame[16..304]
      if heard.has(middle) or heard.has(quieter(middle)) { audible.add((speaker.role(), number)) }
    }
  }

  audible
}

// ## All the sound that can be heard

// These replace a WAV or all the sound files, but never take a WAV away. After a withdrawal, the
// relay then keeps all the sound that can be heard, and not just what's in an edited WAV.
type Replacement = Meddling
  where it is :replace_wav(_, _) | :put_back_folder | :put_back_sound | :clear
    or it is :withdraw(_, _) | :let_notice | :crash

type Replacements = List<Replacement> where it.size <= 8

fn check_all_sound_is_kept(meddlings: [Meddling]) {
  var finished = Finished(has_withdrawal: true), audible = audible_frames(finished.phones)
  for meddling in meddlings + [Meddling.let_notice] {
    finished.apply(meddling)
    earlier = replace(edit audible, audible_frames(finished.phones))
    if not meddling.is_by_owner() {
      expect audible.has_all(earlier.difference(finished.withdrawn))
    }
  }

  // The words have gone by themselves, unless some frame is no longer as it was sent.
  Finished { phones, withdrawn, .. } = finished
  numbers = range(0, track_length)
  for speaker in phones {
    if numbers.any(at => not withdrawn.has((speaker.role(), at)) and not speaker.is_intact(at)) {
      return
    }
  }

  expect not audible.has_any(withdrawn)
  wait(1m, jumps: 20)  // A folder that's put back during a writing makes that fail.
  expect reported("is_complete") == "true"
  expect listed("elder.withdrawn", track_length) == numbers.map(at => withdrawn.has((:elder, at)))
  _ = finished.phone(:elder).report(ended)
  finished.phone(:elder).erase(1, 2)
}

test "whatever is done to the files, `erased` is true, and noticing costs no other sound" (
  meddlings: Replacements,
) {
  with_relay(() => check_all_sound_is_kept(meddlings))
}

test "each edit of each WAV is safe, with or without the sound files" {
  with_relay(() => check_all_sound_is_kept([
    each(Meddling.clear, :let_notice),
    :replace_wav(each(all_wavs), each(Edit.all)),
    :withdraw(:elder, each(1, 3)),
  ]))
}

test "the words go again if an old folder is put back just as a WAV is being saved" {
  with_relay(() => {
    check_all_sound_is_kept([:withdraw(:historian, 0), :withdraw(:historian, 1), :put_back_folder])
  })
}

test "a cut WAV that's put back just as a new one is saved isn't taken for the relay's own" {
  with_relay(() => check_all_sound_is_kept([
    :withdraw(:elder, 2),
    :withdraw(:historian, 0),
    :replace_wav(:historian, :cut_end),
    :withdraw(:elder, 1),
    :clear,
  ]))
}

test "the words go from a left WAV once its sound file is back, though a writing has just failed" {
  with_relay(() => check_all_sound_is_kept([
    :withdraw(:elder, 0),
    :withdraw(:historian, 0),
    :clear,
    :replace_wav(:historian, :quieten),
    :withdraw(:elder, 0),
    :put_back_sound,
  ]))
}

// ## The sound in an edited WAV

fn check_edited_sound_is_kept(meddlings: [Meddling], has_withdrawal: Bool) {
  var finished = Finished(has_withdrawal), edits = Map<Wav, List<u8>>()
  wait(15s, jumps: 20)
  for meddling in meddlings + [Meddling.let_notice, :join(:historian), :join(:elder), :wait_long] {
    still_edited = edits.keys().filter(file => bytes_of(file) == edits[file])
    at_stake = frames_in(still_edited.flat_map(file => tracks_of(file)), finished.phones)
    finished.apply(meddling)
    if meddling is :replace_wav(file, change) and change is not :cut_end {
      bytes = edited(finished.originals[file], change)
      if bytes != finished.originals[file] { edits[file] = bytes }
    }

    if not meddling.is_by_owner() {
      expect audible_frames(finished.phones).has_all(at_stake.difference(finished.withdrawn))
    }
  }

  // A report isn't gone for good.
  expect has_report() or not left_wavs().is_empty()
}

test "whatever is done to a finished interview, no loss is hidden and no edit costs sound" (
  meddlings: Meddlings,
  has_withdrawal: Bool,
) {
  with_relay(() => check_edited_sound_is_kept(meddlings, has_withdrawal))
}

test "whatever follows a change to an only copy, no loss is hidden and no edit costs sound" (
  file: Wav,
  change: Edit,
  meddlings: Meddlings,
  has_withdrawal: Bool,
) {
  with_relay(
    () => check_edited_sound_is_kept(
      [Meddling.clear, :replace_wav(file, change)] + meddlings,
      has_withdrawal,
    )
  )
}

test "each edit is safe if the file is the only one that's kept, or is moved away and back" {
  (file, change) = (each(all_wavs), each(Edit.quieten, :trim_start, :swap_channels))
  edit_it = Meddling.replace_wav(file, change)
  meddlings = each<List<Meddling>>(
    [
      :clear,
      :remove_wav(:historian),
      :remove_wav(:elder),
      edit_it,
      :join(:elder),
      :withdraw(:elder, 3),
    ],
    [
      :clear,
      :remove_wav(:historian),
      :remove_wav(:elder),
      :join(:elder),
      edit_it,
      :withdraw(:elder, 3),
    ],
    [:cut_sound(:elder, 3), :remove_wav(:elder), :join(:elder), edit_it, :cut_sound(:elder, 3)],
  )

  with_relay(() => check_edited_sound_is_kept(meddlings, has_withdrawal: false))
}

// Writes an interview's folder of finished files, and writes it again when a late frame or a late
// withdrawal arrives. Each file stays until it's replaced in one step, and has a passage erased
// where it lies. A speaker's own WAV may have the only copy of their sound, so it's never removed.
part review

import cores
import error
import file_trees
import io
import json
import ./channel { Channel }
import ./leaving { Evidence, Mending, Sighting, Survey, Verdict }
import ./report { Side }
import ./saved_sound { SavedSound }
import ./seats { InterviewId, Role, Seat }
import ./sound_files { SoundFiles }
import ./stamps { Stamp }
import ./state { State, Wav, WavFile }
import ./timeline { Layout, Placement }
import ./together_file { TogetherFile }
import ./track { Finding }
import ./track_file { TrackFile }
import ./turns
import ./wav
import ./wav_contents { CheckedChannel, Contents }
import ./frames { Span }

// Other tasks get a turn between pieces.
const piece_size = frames.sample_rate

const report_name = "report.json"

fn wav_name(file: Wav) -> Text { "{file.name}.wav" }

const own_names: List<Text> = [
  report_name,
  wav_name(:together),
  wav_name(:historian),
  wav_name(:elder),
]

// The owner may clear the sound files away once there's a report. So a frame that's saved after
// that also goes in a late file, until the WAVs have it.
pub data Recordings { folder: Path, sounds: SoundFiles, late: SoundFiles }

fn Recordings.folder_of(self, id: InterviewId) -> Path { "{@folder}/{seats.interview_name(id)}" }

pub fn Recordings.path_of(self, id: InterviewId, file: Wav) -> Path {
  "{@folder_of(id)}/{wav_name(file)}"
}

fn Recordings.report_of(self, id: InterviewId) -> Path { "{@folder_of(id)}/{report_name}" }

pub fn Recordings.stamp_of(self, id: InterviewId, file: Wav) -> Stamp? {
  stamps.of_file(@path_of(id, file))
}

pub fn Recordings.sightings(self, id: InterviewId) -> List<Sighting> {
  Wav.all.map(file => Sighting { wav: file, stamp: @stamp_of(id, file) })
}

fn Recordings.wav_of(self, seat: Seat) -> TrackFile {
  TrackFile { path: @path_of(seat.interview, Wav.of_speaker(seat.role)), format: :wav }
}

// Whether any of the finished files is there, with something in it.
pub fn Recordings.has_files(self, id: InterviewId) -> Bool {
  folder = @folder_of(id)
  cores.without_blocking(() => own_names.any(name => {
    io.stat("{folder}/{name}") is some(stat) and stat.kind is :file and stat.size > 0
  }))
}

fn side(saved: State, seat: Seat) -> Side {
  placement = saved.layout(seat.interview).placement(seat.role)
  Side { role: seat.role, track: saved.track(seat), fit: saved.timing(seat).fit, placement }
}

pub fn Recordings.sound(self, saved: State, seat: Seat) -> SavedSound {
  SavedSound {
    ledger: saved.ledger(seat),
    sound_file: @sounds.file(seat),
    late_file: @late.file(seat),
    wav: @wav_of(seat),
    noted_cut: @sounds.noted_cut(seat),
  }
}

// Adds to the late file whatever the WAV lacks and only the sound file has, such as frames that a
// backup has restored, or that are from before late files.
pub fn Recordings.copy_late_frames(self, seat: Seat, sound: SavedSound) {
  if not cores.without_blocking(() => io.exists(sound.wav.path)) { return }
  for start in 0..sound.ledger.marks.size by saved_sound.piece_frames {
    @late.write(seat, cores.without_blocking(() => sound.uncopied_frames(start)))
  }
}

// The rename that ends a save blocks every task. While the old file is open, it doesn't have to
// free that file's blocks, which can take a large part of a second.
fn hold_open(path: Path) -> io.File? {
  some(io.open(path)) catch io.Error { reason: :missing, .. } { none }
}

// Given how the old file was `reviewed`, it fails if another has taken that one's place meanwhile.
// Returns the new one's stamp.
fn Recordings.write_wav(
  self,
  id: InterviewId,
  file: Wav,
  channels: [Channel],
  reviewed: WavFile? = none,
) -> Stamp? {
  length = channels.map(channel => channel.placement.end()).max() else panic("a file has a channel")
  path = @path_of(id, file)
  _replaced = hold_open(path)
  io.save_with(path, add => {
    add(wav.header(channels.size, length))
    for start in 0..length by piece_size {
      end = min(start + piece_size, length)
      add(wav.interleave(channels.map(channel => channel.render(start, end))))
      turns.give_way()
    }

    if reviewed is some(known) and stamps.of_file(path) is some(stamp) and known.stamp != stamp {
      fail wav_contents.being_changed()
    }
  })

  // Someone else's may already have replaced it.
  stamp = stamps.of_file(path)
  if stamp?.size != wav.header_size + length * channels.size * wav.sample_size {
    fail wav_contents.being_changed()
  }

  stamp
}

// Whether this is what a crash leaves while one of the relay's own files is being saved.
fn is_half_written(name: Str) -> Bool {
  file_trees.is_unfinished(name) and own_names.any(own => name.starts_with(".{own}."))
}

pub fn Recordings.has_report(self, id: InterviewId) -> Bool {
  cores.without_blocking(() => io.exists(@report_of(id)))
}

// A report can't go on counting a frame as present once it's damaged, since the next one may be
// some minutes away. One that already lists it, or ends before it, stays. `ask_for_another` is
// called just before one goes.
pub fn Recordings.remove_report_if_untrue(
  self,
  seat: Seat,
  findings: [Finding],
  ask_for_another: fn(),
) {
  claim before io.remove(_, _) { report.omits_damage returned true }
  claim if succeeds { report.omits_damage returned false or io.remove returned _ }

  path = @report_of(seat.interview)

  // A missing one is removed too, in case a crash came before its removal was synced.
  text = cores.without_blocking(() => io.read(path) catch io.Error { reason: :missing, .. } { [] })
  is_untrue = cores.compute(() => report.omits_damage(text, seat.role, findings))
    else fail error.other("the relay is stopping, or too busy")
  if not is_untrue { return }
  if not text.is_empty() { ask_for_another() }
  cores.without_blocking(() => io.remove(path))
}

// Anything else in the folder is a finished file, or the owner's.
fn Recordings.clear_half_written(self, id: InterviewId) {
  claim before io.remove(_, _) { last is_half_written returned true }

  folder = @folder_of(id)
  cores.without_blocking(() => {
    names = io.list_names(folder) catch io.Error { reason: :missing, .. } { return }
    for name in names {
      if is_half_written(name) { io.remove("{folder}/{name}") }
    }
  })
}

fn Recordings.erase_from_own_wav(self, seat: Seat, passages: [Span]) {
  file = @wav_of(seat)
  cores.without_blocking(() => file.erase(passages))
}

fn Recordings.erase_from_together(
  self,
  sound: SavedSound,
  layouts: [Layout],
  seat: Seat,
  passages: [Span],
) {
  claim if succeeds {
    TogetherFile.erase(_, passages) returned _ or io.remove returned _
  }

  path = @path_of(seat.interview, :together)
  if not cores.without_blocking(() => io.exists(path)) {
    // A crash may have come before its removal was synced, and this syncs it.
    return cores.without_blocking(() => io.remove(path))
  }

  file = TogetherFile { path, layouts, role: seat.role, sound }
  cores.without_blocking(() => file.erase(passages))
}

// Takes these passages out of all of the finished files, once they're saved as withdrawn. The
// report has no sound, so it stays.
pub fn Recordings.erase(self, seat: Seat, passages: [Span], saved: State) {
  claim if succeeds {
    Recordings.clear_half_written(_, seat.interview) returned _
      and TrackFile.erase returned _
      and Recordings.erase_from_together(_, _, _, seat, passages) returned _
  }

  @clear_half_written(seat.interview)
  @erase_from_own_wav(seat, passages)
  @erase_from_together(@sound(saved, seat), saved.written_layouts(seat.interview), seat, passages)
}

// Whether every file that has this speaker's sound is silent where the relay put this passage.
pub fn Recordings.are_silent_in(self, seat: Seat, passage: Span, saved: State) -> Bool {
  own_files = [@sounds.file(seat), @late.file(seat), @wav_of(seat)]
  (together, layouts) = (@path_of(seat.interview, :together), saved.written_layouts(seat.interview))
  cores.without_blocking(() => {
    own_files.all(file => file.is_silent_in(passage))
      and together_file.is_silent_in(together, layouts, seat.role, passage)
  })
}

// Replaces each file in one step. The report is last, so a new one appears only when the rest is
// whole. `note` is told of each WAV as soon as it's in place.
pub fn Recordings.write(
  self,
  id: InterviewId,
  saved: State,
  note: fn(Wav, Stamp?) fails error.Error,
) {
  claim before Recordings.write_wav(_, _, _, _, _) {
    Recordings.clear_half_written(_, id) returned _ and not io.save called
  }

  claim before io.save(_, _, _) {
    [Wav.historian, :elder, :together].all(file => Recordings.write_wav(_, id, file) returned _)
  }

  claim never uses io.remove except [Recordings.clear_half_written]

  sides = Role.all.map(role => side(saved, Seat { interview: id, role }))
  text = cores.compute(() => json.pretty(json.encode(report.new(id, sides[0], sides[1]))))
    else fail error.other("the relay is stopping, or too busy")
  channels = sides.map(side => Channel {
    sound: @sound(saved, Seat { interview: id, role: side.role }),
    placement: side.placement,
  })

  @clear_half_written(id)
  cores.without_blocking(() => io.make_folders(@folder_of(id)))
  for file in [Wav.historian, :elder, :together] {
    placed = file.roles().map(role => {
      channel = channels[Int(role)]
      untouched = Placement { count: channel.placement.count }
      if file is :together { channel } else { Channel { ..channel, placement: untouched } }
    })

    // One that's put back just now may have the only copy of a damaged frame.
    reviewed = if saved.has_damaged_frames(id) { saved.wav_file(id, file) } else { none }
    note(file, cores.without_blocking(() => @write_wav(id, file, placed, reviewed)))
  }

  cores.without_blocking(() => {
    _replaced = hold_open(@report_of(id))
    io.save(@report_of(id), "{text}\n")
  })
}

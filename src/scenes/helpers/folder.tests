// Reads the relay's data folder in a scene, and does to it what an owner or a failing disk might.
// The files' names and formats are from README.md, and not from the relay's code.
import file_details
import json
import server/scenarios {
  Checkpoint, becomes_true, count_files_containing, main_host, read_file, read_file_bytes,
  remove_file, set_disk_fault, stored_rows, wait, write_file,
}
import /src/device
import /src/seats { InterviewId, Role }
import /src/wav
import ./phones { range }

// ## The files

// Nearly every scene has just this interview.
pub const usual_id: InterviewId = 0xabc
pub const recordings = "data/recordings/0000000000000abc"
pub const elder_sound = "data/sound/0000000000000abc-elder.ulaw"

pub table FinishedFile | file_name: Str {
  historian            | "historian.wav"
  elder                | "elder.wav"
  together             | "together.wav"
  report               | "report.json"
}

pub type Wav = FinishedFile where it is not :report

pub const all_wavs: List<Wav> = [:historian, :elder, :together]

pub fn wav_of(role: Role) -> Wav {
  match role {
    :historian => :historian
    :elder => :elder
  }
}

pub fn path_of(file: FinishedFile) -> Text { "{recordings}/{file.file_name}" }

pub fn bytes_of(file: FinishedFile) -> List<u8>? { read_file_bytes(path_of(file)) }

// A speaker's files, and where a frame is in each.
pub table Place | first_byte: Int | frame_size: Int {
  sound_file    | 0               | 160
  late_file     | 0               | 160
  wav           | 44              | 320
}

pub fn Place.path(self, role: Role) -> Text {
  match self {
    :sound_file => "data/sound/0000000000000abc-{role.name}.ulaw"
    :late_file => "data/late/0000000000000abc-{role.name}.ulaw"
    :wav => path_of(wav_of(role))
  }
}

// The finished files that are there, with their bytes.
pub fn finished_files() -> Map<FinishedFile, List<u8>> {
  Map.of_pairs(FinishedFile.all.filter_map(file => some((file, try bytes_of(file)))))
}

// The same, without the report.
pub fn wavs() -> Map<FinishedFile, List<u8>> {
  var files = finished_files()
  files.retain((file, _) => file is not :report)
  files
}

pub fn are_all_whole() -> Bool {
  bytes_of(:report)?.ends_with("}\n") == true and all_wavs.all(file => {
    bytes_of(file) is some(bytes) and bytes.le32(40).map(size => Int(size) + 44) == bytes.size
  })
}

// Every file whose path begins like this, with its bytes.
pub fn files_at(prefix: Str) -> Map<Text, List<u8>> {
  var files = main_host().edit_disk(disk => disk.files)
  files.retain((path, _) => path.starts_with(prefix))
  files
}

// The WAVs that the store has as left. A row's key ends with its WAV's position.
pub fn left_wavs() -> List<Wav> {
  stored_rows("wav_files").filter(row => row.value.contains(`"is_left":true`)).map(row => {
    index = row.key.cut_last(',').1?.trim_chars(ascii_set(" ]")).to_int() else panic("it's a key")
    all_wavs[index]
  })
}

pub fn times_logged(since: Checkpoint, file: Str) -> Int {
  since.log_lines().count(line => line.contains(file))
}

// ## The report

fn report_of(id: InterviewId) -> Text? { read_file("data/recordings/{id.hex(16)}/report.json") }

pub fn has_report() -> Bool { report_of(usual_id) is not none }

// One of the fields of the report that's there now, which may be an old one.
pub fn in_report(path: Str, id: InterviewId = usual_id) -> Text {
  document = json.parse(report_of(id) else panic("there's no report"))
  var node = document.root()
  for name in path.split('.') { node = node.at(name) }

  json.encode(node.tree())
}

// Waits for a report of all that's saved, and returns one of its fields.
pub fn reported(path: Str, id: InterviewId = usual_id) -> Text {
  expect becomes_true(5s, () => report_of(id) is not none and stored_rows("unfinished").is_empty())
  in_report(path, id)
}

data ListedPassage is json.Json { first_frame: Int, last_frame: Int, from: Text, to: Text }

// The first and last frame of each passage in one of a report's lists.
pub fn passages_in(list: Str) -> List<(Int, Int)> {
  json.decode<List<ListedPassage>>(list).map(part => (part.first_frame, part.last_frame))
}

pub fn passages(path: Str) -> List<(Int, Int)> { passages_in(reported(path)) }

// Which of the first `count` frames one of the report's lists covers.
pub fn listed(path: Str, count: Int) -> List<Bool> {
  parts = passages(path)
  range(0, count).map(number => parts.any(((first, last)) => first <= number <= last))
}

// ## The sound

// These words, as a sound file has them.
pub fn sound_of(words: [Int]) -> Text { words.map(word => device.words_of(word)).join("") }

// These words, as a WAV has them, with silence for each none.
pub fn samples_of(words: [Int?]) -> List<u8> {
  wav.interleave([
    words.flat_map(slot => match slot {
      some(word) => device.words_of(word).bytes.map(code => wav.from_mu_law(code))
      none => List.filled(160, i16(0))
    }),
  ])
}

// Whether this word is in any file, as its device sent it.
pub fn is_on_disk(word: Int) -> Bool { count_files_containing(device.words_of(word)[..8]) > 0 }

pub fn samples_in(file: Wav) -> List<u8> {
  copy (bytes_of(file) else panic("there's no such recording"))[44..]
}

// The left and the right channel of together.wav.
pub data Channels { historian: List<u8>, elder: List<u8> }

pub fn channels() -> Channels {
  var left = List<u8>(), right = List<u8>()
  for pair in samples_in(:together).chunks(4) {
    left.extend(pair[..2])
    right.extend(pair[2..])
  }

  Channels { historian: left, elder: right }
}

// ## What the owner does

pub fn clear_sound() {
  for role in Role.all { remove_file(Place.sound_file.path(role)) }
}

// Replaces the files whose paths begin like this with what `files_at` once returned.
pub fn put_back(prefix: Str, backup: Map<Text, List<u8>>) {
  for path in files_at(prefix).keys() { remove_file(path) }
  for path, bytes in backup { write_file(path, bytes) }
}

pub fn quieter(samples: [u8]) -> List<u8> {
  wav.interleave([
    range(0, samples.size / 2).map(index => i16(Int(wav.sample_at(samples, index)) * 9 / 10)),
  ])
}

pub type Edit = copy_only | quieten | trim_start | cut_end | swap_channels

pub fn edited(original: [u8], change: Edit) -> List<u8> {
  channel_count = Int(original[22])
  (samples, frame_size) = (original[44..], 320 * channel_count)
  changed = match change {
    :copy_only => copy samples
    :quieten => quieter(samples)
    :trim_start => copy samples[2 * frame_size..]
    :cut_end => copy samples[..2 * frame_size]
    :swap_channels => samples.chunks(4).list().flat_map(pair => concat([pair[2..], pair[..2]]))
  }

  if channel_count == 1 and change is :swap_channels { return copy original }
  concat([wav.header(channel_count, changed.size / 2 / channel_count), changed])
}

// Makes a WAV 10% quieter.
pub fn quieten(file: Wav) {
  write_file(path_of(file), edited(bytes_of(file) else [], :quieten))
}

pub fn set_mode(file: FinishedFile, mode: Int) {
  main_host()
    .run_function(
      () => file_details.chmod("data/recordings/0000000000000abc/{file.file_name}", mode) catch e {
        panic("{e}")
      }
    )
}

// historian.wav is the first to be written, so none is while that's read-only.
pub fn refuse_new_wavs() { set_mode(:historian, 0o400) }

pub fn allow_new_wavs() { set_mode(:historian, 0o600) }

// ## What a disk does

// Each is done at a place in a file.
pub type Harm = flip_a_bit | zero_a_frame | silence_a_frame | cut | remove

pub fn do_harm(path: Str, harm: Harm, at: Int, frame_size: Int) {
  var bytes = read_file_bytes(path) else return
  frame = range(min(at, bytes.size), min(at + frame_size, bytes.size))
  match harm {
    :flip_a_bit => if at < bytes.size { bytes[at] ^= 0x20 }
    :zero_a_frame => for index in frame { bytes[index] = 0 }
    :silence_a_frame => for index in frame { bytes[index] = 0xff }
    :cut => bytes.truncate(at)
    :remove => return remove_file(path)
  }

  write_file(path, bytes)
}

// Overwrites these frames of the elder's sound file with zero bytes, and keeps its size.
pub fn zero(start: Int, end: Int) {
  var bytes = read_file_bytes(elder_sound) else panic("there's a file to damage")
  for at in 160 * start..160 * end { bytes[at] = 0 }

  write_file(elder_sound, bytes)
}

// Makes each use of this file wait, until another fault is set.
pub fn hold_up(file: FinishedFile) { set_disk_fault(:stalled(path_of(file))) }

// Lets the writing that has been held up go on, and fail.
pub fn refuse_the_rest() {
  wait(2s)
  set_disk_fault(:full)
}

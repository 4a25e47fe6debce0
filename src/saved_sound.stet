// Reads a track's sound back from the disk. A frame is taken from its sound file, its late file or
// its speaker's finished WAV, and only if it's as its device sent it. These calls block their
// thread.
import error
import io
import ./checksums
import ./frames { Frame, frame_samples }
import ./state { Ledger }
import ./timeline { Excerpt }
import ./track { Finding }
import ./track_file { Format, TrackFile }
import ./turns
import ./wav

const frame_size = frame_samples * wav.sample_size

// Other tasks get a turn after this many frames.
pub const piece_frames = 500

pub data SavedSound {
  ledger: Ledger,
  sound_file: TrackFile,
  late_file: TrackFile,
  wav: TrackFile,
  noted_cut: Int?,  // the sample at which the sound file was cut, in data from before checksums
}

fn SavedSound.is_as_sent(self, number: Int, samples: [u8], format: Format) -> Bool {
  expected = @ledger.checksums[number]
  if expected == checksums.unknown { return @looks_as_sent(number, samples, format) }
  checksums.of_samples(samples) == expected
}

// Without a checksum, only what the relay itself leaves in a gap can be told from sound.
fn SavedSound.looks_as_sent(self, number: Int, samples: [u8], format: Format) -> Bool {
  // A WAV has silence for a damaged frame.
  if format is :wav and @ledger.marks[number] is not :held and samples.all(byte => byte == 0) {
    return false
  }

  // Writing past the end of a sound file fills the gap with zero bytes, which are full-scale noise.
  gap = if @noted_cut is some(cut) and cut / frame_samples == number {
    cut % frame_samples
  } else {
    0
  }

  any index in gap..frame_samples { wav.sample_at(samples, index) != wav.from_mu_law(0) }
}

// The frames from `start` on. A saved one counts as damaged, and is silent, until it's found.
data Piece { start: Int, findings: List<Finding>, samples: List<u8> }

fn SavedSound.new_piece(self, start: Int, end: Int) -> Piece {
  findings = @ledger.marks[start..end].map(mark => match mark {
    :held | :damaged | :newly_damaged => Finding.damaged
    :missing | :withdrawn => :not_saved
  })

  Piece { start, findings, samples: List.filled((end - start) * frame_size, u8(0)) }
}

// Looks in a file for the frames that the piece still lacks.
fn SavedSound.fill(self, edit piece: Piece, file: TrackFile) {
  if not piece.findings.has(:damaged) { return }
  stored = file.read(piece.start, piece.start + piece.findings.size)
  for index in 0..stored.size / frame_size {
    (start, end) = (index * frame_size, (index + 1) * frame_size)
    if piece.findings[index] is not :damaged { continue }
    if @is_as_sent(piece.start + index, stored[start..end], file.format) {
      piece.findings[index] = :intact
      piece.samples[start..end].copy_from(stored[start..end])
    }
  }
}

// Looks in the files that outlast the clearing of the sound file.
fn SavedSound.fill_from_copies(self, edit piece: Piece) {
  @fill(edit piece, @late_file)
  @fill(edit piece, @wav)
}

// Returns the frames that only the sound file has, in the piece that begins at `start`.
pub fn SavedSound.uncopied_frames(self, start: Int) -> List<Frame> {
  var piece = @new_piece(start, min(start + piece_frames, @ledger.marks.size))
  @fill_from_copies(edit piece)
  if not piece.findings.has(:damaged) { return [] }
  codes = @sound_file.read_stored(start, start + piece.findings.size)
  var uncopied = List<Frame>()
  for index in 0..codes.size / frame_samples {
    if piece.findings[index] is not :damaged { continue }
    var samples = [u8(0); frame_samples]
    samples[..].copy_from(codes[index * frame_samples..][..frame_samples])
    if @is_as_sent(start + index, wav.decode(samples), :mu_law) {
      uncopied.push(Frame { number: start + index, sound: :samples(samples) })
    }
  }

  uncopied
}

// Whether any of the frames from `start` on is damaged, and was held or only newly damaged before.
pub fn SavedSound.has_new_damage(self, start: Int, findings: [Finding]) -> Bool {
  any index, finding in findings {
    finding is :damaged and @ledger.marks[start + index] is not :damaged
  }
}

pub fn SavedSound.has_found_any_again(self, findings: [Finding]) -> Bool {
  any number, finding in findings { finding is :intact and @ledger.marks[number] is not :held }
}

// The same sound, with the damaged frames that a check has found again counted as held.
pub fn SavedSound.with_found(take self, findings: [Finding]) -> SavedSound {
  for number, finding in findings {
    if finding is :intact { @ledger.marks[number] = :held }
  }

  self
}

// What a check of one track's sound found.
pub data SoundCheck {
  findings: List<Finding>,
  sound_file_lacks: Int,  // how many saved frames aren't intact in the sound file
  is_wav_damaged: Bool,   // whether the WAV is there, but lacks one of those that's still held
}

// Finds what has become of each frame. A read that fails says nothing of that, so this fails too.
pub fn SavedSound.check(self) -> SoundCheck {
  claim if succeeds { TrackFile.read never failed and TrackFile.sync never failed }

  var findings = List<Finding>(), sound_file_lacks = 0
  for start in 0..@ledger.marks.size by piece_frames {
    var piece = @new_piece(start, min(start + piece_frames, @ledger.marks.size))
    @fill(edit piece, @sound_file)
    sound_file_lacks += piece.findings.count(finding => finding is :damaged)
    @fill_from_copies(edit piece)
    findings.extend(piece.findings)
    turns.give_way()
  }

  // Such a frame will count as saved, but it may be from a backup that has only just been copied,
  // or from a write that a crash cut off before its sync.
  if @has_found_any_again(findings) {
    @sound_file.sync()
    @late_file.sync()
    @wav.sync()
  }

  is_wav_damaged = @has_new_damage(0, findings) and io.exists(@wav.path)
  SoundCheck { findings, sound_file_lacks, is_wav_damaged }
}

// Returns the samples from `start` up to `end`, with silence wherever no frame is held. Fails if
// one has been damaged since the last check, unless it `allows_damage`, which leaves that silent.
pub fn SavedSound.read(self, start: Int, end: Int, allows_damage: Bool = false) -> Excerpt {
  (first_frame, end_frame) = (start.floor_div(frame_samples), end.ceil_div(frame_samples))
  var samples = List.filled((end_frame - first_frame) * frame_samples, i16(0))
  (low, high) = (max(first_frame, 0), min(end_frame, @ledger.marks.size))
  if low < high {
    var piece = @new_piece(low, high)
    @fill(edit piece, @sound_file)
    @fill_from_copies(edit piece)
    if not allows_damage and @has_new_damage(low, piece.findings) {
      fail error.other("its sound has just been damaged")
    }

    for number in low..high {
      if @ledger.marks[number] is not :held { continue }
      (from, to) = ((number - low) * frame_samples, (number - first_frame) * frame_samples)
      for at in 0..frame_samples { samples[to + at] = wav.sample_at(piece.samples, from + at) }
    }
  }

  Excerpt { start: first_frame * frame_samples, samples }
}

// A file of one speaker's sound, in which a frame's number gives its place. So a frame can't be
// there twice, and a passage can be erased where it lies. These calls block their thread.
import io
import ./frames { Span, frame_samples }
import ./wav

const erase_chunk_size = 1 << 16
const frames_per_read = 500

pub table Format | frame_size: Int                 | silence: u8 {
  mu_law         | frame_samples                   | 0xff
  wav            | frame_samples * wav.sample_size | 0
}

pub data TrackFile { path: Path, format: Format }

fn TrackFile.first_byte(self, file: io.File) -> Int {
  match @format {
    :mu_law => 0
    :wav => wav.samples_start(file)
  }
}

// Returns the bytes of the frames from `start` up to `end`, as far as the file has them.
pub fn TrackFile.read_stored(self, start: Int, end: Int) -> List<u8> {
  file = io.open(@path) catch io.Error { reason: :missing, .. } { return [] }
  var bytes = List.filled((end - start) * @format.frame_size, u8(0))
  bytes.truncate(file.read_at(@first_byte(file) + start * @format.frame_size, edit bytes))
  bytes
}

// The same, as 16-bit samples.
pub fn TrackFile.read(self, start: Int, end: Int) -> List<u8> {
  bytes = @read_stored(start, end)
  match @format {
    :mu_law => wav.decode(bytes)
    :wav => bytes
  }
}

// Returns once all that can be read from the file is on disk, if there is one.
pub fn TrackFile.sync(self) {
  file = io.open(@path) catch io.Error { reason: :missing, .. } { return }
  file.sync()
  io.sync_parent(@path)
}

// Whether the file has no sound in this passage. A gap that was never written has zero bytes.
pub fn TrackFile.is_silent_in(self, passage: Span) -> Bool {
  for start in passage.start..passage.end by frames_per_read {
    bytes = @read_stored(start, min(start + frames_per_read, passage.end))
    if bytes.is_empty() { break }
    if bytes.any(byte => byte != @format.silence and byte != 0) { return false }
  }

  true
}

// Overwrites these passages with silence, and returns once that's on disk. It doesn't go by the
// marks, since a crash can leave sound in the file that was never marked as held.
pub fn TrackFile.erase(self, passages: [Span]) {
  claim if succeeds {
    after io.File.write_at(_, _, _) returned _ { io.File.sync returned _ }
  }

  file = io.open_to_write(@path, create: false) catch io.Error { reason: :missing, .. } { return }
  (first_byte, size) = (@first_byte(file), file.size())
  silence = List.filled(erase_chunk_size, @format.silence)
  for passage in passages {
    end = min(first_byte + passage.end * @format.frame_size, size)
    for at in first_byte + passage.start * @format.frame_size..end by erase_chunk_size {
      file.write_at(at, silence.first_items(end - at))
    }
  }

  file.sync()
}

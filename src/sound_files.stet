// Each track's sound is one file of µ-law samples, in which a frame's number gives its place. So a
// frame can't be there twice, and a passage can be erased where it lies. Only the saved marks say
// which parts of a file mean anything.
import cores
import io
import ./frames { Frame, Span, frame_samples }
import ./seats { Seat }
import ./state { Stamp }
import ./wav

const silent_sample: u8 = 0xff
const erase_chunk_size = 1 << 16

pub data SoundFiles { folder: Path }

fn file_name(seat: Seat) -> Text {
  "{seats.interview_name(seat.interview)}-{seat.role.name}.ulaw"
}

fn SoundFiles.path(self, seat: Seat) -> Path { "{@folder}/{file_name(seat)}" }

// Returns none if there's no file.
pub fn SoundFiles.stamp(self, seat: Seat) -> Stamp? {
  path = @path(seat)
  stat = try cores.without_blocking(() => io.stat(path))
  Stamp { size: stat.size, seconds: stat.modified.seconds, nanos: stat.modified.subsecond_nanos }
}

// Returns once the frames are on disk. They take the fewest writes if they're in order.
pub fn SoundFiles.write(self, seat: Seat, batch: [Frame]) {
  claim if succeeds {
    after io.File.write_at(_, _, _) returned _ { io.File.sync returned _ }
  }

  if batch.is_empty() { return }
  path = @path(seat)
  cores.without_blocking(() => {
    if not io.exists(@folder) { io.make_folders(@folder) }  // It may have been cleared away.
    file = io.open_to_write(path)
    var samples = List<u8>()
    for index, frame in batch {
      match frame.sound {
        :silence => samples.grow_by(frame_samples, silent_sample)
        :samples(spoken) => samples.extend(spoken)
      }

      end = frame.number + 1
      if batch.get(index + 1)?.number == end { continue }
      file.write_at(end * frame_samples - samples.size, samples)
      samples.clear()
    }

    file.sync()
  })
}

// Overwrites these passages with silence, and returns once that's on disk. It doesn't go by the
// marks, since a crash can leave sound in the file that was never marked as held.
pub fn SoundFiles.erase(self, seat: Seat, passages: [Span]) {
  claim if succeeds {
    after io.File.write_at(_, _, _) returned _ { io.File.sync returned _ }
  }

  path = @path(seat)
  cores.without_blocking(() => {
    file = io.open_to_write(path, create: false) catch io.Error { reason: :missing, .. } { return }
    size = file.size()
    silence = List.filled(erase_chunk_size, silent_sample)
    for passage in passages {
      end = min(passage.end * frame_samples, size)
      for at in passage.start * frame_samples..end by erase_chunk_size {
        file.write_at(at, silence.first_items(end - at))
      }
    }

    file.sync()
  })
}

pub data TrackFile { path: Path }

pub fn SoundFiles.file(self, seat: Seat) -> TrackFile { TrackFile { path: @path(seat) } }

// Returns the 16-bit samples of the frames from `start` up to `end`, as far as the file has them.
// Unlike the other calls, this one blocks its thread.
pub fn TrackFile.read(self, start: Int, end: Int) -> List<u8> {
  file = io.open(@path) catch io.Error { reason: :missing, .. } { return [] }
  var codes = List.filled((end - start) * frame_samples, u8(0))
  codes.truncate(file.read_at(start * frame_samples, edit codes))
  wav.decode(codes)
}

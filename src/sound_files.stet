// Each track's sound is saved in one file of µ-law samples. Only the saved marks say which parts of
// a file mean anything. The late files are a second such folder.
import cores
import io
import ./frames { Frame, Span, frame_samples }
import ./seats { Seat }
import ./stamps { Stamp }
import ./track_file { Format, TrackFile }

pub data SoundFiles { folder: Path }

fn file_name(seat: Seat) -> Text {
  "{seats.interview_name(seat.interview)}-{seat.role.name}.ulaw"
}

fn SoundFiles.path(self, seat: Seat) -> Path { "{@folder}/{file_name(seat)}" }

pub fn SoundFiles.file(self, seat: Seat) -> TrackFile {
  TrackFile { path: @path(seat), format: :mu_law }
}

pub fn SoundFiles.stamp(self, seat: Seat) -> Stamp? { stamps.of_file(@path(seat)) }

// Data from before checksums has a note beside a file that was cut short. Returns where the cut
// was.
pub fn SoundFiles.noted_cut(self, seat: Seat) -> Int? {
  path: Path = "{@folder}/{file_name(seat)}.cut"
  note = try cores.without_blocking(() => {
    some(io.read(path)) catch io.Error { reason: :missing, .. } { none }
  })

  (try note.strip_prefix("the bytes from ")).cut(' ').0.to_int()
}

// Returns once the frames are on disk. They take the fewest writes if they're in order.
pub fn SoundFiles.write(self, seat: Seat, batch: [Frame]) {
  claim if succeeds {
    after io.File.write_at(_, _, _) returned _ { io.File.sync returned _ }
  }

  if batch.is_empty() { return }
  path = @path(seat)
  cores.without_blocking(() => {
    if not io.exists(@folder) { io.make_folders(@folder) }  // It may have been cleared away.
    file = io.open_to_write(path)
    var samples = List<u8>()
    for index, frame in batch {
      match frame.sound {
        :silence => samples.grow_by(frame_samples, Format.mu_law.silence)
        :samples(spoken) => samples.extend(spoken)
      }

      end = frame.number + 1
      if batch.get(index + 1)?.number == end { continue }
      file.write_at(end * frame_samples - samples.size, samples)
      samples.clear()
    }

    file.sync()
  })
}

pub fn SoundFiles.erase(self, seat: Seat, passages: [Span]) {
  file = @file(seat)
  cores.without_blocking(() => file.erase(passages))
}

// It's emptied first, so that a power cut can't bring back words that were withdrawn meanwhile.
pub fn SoundFiles.remove(self, seat: Seat) {
  path = @path(seat)
  cores.without_blocking(() => {
    file = io.open_to_write(path, create: false) catch io.Error { reason: :missing, .. } { return }
    file.resize(0)
    file.sync()
    io.remove(path)
  })
}

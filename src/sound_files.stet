// Each track's sound is one file of µ-law samples, in which a frame's number gives its place. So a
// frame can't be there twice, and a passage can be erased where it lies. Only the saved marks say
// which parts of a file mean anything.
import cores
import error
import io
import ./frames { Frame, FrameCount, FrameNumber, Span, frame_samples }
import ./seats { Seat }
import ./timeline { Excerpt }
import ./track { Track }
import ./wav

const silent_sample: u8 = 0xff
const erase_chunk_size = 1 << 16

pub data SoundFiles { folder: Path }

fn file_name(seat: Seat) -> Text {
  "{seats.interview_name(seat.interview)}-{seat.role.name}.ulaw"
}

fn SoundFiles.path(self, seat: Seat) -> Path { "{@folder}/{file_name(seat)}" }

fn SoundFiles.cut_note(self, seat: Seat) -> Path { "{@folder}/{file_name(seat)}.cut" }

// Whether the file has ever lost sound, given that the last held frame ends at `held_end`. Ask this
// before each write, since writing past a cut fills it with zeros. So that it isn't hidden by that,
// a cut is noted in a file of its own, which stays until someone removes it.
pub fn SoundFiles.detect_cut(self, seat: Seat, held_end: FrameCount) -> Bool {
  (path, note) = (@path(seat), @cut_note(seat))
  cores.without_blocking(() => {
    size = io.stat(path)?.size else 0
    held_size = held_end * frame_samples
    if size < held_size {
      io.save(note, "the bytes from {size} up to {held_size} were lost\n")
      return true
    }

    io.exists(note)
  })
}

pub fn SoundFiles.cut_error(self, seat: Seat) -> error.Error {
  error.other("{@path(seat).display()} has been cut short")
}

// Returns once the frames are on disk. They take the fewest writes if they're in order.
pub fn SoundFiles.write(self, seat: Seat, batch: [Frame]) {
  claim if succeeds {
    after io.File.write_at(_, _, _) returned _ { io.File.sync returned _ }
  }

  if batch.is_empty() { return }
  path = @path(seat)
  cores.without_blocking(() => {
    file = io.open_to_write(path)
    var samples = List<u8>()
    for index, frame in batch {
      match frame.sound {
        :silence => samples.grow_by(frame_samples, silent_sample)
        :samples(spoken) => samples.extend(spoken)
      }

      end = frame.number + 1
      if batch.get(index + 1)?.number == end { continue }
      file.write_at(end * frame_samples - samples.size, samples)
      samples.clear()
    }

    file.sync()
  })
}

// Overwrites these passages with silence, and returns once that's on disk. It doesn't go by the
// marks, since a crash can leave sound in the file that was never marked as held.
pub fn SoundFiles.erase(self, seat: Seat, passages: [Span]) {
  claim if succeeds {
    after io.File.write_at(_, _, _) returned _ { io.File.sync returned _ }
  }

  path = @path(seat)
  cores.without_blocking(() => {
    file = io.open_to_write(path)
    size = file.size()
    silence = List.filled(erase_chunk_size, silent_sample)
    for passage in passages {
      end = min(passage.end * frame_samples, size)
      for at in passage.start * frame_samples..end by erase_chunk_size {
        file.write_at(at, silence.first_items(end - at))
      }
    }

    file.sync()
  })
}

// Returns the samples from `start` up to `end`, with silence wherever no frame is held. Fails if
// the file has lost a frame that is. Unlike the other calls, this one blocks its thread.
pub fn SoundFiles.read(self, seat: Seat, track: Track, start: Int, end: Int) -> Excerpt {
  first_frame = start.floor_div(frame_samples)
  is_held = List.filled_by(end.ceil_div(frame_samples) - first_frame, index => {
    FrameNumber.of(first_frame + index) is some(number) and track.mark(number) is :held
  })

  var samples = List.filled(is_held.size * frame_samples, i16(0))
  if is_held.find(true) is some(low) and is_held.find_last_where(held => held) is some(high) {
    file = io.open(@path(seat))
    codes = file.read_exact((first_frame + low) * frame_samples, (high + 1 - low) * frame_samples)
      else fail @cut_error(seat)
    for index, code in codes {
      at = low * frame_samples + index
      if is_held[at / frame_samples] { samples[at] = wav.from_mu_law(code) }
    }
  }

  Excerpt { start: first_frame * frame_samples, samples }
}

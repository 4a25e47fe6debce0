// Reads a track's sound back from the disk. A frame is believed only if it's as its device sent it.
// These calls block their thread.
import error
import tasks
import ./checksums
import ./frames { frame_samples }
import ./sound_files { TrackFile }
import ./state { Ledger }
import ./timeline { Excerpt }
import ./track { Finding }
import ./wav

const frame_size = frame_samples * wav.sample_size

// Other tasks get a turn after this many frames.
const piece_frames = 500

pub data SavedSound { ledger: Ledger, sound_file: TrackFile }

// The samples of the frame at this place among others, unless they end first.
fn frame_at(samples: [u8], index: Int) -> [u8]? {
  samples.slice(index * frame_size, (index + 1) * frame_size)
}

fn SavedSound.is_as_sent(self, number: Int, samples: [u8]) -> Bool {
  expected = @ledger.checksums[number]
  expected == checksums.unknown or checksums.of_samples(samples) == expected
}

// Some frames, of which those that aren't intact are silent.
data Piece { findings: List<Finding> = [], samples: List<u8> = [] }

fn SavedSound.read_piece(self, start: Int, end: Int) -> Piece {
  stored = @sound_file.read(start, end)
  var piece = Piece {}
  for number in start..end {
    if @ledger.marks[number] is :missing | :withdrawn {
      piece.findings.push(:not_saved)
    } else if frame_at(stored, number - start) is some(samples) and @is_as_sent(number, samples) {
      piece.findings.push(:intact)
      piece.samples.extend(samples)
    } else {
      piece.findings.push(:gone)
    }

    piece.samples.grow_to(piece.findings.size * frame_size, 0)
  }

  piece
}

// Returns what has become of each frame. A read that fails says nothing of that, so this fails too.
pub fn SavedSound.check(self) -> List<Finding> {
  var findings = List<Finding>()
  for start in 0..@ledger.marks.size by piece_frames {
    findings.extend(@read_piece(start, min(start + piece_frames, @ledger.marks.size)).findings)
    if not tasks.yield_now() { fail error.other("the relay is stopping") }
  }

  findings
}

// Returns the samples from `start` up to `end`, with silence wherever no frame is held. Fails if
// one that's held has gone since the last check.
pub fn SavedSound.read(self, start: Int, end: Int) -> Excerpt {
  (first_frame, end_frame) = (start.floor_div(frame_samples), end.ceil_div(frame_samples))
  var samples = List.filled((end_frame - first_frame) * frame_samples, i16(0))
  (low, high) = (max(first_frame, 0), min(end_frame, @ledger.marks.size))
  if low < high {
    piece = @read_piece(low, high)
    for index, finding in piece.findings {
      if @ledger.marks[low + index] is not :held { continue }
      if finding is :gone {
        fail error.other("its sound was damaged as it was being read")
      }

      at = (low + index - first_frame) * frame_samples
      for offset in 0..frame_samples {
        samples[at + offset] = wav.sample_at(piece.samples, index * frame_samples + offset)
      }
    }
  }

  Excerpt { start: first_frame * frame_samples, samples }
}

// Finds what's in a finished WAV that someone else may have changed, by comparing it with the saved
// sound. These calls block their thread.
import error
import io
import ./channel { Channel }
import ./frames { frame_samples }
import ./timeline { Placement }
import ./track { Finding }
import ./turns
import ./wav

// Other tasks get a turn after this many samples of each channel.
const piece_size = 4 * frames.sample_rate

pub fn being_changed() -> error.Error { error.other("a WAV is being changed") }

// A channel, and what a check has just found of its sound.
pub data CheckedChannel { channel: Channel, findings: List<Finding> }

pub fn CheckedChannel.placed_at(self, placement: Placement) -> CheckedChannel {
  CheckedChannel { ..self, channel: Channel { ..@channel, placement } }
}

// Whether a frame from `start` on has been found damaged since the last review that left no WAV.
pub fn CheckedChannel.has_new_damage(self, start: Int = 0) -> Bool {
  @channel.sound.has_new_damage(start, @findings[start..])
}

// Silence is never a sign of anything, since a frame may have come after the file was written.
pub data Contents {
  has_withdrawn_words: Bool = false,
  has_only_copy: Bool = false,  // sound where a saved frame is intact in none of its own files
  has_other_sound: Bool = false,  // sound that wasn't put there, so no passage can be found
  has_match: Bool = false,  // sound that's just as it was put there
  has_unmatched_voice: Bool = false,  // a channel that has an only copy, and no match
}

// The frame that a sample is made from, or none if it's mixed from two.
fn CheckedChannel.frame_at(self, position: Int) -> Int? {
  source = @channel.placement.source_of(position).0
  number = (source - 1).floor_div(frame_samples)
  if number == (source + 2).floor_div(frame_samples) { number } else { none }
}

fn CheckedChannel.is_withdrawn(self, number: Int) -> Bool {
  @channel.sound.ledger.marks.get(number) is some(:withdrawn)
}

// Whether the frame that begins at `start` looks as if it had been cut short or partly zeroed. Its
// checksum can't vouch for the rest, which only has to be samples that a device could have sent.
fn is_cut_or_zeroed(samples: [i16], start: Int) -> Bool {
  // Two zeros together are taken for a gap, and there's only silence beyond the samples.
  around = List.filled_by(frame_samples + 2, index => samples.get(start - 1 + index) else 0)
  (any index in 0..=frame_samples { around[index] == 0 and around[index + 1] == 0 })
    and around[1..=frame_samples].all(sample => wav.is_from_mu_law(sample))
}

// Compares one channel's samples from `start` on, and returns the last frame that's heard in them.
fn CheckedChannel.compare(
  self,
  edit contents: Contents,
  start: Int,
  samples: [i16],
  is_alone: Bool,
) -> Int? {
  if samples.all(sample => sample == 0) { return none }
  rendered = @channel.render(start, start + samples.size, allows_damage: true)
  var last_heard: Int? = none
  for index, sample in samples {
    if sample == 0 { continue }
    number = @frame_at(start + index) else continue
    is_new_frame = last_heard != number
    last_heard = number
    if @is_withdrawn(number) {
      contents.has_withdrawn_words = true
    } else if @findings.get(number) is some(:damaged) {
      contents.has_only_copy = true

      // A speaker's own WAV was checked for this frame, and so has something else.
      if is_alone and is_new_frame and not contents.has_other_sound {
        contents.has_other_sound = not is_cut_or_zeroed(samples, number * frame_samples - start)
      }
    } else if sample == rendered[index] {
      contents.has_match = true
    } else {
      contents.has_other_sound = true
    }
  }

  last_heard
}

// If a channel ends in a withdrawn passage, sound that's damaged later on may have moved there.
fn CheckedChannel.may_have_moved(self, last_heard: Int) -> Bool {
  @is_withdrawn(last_heard) and @has_new_damage(last_heard)
}

pub fn inspect(path: Path, channels: [CheckedChannel]) -> Contents {
  file = io.open(path)
  (first_byte, block_size) = (wav.samples_start(file), channels.size * wav.sample_size)
  length = max(file.size() - first_byte, 0) / block_size
  var found = List.filled(channels.size, Contents {})
  var last_heard = List<Int?>.filled(channels.size, none)
  for start in 0..length by piece_size {
    count = min(piece_size, length - start)
    bytes =
      file.read_exact(first_byte + start * block_size, count * block_size) else fail being_changed()
    for index, channel in channels {
      samples = List.filled_by(count, at => wav.sample_at(bytes, at * channels.size + index))
      heard = channel.compare(edit found[index], start, samples, is_alone: channels.size == 1)
      last_heard[index] = heard else last_heard[index]
    }

    turns.give_way()
  }

  for index, channel in channels {
    if last_heard[index] is some(number) and channel.may_have_moved(number) {
      found[index].has_other_sound = true
    }
  }

  // Once an edit has changed the length, a frame that's damaged may be anywhere.
  has_other_sound = found.any(voice => voice.has_other_sound)
  may_be_anywhere = has_other_sound
    and channels.map(checked => checked.channel.placement.end()).max() != length
    and channels.any(channel => channel.findings.has(:damaged))
  Contents {
    has_withdrawn_words: found.any(voice => voice.has_withdrawn_words),
    has_only_copy: may_be_anywhere or found.any(voice => voice.has_only_copy),
    has_other_sound,
    has_match: found.any(voice => voice.has_match),
    has_unmatched_voice: found.any(voice => voice.has_only_copy and not voice.has_match),
  }
}

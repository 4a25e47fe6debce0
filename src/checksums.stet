// Tells the sound that a device sent from damaged sound.
import crc
import ./frames { Sound, frame_samples }
import ./wav

pub type Checksum = u32

// This stands for the checksum of a frame from before checksums. No sound has it.
pub const unknown: Checksum = 0

// It's taken of the 16-bit samples, so it's the same in a sound file as in a WAV.
pub fn of_samples(samples: [u8]) -> Checksum { max(crc.crc32c(0, samples), unknown + 1) }

pub fn of_sound(sound: Sound) -> Checksum {
  match sound {
    :silence => of_samples([0; frame_samples * wav.sample_size])
    :samples(codes) => of_samples(wav.decode(codes))
  }
}

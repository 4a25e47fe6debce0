// One channel of a finished WAV: a speaker's sound, and where it goes in the file.
import ./saved_sound { SavedSound }
import ./timeline { Placement }

pub data Channel { sound: SavedSound, placement: Placement }

// Returns the samples that the file should have from `start` up to `end`. This blocks its thread,
// and fails as `SavedSound.read` does.
pub fn Channel.render(self, start: Int, end: Int, allows_damage: Bool = false) -> List<i16> {
  (first, last) = @placement.samples_needed(start, end)
  @placement.render(@sound.read(first, last, allows_damage), start, end)
}

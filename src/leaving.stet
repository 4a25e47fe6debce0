// Decides what becomes of the finished WAVs when someone else may have changed them, and above all
// when one is left. review.stet reads and mends the files, and nothing here uses the disk.
//
// A WAV is
// - changed, if its stamp isn't the one that the relay last noted
// - edited, if a review finds other sound in it than the relay put there. Losing sound isn't that.
// - suspect, if it's changed or its last review found it edited
// - trusted, if it isn't suspect and no WAV of its interview is left
// - left, if `judge` says so. The recordings then aren't written, nor a withdrawal confirmed.
import ./seats { InterviewId }
import ./stamps { Stamp }
import ./state { State, Wav, WavFile }
import ./timeline { Layout }
import ./wav_contents { Contents }

// ## What the stamps say

// A WAV and its stamp, which is none if the file isn't there.
pub data Sighting { wav: Wav, stamp: Stamp? }

// An interview's three WAVs as they were just seen, beside what's saved.
pub data Survey { id: InterviewId, saved: Frozen<State>, sightings: List<Sighting> }

fn Survey.has_left_wavs(self) -> Bool { @saved.has_left_wavs(@id) }

// This goes through every mark, so it's asked last.
fn Survey.has_withdrawal(self) -> Bool { @saved.has_withdrawal(@id) }

// Moving a WAV away counts only if it was left.
fn Survey.is_changed(self, seen: Sighting) -> Bool {
  known = @saved.wav_file(@id, seen.wav) else WavFile { stamp: none }
  seen.stamp != known.stamp and (seen.stamp is not none or known.is_left)
}

fn Survey.has_change(self) -> Bool { @sightings.any(seen => @is_changed(seen)) }

fn Survey.is_suspect(self, seen: Sighting) -> Bool {
  was_edited = @saved.wav_file(@id, seen.wav)?.is_edited == true
  @is_changed(seen) or (seen.stamp is not none and was_edited)
}

fn Survey.is_trusted(self, seen: Sighting) -> Bool {
  not @is_suspect(seen) and not @has_left_wavs()
}

// Whether a change has to be reviewed now. Any other waits until a check finds damage.
pub fn Survey.has_urgent_change(self) -> Bool {
  @has_change() and (@has_left_wavs() or @has_withdrawal())
}

// Whether withdrawn words may be somewhere other than where the relay put them, or erasing them
// may cost the only copy of other sound.
pub fn Survey.is_unsafe_to_erase(self) -> Bool {
  @has_left_wavs() or (@sightings.any(seen => @is_suspect(seen)) and @has_withdrawal())
}

// ## What the contents say

// A trusted WAV matters only if it may have sound that has just been found damaged elsewhere.
pub fn Survey.needs_reading(self, seen: Sighting, has_new_damage: Bool) -> Bool {
  seen.stamp is not none and (has_new_damage or not @is_trusted(seen))
}

// Whether together.wav has the layout that it was just read by. An only copy can't be compared with
// anything. So the rest of the file has to show that nothing has moved, or else nobody may have
// touched it. `has_shape` is whether its header and length are right, and matters only then.
pub fn Survey.fits_layout(self, seen: Sighting, contents: Contents, has_shape: Bool) -> Bool {
  is_in_place =
    not contents.has_only_copy or (has_shape and (contents.has_match or not @is_suspect(seen)))
  is_in_place and not contents.has_other_sound
}

// What a review has found out about one WAV.
pub data Evidence {
  seen: Sighting,
  has_new_damage: Bool,              // in a track that belongs in it
  contents: Contents = Contents {},  // nothing, if it wasn't read
  layout: Layout? = none,            // the one that fits, if it's together.wav
}

// An edit can keep a file's size and date. A speaker's WAV has checksums to prove that, so even a
// trusted one counts as edited where that's the only copy. together.wav has none.
fn Survey.is_edited(self, file: Evidence) -> Bool {
  is_trusted = @is_trusted(file.seen)
  match file.seen.wav {
    :historian | :elder =>
      file.contents.has_other_sound and (file.contents.has_only_copy or not is_trusted)
    :together => file.seen.stamp is not none and file.layout is none and not is_trusted
  }
}

// Whether it may have the sound of a damaged frame anywhere, and in any form.
fn Survey.may_be_edited_copy(self, file: Evidence) -> Bool {
  if @is_edited(file) { return file.contents.has_only_copy or file.has_new_damage }

  // One voice of together.wav could have been edited with nothing to show it.
  file.seen.wav is :together and file.contents.has_unmatched_voice and @is_suspect(file.seen)
}

// ## The verdict

// How withdrawn words are taken out of a WAV. together.wav is removed if they can't be found in
// it by any of the layouts.
pub type Mending = erase_in_place(List<Layout>) | replace

pub data Verdict { seen: Sighting, is_edited: Bool, is_left: Bool, mending: Mending? }

// An only copy isn't kept if the WAVs have merely lost sound, which counts as damage. That's so
// unless the change comes after a withdrawal, or some WAV is edited or was already left.
fn Survey.keeps_only_copies(self, evidence: [Evidence], is_first_withdrawal: Bool) -> Bool {
  @has_left_wavs()
    or evidence.any(file => @may_be_edited_copy(file))
    or (not is_first_withdrawal and @has_change() and @has_withdrawal())
}

// A passage can't be found in an edited WAV, so after a withdrawal that goes unless it's left.
fn Survey.mending(self, file: Evidence, is_left: Bool) -> Mending? {
  if @is_edited(file) {
    if is_left or not @has_withdrawal() { return none }
    return if file.seen.wav is :together { :erase_in_place([]) } else { :replace }
  }

  if not file.contents.has_withdrawn_words { return none }
  if @is_trusted(file.seen) { return :erase_in_place(@saved.written_layouts(@id)) }
  :erase_in_place(if file.layout is some(layout) { [layout] } else { [] })
}

// Says what becomes of each WAV. One is left if it may be an edited only copy, or if it has an only
// copy and those are being kept.
pub fn Survey.judge(self, evidence: [Evidence], is_first_withdrawal: Bool) -> List<Verdict> {
  keeps_only_copies = @keeps_only_copies(evidence, is_first_withdrawal)
  evidence.map(file => {
    is_left = @may_be_edited_copy(file) or (file.contents.has_only_copy and keeps_only_copies)
    Verdict {
      seen: file.seen,
      is_edited: @is_edited(file),
      is_left,
      mending: @mending(file, is_left),
    }
  })
}

// Writes the finished files, once an interview is over.
part of keeper

// Reviews the WAVs and checks the sound, until neither has news for the other. The checks come
// last, since only they take back a frame that has come back meanwhile.
fn Keeper.settle_sound(self, id: InterviewId) {
  if has_damaged_frames(id) or @is_unsafe_to_erase(id) { @review(id) }
  while seats.both(id).map(seat => @check(seat)).has(:needs_review) { @review(id) }
}

fn Keeper.write_files(self, id: InterviewId) {
  change_even_if_full(state => state.begin_writing(id))
  @recordings.write(id, database.state(), (wav, stamp) => {
    change_even_if_full(state => state.note_wav_file(id, wav, WavFile { stamp }))
  }) catch error.Error(failure) {
    request_checks(id)  // If it came upon damage, the old report can't wait for the next try.
    fail failure
  }
}

// Returns a withdrawn passage that isn't silent in the files. An old WAV that's put back just as a
// new one is saved would be taken for the relay's own.
fn Keeper.find_withdrawn_words(self, id: InterviewId) -> (Seat, Span)? {
  for seat in seats.both(id) {
    for passage in database.state().withdrawn(seat) {
      if not @recordings.are_silent_in(seat, passage, database.state()) { return (seat, passage) }
    }
  }

  none
}

fn Keeper.publish(self, id: InterviewId) {
  // A withdrawal has to be able to find its passage in the new together.wav, even after a crash.
  claim before Recordings.write(_, _, _, _) { state.State.begin_writing(_, id) called }

  // A late file is the only safe copy of its frames until then.
  claim before SoundFiles.remove(files, _) {
    files == @recordings.late and Recordings.write(_, id, _, _) returned _
  }

  // The files aren't written while one is left, or without a look for the damaged frames.
  claim before Recordings.write(_, _, _, _) {
    last has_left_wavs(id) returned false
      and (Keeper.review(_, id, _) returned _ or has_damaged_frames(id) returned false)
  }

  @settle_sound(id)
  if has_left_wavs(id) { return change(state => state.finish(id)) }
  if not Relay.is_over(id, @clock.now()) { return }  // A device may have a frame that was damaged.

  @write_files(id)
  if @find_withdrawn_words(id) is some((seat, passage)) { return Relay.erase_again(seat, passage) }

  for seat in seats.both(id) { @recordings.late.remove(seat) }
  change(state => state.finish(id))
  log(id, "its recordings are written")
}

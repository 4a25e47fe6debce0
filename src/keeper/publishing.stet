// Writes the finished files, once an interview is over.
part of keeper

fn Keeper.publish(self, id: InterviewId) {
  // A withdrawal has to be able to find its passage in the new together.wav, even after a crash.
  claim before Recordings.write(_, _, _, _) { state.State.begin_writing(_, id) called }

  // A late file is the only safe copy of its frames until then.
  claim before SoundFiles.remove(files, _) {
    files == @recordings.late and Recordings.write(_, id, _, _) returned _
  }

  // The files aren't written while one is left, or without a look for the frames that are lost.
  claim before Recordings.write(_, _, _, _) {
    last has_left_wavs(id) returned false
      and (Keeper.review(_, id, _) returned _ or has_damaged_frames(id) returned false)
  }

  // The checks come last, since only they take back a frame that has come back meanwhile.
  if has_damaged_frames(id) or @is_unsafe_to_erase(id) { @review(id) }
  while Role.all.map(role => @check(Seat { interview: id, role })).has(true) { @review(id) }

  if has_left_wavs(id) { return change(state => state.finish(id)) }

  if not Relay.is_over(id, @clock.now()) { return }  // A device may have a frame that was lost.
  change_even_if_full(state => state.begin_writing(id))

  @recordings.write(id, database.state(), (wav, stamp) => {
    change_even_if_full(state => state.note_wav_file(id, wav, WavFile { stamp }))
  }) catch error.Error(failure) {
    // If it came upon a loss, the old report can't wait for the next try.
    for role in Role.all { Relay.request_check(Seat { interview: id, role }) }
    fail failure
  }

  // An old WAV that's put back just as a new one is saved would be taken for the relay's own.
  for role in Role.all {
    seat = Seat { interview: id, role }
    for passage in database.state().withdrawn(seat) {
      if not @recordings.are_silent_in(seat, passage, database.state()) {
        return Relay.erase_again(seat, passage)
      }
    }
  }

  for role in Role.all { @recordings.late.remove(Seat { interview: id, role }) }

  change(state => state.finish(id))
  log(id, "its recordings are written")
}

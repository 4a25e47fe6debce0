// Has the finished WAVs reviewed, and saves what became of each.
part of keeper

// The store is read last, since the relay may note a write of its own while the stamps are read.
fn Keeper.survey(self, id: InterviewId) -> Survey {
  sightings = @recordings.sightings(id)
  Survey { id, saved: database.state(), sightings }
}

fn Keeper.is_unsafe_to_erase(self, id: InterviewId) -> Bool { @survey(id).is_unsafe_to_erase() }

fn Keeper.log_left_wavs(self, id: InterviewId) {
  for wav in database.state().left_wavs(id) {
    path = @recordings.path_of(id, wav).display()
    log(
      id,
      "{path} may be the only copy of some sound, so it's left, and no withdrawal is confirmed",
    )
  }
}

fn Keeper.review(self, id: InterviewId, is_first_withdrawal: Bool = false) {
  saved = database.state()
  review = @recordings.review(id, saved, is_first_withdrawal, (seat, findings) => {
    attempt(id, () => @retract_report(seat, findings))  // The withdrawn words can't wait for this.
  })

  known = Map.of_pairs(Wav.all.filter_map(wav => some((wav, try saved.wav_file(id, wav)))))

  // Data from before WAV stamps has none, and its recordings aren't written again just for that.
  is_stale = review.has_mended or not known.is_empty()
  change_even_if_full(state => {
    for wav in Wav.all { state.note_wav_file(id, wav, review.files[wav]) }

    if not state.has_left_wavs(id) {
      state.settle_damage(id)
      if is_stale { state.reopen(id) }
    }
  })

  if review.files != known { @log_left_wavs(id) }
  request_checks(id)
}

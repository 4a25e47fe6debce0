// Checks the saved sound for damage, and has the finished WAVs reviewed.
part of keeper

fn log_damage(sound: SavedSound, check: SoundCheck, was_damaged: Bool) {
  if check.sound_file_lacks > 0 and not was_damaged {
    path = sound.sound_file.path.display()
    copied = check.sound_file_lacks - check.findings.count(finding => finding is :damaged)
    Log.line(
      "{path} has lost {check.sound_file_lacks} of its frames, and there are copies of {copied} of those"
    )
  }

  if check.is_wav_damaged {
    Log.line("{sound.wav.path.display()} lacks frames that the sound file has lost")
  }
}

// Removes a report that these findings make untrue, even if the disk is too full to note anything.
fn Keeper.retract_report(self, seat: Seat, findings: [Finding]) {
  claim if succeeds and findings.has(:damaged) {
    Recordings.remove_report_if_untrue(_, seat, findings, _) returned _
  }

  if not findings.has(:damaged) { return }
  id = seat.interview
  @recordings.remove_report_if_untrue(seat, findings, () => {
    change_even_if_full(state => state.reopen(id)) catch e { log(id, "{e}") }
  })
}

// Reads all of a track's saved sound, and brings its marks into line with what's there. Returns
// whether that calls for a review.
fn Keeper.check(self, seat: Seat) -> Bool {
  // The relay goes only by a check that read everything. It takes the losses at once, and the rest
  // only when the findings are saved.
  claim before Relay.note_damage(noted_seat, noted) {
    noted_seat == seat and last SavedSound.check returned found and found.findings == noted
  }

  claim before Relay.note_checked(noted_seat, noted) {
    noted_seat == seat
      and last SavedSound.check returned found
      and found.findings == noted
      and last saved_state.Database.change returned _
      and (not noted.has(:damaged) or Relay.note_damage(seat, noted) called)
  }

  // The report is dealt with before a loss can be in a receipt.
  claim before Relay.note_checked(_, noted) { Keeper.retract_report(_, seat, noted) returned _ }

  if database.state().head(seat) is none { return false }
  Relay.begin_check(seat)
  known = database.state().sound_file(seat)
  is_replaced = known is some(file) and file.is_replaced_by(@sounds.stamp(seat))

  // The file may have been put back from a copy that's older than a withdrawal.
  withdrawn = database.state().withdrawn(seat)
  if not withdrawn.is_empty() {
    @sounds.erase(seat, withdrawn)
    @recordings.late.erase(seat, withdrawn)
  }

  stamp = @sounds.stamp(seat)
  sound = @recordings.sound(database.state(), seat)
  check = cores.without_blocking(() => sound.check())
  if check.findings.has(:damaged) { Relay.note_damage(seat, check.findings) }
  @retract_report(seat, check.findings)
  if database.state().is_unfinished(seat.interview) or sound.has_found_any_again(check.findings) {
    @recordings.copy_late_frames(seat, sound)
  }

  change_even_if_full(state => {
    if is_replaced { state.reopen(seat.interview) }
    state.note_findings(seat, check.findings)
    state.note_sound_file(seat, SoundFile { stamp, is_damaged: check.sound_file_lacks > 0 })
  })

  log_damage(sound, check, was_damaged: known?.is_damaged == true)
  Relay.note_checked(seat, check.findings)

  // A loss may be a reason to leave a WAV, and sound that's back may end that.
  if has_left_wavs(seat.interview) {
    sound.has_found_any_again(check.findings)
  } else {
    sound.has_new_damage(0, check.findings)
  }
}

// A change that the relay didn't make is checked at once, while the device may still have the
// frames.
fn Keeper.check_if_due(self, seat: Seat) {
  if Relay.awaits_check(seat) or @sounds.stamp(seat) != database.state().sound_file(seat)?.stamp {
    if @check(seat) { @review(seat.interview) }
  }
}

// The store is read last, since the relay may note a write of its own while the stamps are read.
fn Keeper.survey(self, id: InterviewId) -> Survey {
  sightings = @recordings.sightings(id)
  Survey { id, saved: database.state(), sightings }
}

fn Keeper.is_unsafe_to_erase(self, id: InterviewId) -> Bool { @survey(id).is_unsafe_to_erase() }

fn Keeper.log_left_wavs(self, id: InterviewId) {
  for wav in database.state().left_wavs(id) {
    path = @recordings.path_of(id, wav).display()
    log(
      id,
      "{path} may be the only copy of some sound, so it's left, and no withdrawal is confirmed",
    )
  }
}

fn Keeper.review(self, id: InterviewId, is_first_withdrawal: Bool = false) {
  saved = database.state()
  review = @recordings.review(id, saved, is_first_withdrawal, (seat, findings) => {
    attempt(id, () => @retract_report(seat, findings))  // The withdrawn words can't wait for this.
  })

  known = Map.of_pairs(Wav.all.filter_map(wav => some((wav, try saved.wav_file(id, wav)))))

  // An earlier version kept no stamps, and its recordings aren't written again just for that.
  is_stale = review.has_mended or not known.is_empty()
  change_even_if_full(state => {
    for wav in Wav.all { state.note_wav_file(id, wav, review.files[wav]) }

    if not state.has_left_wavs(id) {
      state.settle_damage(id)
      if is_stale { state.reopen(id) }
    }
  })

  if review.files != known { @log_left_wavs(id) }
  for role in Role.all { Relay.request_check(Seat { interview: id, role }) }
}

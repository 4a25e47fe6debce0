// Checks the saved sound for damage, and acts on what it finds.
part of keeper

fn log_damage(sound: SavedSound, check: SoundCheck, was_damaged: Bool) {
  if check.sound_file_lacks > 0 and not was_damaged {
    (path, count) = (sound.sound_file.path.display(), check.sound_file_lacks)
    copied = count - check.findings.count(finding => finding is :damaged)
    Log.line("{path} has lost {count} of its frames, and there are copies of {copied} of those")
  }

  if check.is_wav_damaged {
    Log.line("{sound.wav.path.display()} lacks frames that the sound file has lost")
  }
}

// Removes a report that these findings make untrue, even if the disk is too full to note anything.
fn Keeper.retract_report(self, seat: Seat, findings: [Finding]) {
  claim if succeeds and findings.has(:damaged) {
    Recordings.remove_report_if_untrue(_, seat, findings, _) returned _
  }

  if not findings.has(:damaged) { return }
  id = seat.interview
  @recordings.remove_report_if_untrue(seat, findings, () => {
    change_even_if_full(state => state.reopen(id)) catch e { log(id, "{e}") }
  })
}

// A sound file or a late file may have been put back from a copy that's older than a withdrawal.
fn Keeper.erase_all_withdrawn(self, seat: Seat) {
  withdrawn = database.state().withdrawn(seat)
  if withdrawn.is_empty() { return }
  @sounds.erase(seat, withdrawn)
  @recordings.late.erase(seat, withdrawn)
}

// Neither the devices nor the report can wait until the findings are saved, which may fail.
fn Keeper.announce_damage(self, seat: Seat, findings: [Finding]) {
  if findings.has(:damaged) { Relay.note_damage(seat, findings) }
  @retract_report(seat, findings)
}

// A WAV may never have had a frame if it's waiting to be written again, or the frame is just back.
fn Keeper.copy_late_frames_if_due(self, seat: Seat, sound: SavedSound, findings: [Finding]) {
  if database.state().is_unfinished(seat.interview) or sound.has_found_any_again(findings) {
    @recordings.copy_late_frames(seat, sound)
  }
}

// A sound file that someone has replaced has the recordings written again, whatever was found.
fn save_check(seat: Seat, check: SoundCheck, stamp: Stamp?, is_replaced: Bool) {
  change_even_if_full(state => {
    if is_replaced { state.reopen(seat.interview) }
    state.note_findings(seat, check.findings)
    state.note_sound_file(seat, SoundFile { stamp, is_damaged: check.sound_file_lacks > 0 })
  })
}

type Outcome = settled | needs_review

// New damage may be a reason to leave a WAV, and sound that's back may end that.
fn outcome_of(id: InterviewId, sound: SavedSound, findings: [Finding]) -> Outcome {
  is_news = if has_left_wavs(id) {
    sound.has_found_any_again(findings)
  } else {
    sound.has_new_damage(0, findings)
  }

  if is_news { :needs_review } else { :settled }
}

// Reads all of a track's saved sound, and brings its marks into line with what's there.
fn Keeper.check(self, seat: Seat) -> Outcome {
  // The relay goes only by a check that read everything. It takes the damage at once, and the rest
  // only when the findings are saved.
  claim before Relay.note_damage(noted_seat, noted) {
    noted_seat == seat and last SavedSound.check returned found and found.findings == noted
  }

  claim before Relay.note_checked(noted_seat, noted) {
    noted_seat == seat
      and last SavedSound.check returned found
      and found.findings == noted
      and last saved_state.Database.change returned _
      and (not noted.has(:damaged) or Relay.note_damage(seat, noted) called)
  }

  // The report is dealt with before damage can be in a receipt.
  claim before Relay.note_checked(_, noted) { Keeper.retract_report(_, seat, noted) returned _ }

  if database.state().head(seat) is none { return :settled }
  Relay.begin_check(seat)
  known = database.state().sound_file(seat)
  is_replaced = known is some(file) and file.is_replaced_by(@sounds.stamp(seat))
  @erase_all_withdrawn(seat)

  stamp = @sounds.stamp(seat)
  sound = @recordings.sound(database.state(), seat)
  check = cores.without_blocking(() => sound.check())

  @announce_damage(seat, check.findings)
  @copy_late_frames_if_due(seat, sound, check.findings)
  save_check(seat, check, stamp, is_replaced)
  log_damage(sound, check, was_damaged: known?.is_damaged == true)
  Relay.note_checked(seat, check.findings)
  outcome_of(seat.interview, sound, check.findings)
}

// A change that the relay didn't make is checked at once, while the device may still have the
// frames.
fn Keeper.check_if_due(self, seat: Seat) {
  if Relay.awaits_check(seat) or @sounds.stamp(seat) != database.state().sound_file(seat)?.stamp {
    if @check(seat) is :needs_review { @review(seat.interview) }
  }
}

fn request_checks(id: InterviewId) {
  for seat in seats.both(id) { Relay.request_check(seat) }
}

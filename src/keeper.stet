// Does all of an interview's work on disk, on a core of its own, so that the conversation never
// waits for it. Each step can be repeated after a failure.
import cores
import error
import io
import tasks
import server/rules
import server/saved_state
import ./confirmations { Confirmation, Confirmations, confirmation_moved }
import ./frames { Span }
import ./leaving { Survey }
import ./recordings { Recordings }
import ./relay { Relay }
import ./relay_clock { RelayClock }
import ./saved_sound { SavedSound, SoundCheck }
import ./seats { InterviewId, Role, Seat }
import ./sound_files { SoundFiles }
import ./state { SoundFile, Wav, WavFile, database }
import ./track { Finding }

const save_interval = 1s

const publish_retry_interval = 1m

const sweep_interval = 10s

const shutdown_timeout = 4s

const max_verifications = 16

// Opens the interviews whose work the last run left undone.
pub fn resume(now: Moment) {
  for id in database.state().unfinished_interviews() { Relay.load(id, now) }
}

pub type Keeper { sounds: SoundFiles, recordings: Recordings, clock: RelayClock }

pub fn Keeper.new(data: Path, clock: RelayClock) -> Keeper {
  sounds = SoundFiles { folder: "{data}/sound" }
  late = SoundFiles { folder: "{data}/late" }
  recordings = Recordings { folder: "{data}/recordings", sounds, late }
  io.make_folders(sounds.folder)
  io.make_folders(recordings.folder)
  Keeper { sounds, recordings, clock }
}

fn log(id: InterviewId, line: LogLine) { Log.line("interview {seats.interview_name(id)}: {line}") }

fn may_have_report(id: InterviewId) -> Bool { database.state().has_begun_writing(id) }

fn has_left_wavs(id: InterviewId) -> Bool { database.state().has_left_wavs(id) }

fn has_damaged_frames(id: InterviewId) -> Bool { database.state().has_damaged_frames(id) }

fn Keeper.save(self, seat: Seat) {
  // A frame is marked only once its sound is written, and counts as saved only once it's marked.
  claim before saved_state.Database.change(_, _, _) {
    last Relay.unsaved returned some(waiting)
      and SoundFiles.write(@sounds, seat, waiting.frames) returned _
      and (SoundFiles.write(@recordings.late, seat, waiting.frames) returned _
        or last may_have_report(seat.interview) returned false)
  }

  claim before Relay.note_saved(noted_seat, noted) {
    noted_seat == seat
      and last Relay.unsaved returned waiting
      and waiting == noted
      and saved_state.Database.change returned _
  }

  batch = Relay.unsaved(seat) else return
  before = @sounds.stamp(seat)
  @sounds.write(seat, batch.frames)
  after = @sounds.stamp(seat)
  if may_have_report(seat.interview) { @recordings.late.write(seat, batch.frames) }

  database.change(rules.no_caller(), (state, _) => {
    state.hold(seat, batch.head, batch.frames)
    state.add_readings(seat, batch.readings)
    state.note_write(seat, before, after)
  })

  Relay.note_saved(seat, batch)
}

fn log_damage(sound: SavedSound, check: SoundCheck, was_damaged: Bool) {
  if check.sound_file_lacks > 0 and not was_damaged {
    path = sound.sound_file.path.display()
    copied = check.sound_file_lacks - check.findings.count(finding => finding is :damaged)
    Log.line(
      "{path} has lost {check.sound_file_lacks} of its frames, and there are copies of {copied} of those"
    )
  }

  if check.is_wav_damaged {
    Log.line("{sound.wav.path.display()} lacks frames that the sound file has lost")
  }
}

// The store is read last, since the relay may note a write of its own while the stamps are read.
fn Keeper.survey(self, id: InterviewId) -> Survey {
  sightings = @recordings.sightings(id)
  Survey { id, saved: database.state(), sightings }
}

fn Keeper.is_unsafe_to_erase(self, id: InterviewId) -> Bool { @survey(id).is_unsafe_to_erase() }

fn Keeper.log_left_wavs(self, id: InterviewId) {
  for wav in database.state().left_wavs(id) {
    path = @recordings.path_of(id, wav).display()
    log(
      id,
      "{path} may be the only copy of some sound, so it's left, and no withdrawal is confirmed",
    )
  }
}

fn reopen(id: InterviewId) {
  database.change(rules.no_caller(), (state, tx) => {
    tx.allow_when_full()
    state.reopen(id)
  })
}

// Removes a report that these findings make untrue, even if the disk is too full to note anything.
fn Keeper.retract_report(self, seat: Seat, findings: [Finding]) {
  claim if succeeds and findings.has(:damaged) {
    Recordings.remove_report_if_untrue(_, seat, findings, _) returned _
  }

  if not findings.has(:damaged) { return }
  id = seat.interview
  @recordings.remove_report_if_untrue(seat, findings, () => reopen(id) catch e { log(id, "{e}") })
}

fn Keeper.review(self, id: InterviewId, is_first_withdrawal: Bool = false) {
  saved = database.state()
  review = @recordings.review(id, saved, is_first_withdrawal, (seat, findings) => {
    attempt(id, () => @retract_report(seat, findings))  // The withdrawn words can't wait for this.
  })

  known = Map.of_pairs(Wav.all.filter_map(wav => some((wav, try saved.wav_file(id, wav)))))

  // An earlier version kept no stamps, and its recordings aren't written again just for that.
  is_stale = review.has_mended or not known.is_empty()
  database.change(rules.no_caller(), (state, tx) => {
    tx.allow_when_full()
    for wav in Wav.all { state.note_wav_file(id, wav, review.files[wav]) }

    if not state.has_left_wavs(id) {
      state.settle_damage(id)
      if is_stale { state.reopen(id) }
    }
  })

  if review.files != known { @log_left_wavs(id) }
  for role in Role.all { Relay.request_check(Seat { interview: id, role }) }
}

// Reads all of a track's saved sound, and brings its marks into line with what's there. Returns
// whether that calls for a review.
fn Keeper.check(self, seat: Seat) -> Bool {
  // The relay goes only by a check that read everything. It takes the losses at once, and the rest
  // only when the findings are saved.
  claim before Relay.note_damage(noted_seat, noted) {
    noted_seat == seat and last SavedSound.check returned found and found.findings == noted
  }

  claim before Relay.note_checked(noted_seat, noted) {
    noted_seat == seat
      and last SavedSound.check returned found
      and found.findings == noted
      and last saved_state.Database.change returned _
      and (not noted.has(:damaged) or Relay.note_damage(seat, noted) called)
  }

  // The report is dealt with before a loss can be in a receipt.
  claim before Relay.note_checked(_, noted) { Keeper.retract_report(_, seat, noted) returned _ }

  if database.state().head(seat) is none { return false }
  Relay.begin_check(seat)
  known = database.state().sound_file(seat)
  is_replaced = known is some(file) and file.is_replaced_by(@sounds.stamp(seat))

  // The file may have been put back from a copy that's older than a withdrawal.
  withdrawn = database.state().withdrawn(seat)
  if not withdrawn.is_empty() {
    @sounds.erase(seat, withdrawn)
    @recordings.late.erase(seat, withdrawn)
  }

  stamp = @sounds.stamp(seat)
  sound = @recordings.sound(database.state(), seat)
  check = cores.without_blocking(() => sound.check())
  if check.findings.has(:damaged) { Relay.note_damage(seat, check.findings) }
  @retract_report(seat, check.findings)
  if database.state().is_unfinished(seat.interview) or sound.has_found_any_again(check.findings) {
    @recordings.copy_late_frames(seat, sound)
  }

  database.change(rules.no_caller(), (state, tx) => {
    tx.allow_when_full()
    if is_replaced { state.reopen(seat.interview) }
    state.note_findings(seat, check.findings)
    state.note_sound_file(seat, SoundFile { stamp, is_damaged: check.sound_file_lacks > 0 })
  })

  log_damage(sound, check, was_damaged: known?.is_damaged == true)
  Relay.note_checked(seat, check.findings)

  // A loss may be a reason to leave a WAV, and sound that's back may end that.
  if has_left_wavs(seat.interview) {
    sound.has_found_any_again(check.findings)
  } else {
    sound.has_new_damage(0, check.findings)
  }
}

// A change that the relay didn't make is checked at once, while the device may still have the
// frames.
fn Keeper.check_if_due(self, seat: Seat) {
  if Relay.awaits_check(seat) or @sounds.stamp(seat) != database.state().sound_file(seat)?.stamp {
    if @check(seat) { @review(seat.interview) }
  }
}

// Takes passages that are saved as withdrawn out of the finished files. While some WAV is left,
// the review silences them only where that costs nothing.
fn Keeper.erase_from_finished(self, seat: Seat, passages: [Span], is_first_withdrawal: Bool) {
  claim if succeeds {
    Recordings.erase(_, seat, passages, _) returned _
      or last has_left_wavs(seat.interview) returned true
  }

  id = seat.interview
  if @is_unsafe_to_erase(id) { @review(id, is_first_withdrawal) }
  if has_left_wavs(id) { return }
  @recordings.erase(seat, passages, database.state())
  sightings = @recordings.sightings(id)
  database.change(rules.no_caller(), (state, tx) => {
    tx.allow_when_full()
    for seen in sightings.filter(seen => seen.wav.roles().has(seat.role)) {
      state.note_wav_file(id, seen.wav, WavFile { stamp: seen.stamp })
    }
  })
}

// The marks are saved first, or a crash could leave an erased frame that counts as held.
fn Keeper.erase(self, seat: Seat) {
  // A store that's too full for new frames still takes a withdrawal.
  claim before state.State.withdraw(_, _, _, _) { saved_state.Tx.allow_when_full called }
  claim before SoundFiles.erase(_, _, _) { saved_state.Database.change returned _ }

  // Passages count as erased only once they're out of the sound file, the late file and the
  // finished files.
  claim before Relay.note_erased(noted_seat, count) {
    noted_seat == seat
      and [@sounds, @recordings.late].all(files => {
        any SoundFiles.erase(erased_files, erased_seat, erased) returned _ {
          erased_files == files and erased_seat == seat and erased.size == count
        }
      })
      and any Keeper.erase_from_finished(_, erased_seat, erased, _) returned _ {
        erased_seat == seat and erased.size == count
      }
  }

  (head, passages) = Relay.unerased(seat) else return
  is_first_withdrawal = not database.state().has_withdrawal(seat.interview)
  database.change(rules.no_caller(), (state, tx) => {
    tx.allow_when_full()
    state.withdraw(seat, head, passages)
  })

  before = @sounds.stamp(seat)
  @sounds.erase(seat, passages)
  after = @sounds.stamp(seat)
  @recordings.late.erase(seat, passages)
  @erase_from_finished(seat, passages, is_first_withdrawal)
  Relay.note_erased(seat, passages.size)
  database.change(rules.no_caller(), (state, tx) => {
    tx.allow_when_full()
    state.note_write(seat, before, after)
  })
}

fn Keeper.publish(self, id: InterviewId) {
  // A withdrawal has to be able to find its passage in the new together.wav, even after a crash.
  claim before Recordings.write(_, _, _, _) { state.State.begin_writing(_, id) called }

  // A late file is the only safe copy of its frames until then.
  claim before SoundFiles.remove(files, _) {
    files == @recordings.late and Recordings.write(_, id, _, _) returned _
  }

  // The files aren't written while one is left, or without a look for the frames that are lost.
  claim before Recordings.write(_, _, _, _) {
    last has_left_wavs(id) returned false
      and (Keeper.review(_, id, _) returned _ or has_damaged_frames(id) returned false)
  }

  // The checks come last, since only they take back a frame that has come back meanwhile.
  if has_damaged_frames(id) or @is_unsafe_to_erase(id) { @review(id) }
  while Role.all.map(role => @check(Seat { interview: id, role })).has(true) { @review(id) }

  if has_left_wavs(id) {
    return database.change(rules.no_caller(), (state, _) => state.finish(id))
  }

  if not Relay.is_over(id, @clock.now()) { return }  // A device may have a frame that was lost.
  database.change(rules.no_caller(), (state, tx) => {
    tx.allow_when_full()
    state.begin_writing(id)
  })

  @recordings.write(id, database.state(), (wav, stamp) => {
    database.change(rules.no_caller(), (state, tx) => {
      tx.allow_when_full()
      state.note_wav_file(id, wav, WavFile { stamp })
    })
  }) catch error.Error(failure) {
    // If it came upon a loss, the old report can't wait for the next try.
    for role in Role.all { Relay.request_check(Seat { interview: id, role }) }
    fail failure
  }

  // An old WAV that's put back just as a new one is saved would be taken for the relay's own.
  for role in Role.all {
    seat = Seat { interview: id, role }
    for passage in database.state().withdrawn(seat) {
      if not @recordings.are_silent_in(seat, passage, database.state()) {
        return Relay.erase_again(seat, passage)
      }
    }
  }

  for role in Role.all { @recordings.late.remove(Seat { interview: id, role }) }

  database.change(rules.no_caller(), (state, _) => state.finish(id))
  log(id, "its recordings are written")
}

// Logs a failure or a panic, which leaves the step to be tried again in the next round.
fn attempt(
  id: InterviewId,
  step: concurrent fn() fails io.Error | cores.Interrupted | error.Error,
) {
  tasks.isolated(step) catch e { log(id, "{e}") }
}

// Whether it has finished files that the store never heard of, which are better than any that the
// relay could make. Returns none if that can't be told.
fn Keeper.has_unknown_files(self, id: InterviewId) -> Bool? {
  if database.state().has_begun_writing(id) { return false }
  some(@recordings.has_files(id)) catch e {
    log(id, "{e}")
    none
  }
}

fn Keeper.catch_up(self, id: InterviewId) {
  for role in Role.all {
    seat = Seat { interview: id, role }
    attempt(id, () => @erase(seat))
    attempt(id, () => @save(seat))
  }
}

fn Keeper.attend(self, id: InterviewId) {
  // Nothing is saved, erased or checked, and so nothing confirmed, beside files that aren't known.
  claim before Keeper.catch_up(_, _) { last Keeper.has_unknown_files(_, id) returned some(false) }
  claim before Keeper.check(_, _) { last Keeper.has_unknown_files(_, id) returned some(false) }
  claim before Keeper.review(_, _, _) { last Keeper.has_unknown_files(_, id) returned some(false) }
  claim before Keeper.publish(_, _) { last Keeper.has_unknown_files(_, id) returned some(false) }

  var retry_at = @clock.now(), was_unknown = false
  while tasks.sleep(save_interval) is :woke {
    is_unknown = @has_unknown_files(id) else continue
    if is_unknown and not was_unknown {
      log(id, "the store has never heard of its finished files, so nothing is saved or confirmed")
    }

    was_unknown = is_unknown
    if is_unknown {
      if Relay.abandon_if_deserted(id, @clock.now(), database.state()) { return }
      continue
    }

    @catch_up(id)
    attempt(id, () => if @survey(id).has_urgent_change() { @review(id) })
    for role in Role.all {
      attempt(id, () => @check_if_due(Seat { interview: id, role }))
    }

    now = @clock.now()
    if not database.state().is_unfinished(id) {
      if Relay.close_if_idle(id, now, database.state()) { return }
    } else if now >= retry_at and Relay.is_over(id, now) {
      attempt(id, () => @publish(id))
      has_failed = database.state().is_unfinished(id) and Relay.is_over(id, @clock.now())
      if has_failed { retry_at = @clock.now() + publish_retry_interval }
    }
  }

  tasks.uncanceled(shutdown_timeout, () => if @has_unknown_files(id) == false { @catch_up(id) })
}

// Whether an erased passage is still in none of the files. If it's in one that nobody seems to have
// changed, it's erased again. Any other is left for a review.
fn Keeper.is_still_erased(self, seat: Seat, passage: Span) -> Bool {
  claim if succeeds and result {
    Recordings.are_silent_in(_, seat, passage, _) returned true
      and Keeper.is_unsafe_to_erase(_, seat.interview) returned false
  }

  is_silent = @recordings.are_silent_in(seat, passage, database.state())
  if @is_unsafe_to_erase(seat.interview) { return false }
  if not is_silent { Relay.erase_again(seat, passage) }
  is_silent
}

// This runs beside the interview's own task, so that it needn't wait for a writing of the files.
fn Keeper.verify(self, confirmation: Confirmation) {
  spec own_seat = confirmation.to.device.seat
  claim before Confirmations.approve(approved) {
    approved == confirmation
      and Keeper.is_still_erased(_, own_seat, confirmation.passage) returned true
  }

  seat = confirmation.to.device.seat
  is_erased = tasks.isolated(() => @is_still_erased(seat, confirmation.passage)) catch e {
    log(seat.interview, "{e}")
    false
  }

  if is_erased { Confirmations.approve(confirmation) } else { Confirmations.reject(confirmation) }
}

fn Keeper.keep_verifying(self) {
  tasks.workers<Confirmation>(
    max_tasks: max_verifications,
    () => confirmation_moved.wait_for_item(() => Confirmations.next_to_verify()),
    confirmation => @verify(confirmation),
  )
}

fn Keeper.has_replaced_sound(self, seat: Seat) -> Bool {
  stamp = @sounds.stamp(seat)
  if Relay.is_open(seat.interview) or database.state().head(seat) is none { return false }
  known = database.state().sound_file(seat) else {
    // An earlier version kept no stamps, and its recordings aren't written again just for that.
    database.change(rules.no_caller(), (state, _) => {
      if state.sound_file(seat) is none { state.note_sound_file(seat, SoundFile { stamp }) }
    })

    return false
  }

  known.is_replaced_by(stamp)
}

// Opens a closed interview, and waits for it to close, so that these never take more than one of
// the relay's places.
fn Keeper.visit(self, id: InterviewId) {
  if Relay.is_open(id) or not Relay.open(id, @clock.now()) { return }
  while Relay.is_open(id) and tasks.sleep(save_interval) is :woke {}
}

fn Keeper.reopen_if_replaced(self, id: InterviewId) {
  if Relay.is_open(id) or not database.state().has_begun_writing(id) { return }
  is_replaced = Role.all.any(role => @has_replaced_sound(Seat { interview: id, role }))
    or @survey(id).has_urgent_change()
  if is_replaced { @visit(id) }
}

fn Keeper.watch_closed_interviews(self) {
  for id in database.state().interviews() { @log_left_wavs(id) }

  // An earlier version kept an untrue report beside a left WAV.
  for id in database.state().interviews().filter(id => has_left_wavs(id)) {
    attempt(id, () => if @recordings.has_report(id) { @visit(id) })
  }

  loop {
    for id in database.state().interviews() {
      if tasks.is_canceled() { return }
      attempt(id, () => @reopen_if_replaced(id))
    }

    if tasks.sleep(sweep_interval) is not :woke { return }
  }
}

// Attends to each interview that's opened, until it's canceled.
pub fn Keeper.run(self) {
  // The owner may keep files of their own in any folder.
  claim never uses io.remove_tree

  // Nothing is confirmed without a look at the files.
  claim never uses Confirmations.approve except [Keeper.verify]

  // Only a withdrawal or a loss can cost a finished file.
  claim never uses io.remove except [
    Recordings.clear_half_written,
    Recordings.erase_from_together,
    Recordings.remove_report_if_untrue,
    SoundFiles.remove,
  ]

  tasks.cancel_when(
    () => tasks.workers<InterviewId>(
      max_tasks: tasks.unlimited,
      () => relay.interview_opened.wait_for_item(() => Relay.next_unattended()),
      id => @attend(id),
    ),
    () => {
      _ = tasks.all(() => @watch_closed_interviews(), () => @keep_verifying())
    },
  )
}

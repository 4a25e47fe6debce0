// Does all of an interview's work on disk, on a core of its own, so that the conversation never
// waits for it. Each step can be repeated after a failure. This file says when each is taken, and
// its parts have the steps.
part keeper/saving
part keeper/erasing
part keeper/checking
part keeper/reviewing
part keeper/publishing
part keeper/confirming
part keeper/sweeping

import cores
import error
import io
import tasks
import server/rules
import server/saved_state
import ./confirmations { Confirmation, Confirmations, confirmation_moved }
import ./frames { Span }
import ./leaving { Survey }
import ./recordings { Recordings }
import ./relay { Relay }
import ./relay_clock { RelayClock }
import ./saved_sound { SavedSound, SoundCheck }
import ./seats { InterviewId, Seat }
import ./sound_files { SoundFiles }
import ./stamps { Stamp }
import ./state { SoundFile, State, Wav, WavFile, database }
import ./track { Finding }

const save_interval = 1s
const publish_retry_interval = 1m
const shutdown_timeout = 4s

// Opens the interviews whose work the last run left undone.
pub fn resume(now: Moment) {
  for id in database.state().unfinished_interviews() { Relay.load(id, now) }
}

pub type Keeper { sounds: SoundFiles, recordings: Recordings, clock: RelayClock }

pub fn Keeper.new(data: Path, clock: RelayClock) -> Keeper {
  sounds = SoundFiles { folder: "{data}/sound" }
  late = SoundFiles { folder: "{data}/late" }
  recordings = Recordings { folder: "{data}/recordings", sounds, late }
  io.make_folders(sounds.folder)
  io.make_folders(recordings.folder)
  Keeper { sounds, recordings, clock }
}

fn log(id: InterviewId, line: LogLine) { Log.line("interview {seats.interview_name(id)}: {line}") }

fn change(edit_state: concurrent fn(edit State)) {
  database.change(rules.no_caller(), (state, _) => edit_state(edit state))
}

// For a small change that has to be saved even when the store takes no more frames.
fn change_even_if_full(edit_state: concurrent fn(edit State)) {
  database.change(rules.no_caller(), (state, tx) => {
    tx.allow_when_full()
    edit_state(edit state)
  })
}

fn has_begun_writing(id: InterviewId) -> Bool { database.state().has_begun_writing(id) }

fn has_left_wavs(id: InterviewId) -> Bool { database.state().has_left_wavs(id) }

fn has_damaged_frames(id: InterviewId) -> Bool { database.state().has_damaged_frames(id) }

// Logs a failure or a panic, which leaves the step to be tried again in the next round.
fn attempt(
  id: InterviewId,
  step: concurrent fn() fails io.Error | cores.Interrupted | error.Error,
) {
  tasks.isolated(step) catch e { log(id, "{e}") }
}

// Whether it has finished files that the store never heard of, which are better than any that the
// relay could make. Returns none if that can't be told.
fn Keeper.has_unknown_files(self, id: InterviewId) -> Bool? {
  if has_begun_writing(id) { return false }
  some(@recordings.has_files(id)) catch e {
    log(id, "{e}")
    none
  }
}

fn Keeper.catch_up(self, id: InterviewId) {
  for seat in seats.both(id) {
    attempt(id, () => @erase(seat))
    attempt(id, () => @save(seat))
  }
}

fn Keeper.attend(self, id: InterviewId) {
  // Nothing is saved, erased or checked, and so nothing confirmed, beside files that aren't known.
  claim before Keeper.catch_up(_, _) { last Keeper.has_unknown_files(_, id) returned some(false) }
  claim before Keeper.check(_, _) { last Keeper.has_unknown_files(_, id) returned some(false) }
  claim before Keeper.review(_, _, _) { last Keeper.has_unknown_files(_, id) returned some(false) }
  claim before Keeper.publish(_, _) { last Keeper.has_unknown_files(_, id) returned some(false) }

  var retry_at = @clock.now(), was_unknown = false
  while tasks.sleep(save_interval) is :woke {
    is_unknown = @has_unknown_files(id) else continue
    if is_unknown and not was_unknown {
      log(id, "the store has never heard of its finished files, so nothing is saved or confirmed")
    }

    was_unknown = is_unknown
    if is_unknown {
      if Relay.abandon_if_deserted(id, @clock.now(), database.state()) { return }
      continue
    }

    @catch_up(id)
    attempt(id, () => if @survey(id).has_urgent_change() { @review(id) })
    for seat in seats.both(id) { attempt(id, () => @check_if_due(seat)) }

    now = @clock.now()
    if not database.state().is_unfinished(id) {
      if Relay.close_if_idle(id, now, database.state()) { return }
    } else if now >= retry_at and Relay.is_over(id, now) {
      attempt(id, () => @publish(id))
      has_failed = database.state().is_unfinished(id) and Relay.is_over(id, @clock.now())
      if has_failed { retry_at = @clock.now() + publish_retry_interval }
    }
  }

  tasks.uncanceled(shutdown_timeout, () => if @has_unknown_files(id) == false { @catch_up(id) })
}

// Attends to each interview that's opened, until it's canceled.
pub fn Keeper.run(self) {
  // The owner may keep files of their own in any folder.
  claim never uses io.remove_tree

  // Nothing is confirmed without a look at the files.
  claim never uses Confirmations.approve except [Keeper.verify]

  // Only a withdrawal or damage can cost a finished file.
  claim never uses io.remove except [
    Recordings.clear_half_written,
    Recordings.erase_from_together,
    Recordings.remove_report_if_untrue,
    SoundFiles.remove,
  ]

  tasks.cancel_when(
    () => tasks.workers<InterviewId>(
      max_tasks: tasks.unlimited,
      () => relay.interview_opened.wait_for_item(() => Relay.next_unattended()),
      id => @attend(id),
    ),
    () => {
      _ = tasks.all(() => @watch_closed_interviews(), () => @keep_verifying())
    },
  )
}

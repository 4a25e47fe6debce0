// Does all of an interview's work on disk, in a task of its own, so that the conversation never
// waits for it. Each step can be repeated after a failure.
import cores
import error
import io
import tasks
import server/rules
import server/saved_state
import ./interview { Interview }
import ./recordings { Recordings }
import ./relay { Relay }
import ./relay_clock { RelayClock }
import ./seats { InterviewId, Role, Seat }
import ./sound_files { SoundFiles }
import ./speaker { Speaker }
import ./state { database }

const save_interval = 1s
const publish_retry_interval = 1m
const shutdown_timeout = 4s
const interview_opened = tasks.Notify.new()

fn load_speaker(seat: Seat, now: Moment) -> Speaker {
  saved = database.state()
  head = saved.head(seat) else return Speaker()
  var speaker = Speaker.restore(head, saved.track(seat))
  if saved.is_unfinished(seat.interview) { speaker.resume(now) }
  speaker
}

fn load(id: InterviewId, now: Moment) {
  Relay.add(Interview {
    id,
    historian: load_speaker(Seat { interview: id, role: :historian }, now),
    elder: load_speaker(Seat { interview: id, role: :elder }, now),
  })

  interview_opened.wake_all()
}

// Loads an interview, unless it's open already. Returns false if there's no room for it.
pub fn open(id: InterviewId, now: Moment) -> Bool {
  if Relay.is_open(id) { return true }
  if Relay.is_full() { return false }
  load(id, now)
  true
}

// Opens the interviews whose work the last run left undone.
pub fn resume(now: Moment) {
  for id in database.state().unfinished_interviews() { load(id, now) }
}

pub type Keeper { sounds: SoundFiles, recordings: Recordings, clock: RelayClock }

pub fn Keeper.new(data: Path, clock: RelayClock) -> Keeper {
  sounds = SoundFiles { folder: "{data}/sound" }
  recordings = Recordings { folder: "{data}/recordings", sounds }
  io.make_folders(sounds.folder)
  io.make_folders(recordings.folder)
  Keeper { sounds, recordings, clock }
}

fn Keeper.save(self, seat: Seat) {
  // A frame is marked only once its sound is written, and counts as saved only once it's marked.
  claim before saved_state.Database.change(_, _, _) {
    last Relay.unsaved returned some(waiting)
      and SoundFiles.write(_, seat, waiting.frames) returned _
  }

  claim before Relay.note_saved(noted_seat, noted) {
    noted_seat == seat
      and last Relay.unsaved returned waiting
      and waiting == noted
      and saved_state.Database.change returned _
  }

  batch = Relay.unsaved(seat) else return
  is_cut = @sounds.detect_cut(seat, database.state().held_end(seat))
  @sounds.write(seat, batch.frames)

  // What's said after a cut is still kept. The track's end isn't, which keeps the interview open.
  if is_cut and batch.head.has_stopped { fail @sounds.cut_error(seat) }
  database.change(rules.no_caller(), (state, _) => {
    state.hold(seat, batch.head, batch.frames)
    state.add_readings(seat, batch.readings)
  })

  Relay.note_saved(seat, batch)
}

// A device forgets its frames once it has a receipt, so from a track's end on its file is watched.
fn Keeper.check_sound(self, seat: Seat) {
  claim before Relay.note_checked(noted_seat, is_whole) {
    noted_seat == seat and if is_whole { SoundFiles.detect_cut(_, seat, _) returned false }
  }

  if database.state().head(seat)?.has_stopped != true { return }
  is_cut = @sounds.detect_cut(seat, database.state().held_end(seat)) catch e {
    Relay.note_checked(seat, false)
    fail e
  }

  Relay.note_checked(seat, not is_cut)
}

// The marks are saved first, or a crash could leave an erased frame that counts as held.
fn Keeper.erase(self, seat: Seat) {
  // A store that's too full for new frames still takes a withdrawal.
  claim before state.State.withdraw(_, _, _, _) { saved_state.Tx.allow_when_full called }
  claim before SoundFiles.erase(_, _, _) { saved_state.Database.change returned _ }

  // Passages count as erased only once they're overwritten, and the finished files are gone.
  claim before Relay.note_erased(noted_seat, count) {
    noted_seat == seat
      and any SoundFiles.erase(_, erased_seat, erased) returned _ {
        erased_seat == seat and erased.size == count
      }
      and Recordings.remove(_, seat.interview) returned _
  }

  (head, passages) = Relay.unerased(seat) else return
  database.change(rules.no_caller(), (state, tx) => {
    tx.allow_when_full()
    state.withdraw(seat, head, passages)
  })

  @sounds.erase(seat, passages)
  @recordings.remove(seat.interview)
  Relay.note_erased(seat, passages.size)
}

fn Keeper.publish(self, id: InterviewId) {
  @recordings.write(id, database.state())
  database.change(rules.no_caller(), (state, _) => state.finish(id))
  Log.line("interview {seats.interview_name(id)}: its recordings are written")
}

// Logs a failure or a panic, which leaves the step to be tried again in the next round.
fn attempt(
  id: InterviewId,
  step: concurrent fn() fails io.Error | cores.Interrupted | error.Error,
) {
  tasks.isolated(step) catch e { Log.line("interview {seats.interview_name(id)}: {e}") }
}

fn Keeper.catch_up(self, id: InterviewId) {
  for role in Role.all {
    seat = Seat { interview: id, role }
    attempt(id, () => @erase(seat))
    attempt(id, () => @save(seat))
    attempt(id, () => @check_sound(seat))
  }
}

fn Keeper.attend(self, id: InterviewId) {
  var retry_at = @clock.now()
  while tasks.sleep(save_interval) is :woke {
    @catch_up(id)
    now = @clock.now()
    if not database.state().is_unfinished(id) {
      if Relay.close_if_idle(id, now) { return }
    } else if now >= retry_at and Relay.is_over(id, now) {
      attempt(id, () => @publish(id))
      if database.state().is_unfinished(id) { retry_at = @clock.now() + publish_retry_interval }
    }
  }

  tasks.uncanceled(shutdown_timeout, () => @catch_up(id))
}

// Attends to each interview that's opened, until it's canceled.
pub fn Keeper.run(self) {
  // The owner may keep files of their own in any folder.
  claim never uses io.remove_tree

  tasks.workers<InterviewId>(
    max_tasks: tasks.unlimited,
    () => interview_opened.wait_for_item(() => Relay.next_unattended()),
    id => @attend(id),
  )
}

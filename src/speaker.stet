// One speaker's device and track, while their interview is open.
must only panic explicitly

import ./clocks { Reading }
import ./frames { Frame, FrameCount, FrameNumber, Sound, Span }
import ./long_gaps { LongGaps }
import ./messages { Refusal, Status }
import ./progress { Progress, Standing }
import ./recovery { Activity, Conditions, Recovery }
import ./seats { RecordingId }
import ./state { Head }
import ./track { Finding, Mark, Track }

// A device that has been silent for this long is sent nothing until it's heard again.
const connection_timeout = 10s

// After this long without a datagram the link is taken to be down, and to have no spare capacity.
const outage_timeout = 2s

// While the disk is this far behind, new frames are passed on but left missing, to be asked for
// later.
pub const max_unsaved_frames = 5 * 60 * frames.frames_per_second

// What to save of a track, with its frames in order.
pub data Batch { head: Head, frames: List<Frame>, readings: List<Reading> }

pub type Speaker {
  pub readonly recording: RecordingId? = none,  // none until a device has joined
  pub readonly track: Track = Track(),
  long_gaps: LongGaps = LongGaps(),
  probed_at: Moment? = none,  // when the latest probe that it answered was sent
  heard_at: Moment? = none,
  pub readonly is_watching: Bool = false,  // whether its latest report was a `watch`
  live_end: FrameCount = 0,  // the number after that of the newest frame that came live and in time
  is_quiet: Bool = false,  // whether that frame was silent
  conditions: Conditions = Conditions {},
  recovery: Recovery = Recovery(),
  is_warned: Bool = false,  // whether wanted frames are in danger of leaving the device's memory
  saved_head: Head? = none,
  // whether the keeper's latest check ended, and came after the track's end
  is_checked: Bool = false,
  is_check_requested: Bool = false,
  unsaved_frames: Map<FrameNumber, Sound> = Map(),
  unsaved_readings: Map<Int, Reading> = Map(),  // by window
  pub readonly unerased: List<Span> = [],       // withdrawn passages that may still be on disk
}
  claim if @track.has_stopped { @recording is not none }
  // Withdrawn sound is never waiting to be written.
  claim every number, _ in @unsaved_frames { @track.mark(number) is :held }
  claim every number, _ in @unsaved_frames { number < @track.count }
  claim every method { @track.follows(old @track) }
  claim every method except [note_damage] { @track.keeps_frames_of(old @track) }
  // A seat stays with the first recording that joins it.
  claim every method { (old @recording) is none or @recording == old @recording }
  // Only a report starts or stops watching, and only what changes a track moves its warning.
  claim every method except [report] { @is_watching == old @is_watching }
  claim every method except [
    report,
    receive_live,
    record,
    withdraw,
    note_absent,
    note_damage,
    note_checked,
    update_warning,
  ] {
    @is_warned == old @is_warned and identical(@track, old @track)
  }
  // Nothing between two rounds adds to the budget for recovery.
  claim every method except [next_request] { identical(@recovery, old @recovery) }
  // Only the keeper's word makes a frame count as saved or as erased, or the sound as checked.
  claim every method except [note_saved, note_checked] {
    every number: FrameNumber {
      if @is_frame_saved(number) { (old self).is_frame_saved(number) }
    }
  }
  claim every method except [note_saved] { @saved_head == old @saved_head }
  claim every method except [note_checked] {
    if @is_checked { old @is_checked }
  }
  claim every method except [note_erased] {
    every number: FrameNumber {
      if @is_frame_erased(number) { (old self).is_frame_erased(number) }
    }
  }

pub spec fn Speaker.is_frame_saved(self, number: FrameNumber) -> Bool {
  @track.mark(number) is :held and not @unsaved_frames.has(number)
}

pub spec fn Speaker.is_frame_erased(self, number: FrameNumber) -> Bool {
  @track.mark(number) is :withdrawn and every part in @unerased { not part.has(number) }
}

pub fn Speaker.new() -> Speaker { Speaker {} }

pub fn Speaker.restore(head: Head, take track: Track) -> Speaker {
  Speaker { recording: head.recording, track, saved_head: head }
}

// Carries on from a run that ended during this interview. Its device gets time to come back, and a
// withdrawal may have been saved whose sound wasn't yet erased.
pub fn Speaker.resume(edit self, now: Moment) {
  claim every number: FrameNumber { not @is_frame_erased(number) }

  @heard_at = now
  @unerased = @track.passages(:withdrawn, frames.max_frames)
}

pub fn Speaker.was_heard_within(self, time: Duration, now: Moment) -> Bool {
  @heard_at is some(heard_at) and now - heard_at < time
}

pub fn Speaker.is_connected(self, now: Moment) -> Bool {
  @was_heard_within(connection_timeout, now)
}

fn Speaker.note_reading(edit self, reading: Reading) {
  if @track.has_stopped { return }  // The microphone's clock has stopped too.
  if not reading.has_started() { return }
  window = reading.window()
  if reading.is_better_than(@unsaved_readings.get(window)) { @unsaved_readings[window] = reading }
}

// Whether the device has been heard since the interview was opened. `heard_at` doesn't say, since
// `resume` sets it too.
fn Speaker.has_reported(self) -> Bool { @probed_at is not none }

// Whether the warning is as PROTOCOL.md says, one event after `earlier`.
pub spec fn Speaker.has_right_warning(self, earlier: Speaker) -> Bool {
  memory = @conditions.memory
  goes_on = any number: FrameNumber {
    @track.is_wanted(number) and 2 * (@track.count - number) >= memory
  }

  goes_off = every number: FrameNumber {
    if @track.is_wanted(number) { 10 * (@track.count - number) < memory }
  }

  @is_warned == (@probed_at is not none and (goes_on or (earlier.is_warned and not goes_off)))
}

// The warning depends on its past, so this follows each event, whether or not anyone is watching.
// The device's memory isn't known until it reports.
fn Speaker.update_warning(edit self) {
  claim @has_right_warning(old self)

  parts = if @is_warned { 10 } else { 2 }
  @is_warned =
    @has_reported() and @track.greatest_age() is some(age) and age * parts >= @conditions.memory
}

fn Speaker.update_gaps(edit self, start: FrameCount, end: FrameCount) {
  claim identical(self, Speaker { ..old self, long_gaps: @long_gaps })

  @long_gaps.update(start, end, number => @track.is_lost(number))
}

// Takes a device's answer to the probe that was sent at `probed_at`. Returns false if that's a
// repeat, or has been overtaken.
pub fn Speaker.report(
  edit self,
  recording: RecordingId,
  status: Status,
  probed_at: Moment,
  now: Moment,
) -> Bool fails Refusal {
  // A report is taken unless it's from another recording, contradicts the count or isn't the
  // newest.
  spec is_newest = not ((old @probed_at) is some(latest) and probed_at <= latest)
  spec is_miscounted = status.has_stopped
    and (status.count < old @track.count
      or (old @track.has_stopped and status.count > old @track.count))
  claim fails
    == (((old @recording) is some(joined) and joined != recording) or (is_newest and is_miscounted))
  claim if succeeds { result == is_newest }

  // Recovery then goes by what the device declared.
  claim if succeeds and result {
    @conditions.uplink == status.uplink
      and @conditions.memory == status.memory
      and @is_watching == status.is_watching
      and @track.oldest == max(old @track.oldest, status.oldest)
  } else {
    identical(self, old self)
  }

  claim if succeeds and result { @has_right_warning(old self) }

  // An earlier run may have played what was made before its device joined, and saved no sign of
  // that. So this one doesn't play it.
  claim if succeeds and (old @probed_at) is none {
    every number in 0..status.count { not @track.is_playable(number) }
  }

  if @recording is some(joined) and joined != recording { fail :other_recording }
  if @probed_at is some(latest) and probed_at <= latest { return false }
  round_trip = now - probed_at
  if not status.has_stopped {
    @track.reach(status.count)
    @note_reading(Reading { samples: status.clock, probed_at, round_trip })
  } else if not @track.stop(status.count) {
    fail :wrong_count
  }

  if @probed_at is none { @track.skip_live_window() }
  earlier_oldest = @track.oldest
  @track.forget_before(status.oldest)
  @conditions = Conditions { uplink: status.uplink, memory: status.memory, round_trip }
  @recording = recording
  @is_watching = status.is_watching
  @probed_at = probed_at
  @heard_at = now
  @update_gaps(earlier_oldest, status.oldest)
  @update_warning()
  true
}

// Returns whether to play the frame to the other speaker.
pub fn Speaker.receive_live(edit self, frame: Frame, now: Moment) -> Bool {
  // A frame that's late, repeated or overtaken doesn't say whether the speaker has paused.
  spec is_newest = (old self).track.is_playable(frame.number) and frame.number >= old @live_end
  claim @is_quiet == if is_newest { frame.sound is :silence } else { old @is_quiet }
  claim @live_end == if is_newest { frame.number + 1 } else { old @live_end }

  claim @has_right_warning(old self)

  should_play = @track.pass_on(frame.number)
  if should_play and frame.number >= @live_end {
    @live_end = frame.number + 1
    @is_quiet = frame.sound is :silence
  }

  @record(frame, now)
  should_play
}

fn Speaker.has_room(self) -> Bool { @unsaved_frames.size < max_unsaved_frames }

pub fn Speaker.record(edit self, frame: Frame, now: Moment) {
  // A second copy, or a withdrawn frame, adds nothing to the recording.
  claim if (old self).track.mark(frame.number) is not :missing {
    identical(@unsaved_frames, old @unsaved_frames)
  }

  // A first copy is kept as it came, unless it's past the end or the disk is far behind.
  claim if (old self).track.mark(frame.number) is :missing
      and frame.number < @track.count
      and (old @unsaved_frames).size < 15_000 {
    @unsaved_frames.get(frame.number) == frame.sound
  }

  claim @has_right_warning(old self)

  @heard_at = now
  @track.note_arrival(frame.number)
  if @has_room() and @track.hold(frame.number) {
    @unsaved_frames[frame.number] = frame.sound
    @update_gaps(frame.number, frame.number + 1)
  }

  @update_warning()
}

pub fn Speaker.withdraw(edit self, passage: Span, now: Moment) {
  claim @has_right_warning(old self)
    or (@track.marks == old @track.marks and @is_warned == old @is_warned)

  // Repeating a withdrawal leaves nothing more to erase.
  claim if every number in passage.start..passage.end {
    (old self).track.mark(number) is :withdrawn
  } {
    @unerased == old @unerased
  }

  @heard_at = now
  part = @track.withdraw(passage) else return
  @unsaved_frames.retain((number, _) => not part.has(number))
  @unerased.push(part)
  @update_gaps(part.start, part.end)
  @update_warning()
}

pub fn Speaker.note_absent(edit self, passage: Span, now: Moment) {
  // It loses just the frames in the passage that have been made and are missing.
  claim @track.marks == old @track.marks and @track.count == old @track.count
  claim every number: FrameNumber {
    @track.is_lost(number)
      == ((old self).track.is_lost(number)
        or (passage.has(number) and number < @track.count and @track.mark(number) is :missing))
  }

  claim @has_right_warning(old self)

  @heard_at = now
  if @track.note_absent(passage) {
    @update_gaps(max(passage.start, @track.oldest), min(passage.end, @track.count))
  }

  @update_warning()
}

// Whether a passage that has been withdrawn is gone from the disk too.
pub fn Speaker.has_erased(self, passage: Span) -> Bool {
  claim result or any number in passage.start..passage.end { not @is_frame_erased(number) }

  prove every part in @unerased {
    spec first = max(part.start, passage.start)
    if part.overlaps(passage) { passage.has(first) and not @is_frame_erased(first) }
  }

  @unerased.all(part => not part.overlaps(passage))
}

// Notes that an erased passage has been found in the files after all.
pub fn Speaker.erase_again(edit self, passage: Span) { @unerased.push_unique(passage) }

// Notes that the first `count` passages of `unerased` are gone.
pub fn Speaker.note_erased(edit self, count: Size) {
  claim @unerased == (old @unerased)[count..]

  if count > @unerased.size { panic("passages leave the list only here") }
  @unerased.remove_range(0, count)
}

fn Speaker.activity(self) -> Activity {
  if @track.has_stopped { :stopped } else if @is_quiet { :quiet } else { :talking }
}

spec fn Speaker.spare_rate(self) -> Int {
  activity: Activity = if @track.has_stopped {
    :stopped
  } else if @is_quiet {
    :quiet
  } else {
    :talking
  }

  recovery.spare_rate(@conditions.uplink, activity)
}

// There's no room after 2 s of silence, or while 5 minutes of sound is waiting for the disk.
spec fn Speaker.allowance(self, now: Moment) -> Int {
  is_up = @heard_at is some(heard_at) and now - heard_at < 2s
  if is_up and @unsaved_frames.size < 15_000 { @recovery.allowance(@spare_rate()) } else { 0 }
}

spec fn Speaker.is_due(self, number: FrameNumber, now: Moment) -> Bool {
  @recovery.is_due(number, @track, @conditions, now)
}

// Whether these are the oldest frames that are due, and as many of them as there's room for.
pub spec fn Speaker.should_ask_for(self, numbers: [FrameNumber], now: Moment) -> Bool {
  numbers.size <= @allowance(now)
    and recovery.is_rising(numbers)
    and every number in numbers { @is_due(number, now) }
    and every due: FrameNumber {
      if @is_due(due, now) and not numbers.has(due) {
        numbers.size == @allowance(now) and every number in numbers { number < due }
      }
    }
}

// Whether one round's spare bytes cover this many answers, and what the credit has gained since
// `earlier`. Over any number of rounds, the answers then exceed the spare bytes by less than one.
pub spec fn Speaker.has_paid_for(self, answers: Int, earlier: Speaker) -> Bool {
  (answers * 243 + @recovery.credit - earlier.recovery.credit) * 25 <= earlier.spare_rate()
}

// Returns the frames to ask the device for in this round.
pub fn Speaker.next_request(edit self, now: Moment) -> List<FrameNumber> {
  claim (old self).should_ask_for(result, now) and @has_paid_for(result.size, old self)

  if not @was_heard_within(outage_timeout, now) or not @has_room() { return [] }
  @recovery.next_request(@track, @conditions, @activity(), now)
}

pub fn Speaker.head(self) -> Head? {
  Head { recording: try @recording, count: @track.count, has_stopped: @track.has_stopped }
}

pub fn Speaker.is_saved(self) -> Bool {
  @head() == @saved_head and @unsaved_frames.is_empty() and @unsaved_readings.is_empty()
}

// Whether the disk has every frame and every withdrawal.
pub fn Speaker.is_up_to_date(self) -> Bool { @is_saved() and @unerased.is_empty() }

// Whether every held frame is saved, and every withdrawn one is erased.
pub spec fn Speaker.is_all_on_disk(self) -> Bool {
  every number: FrameNumber {
    @track.mark(number) is :missing or @is_frame_saved(number) or @is_frame_erased(number)
  }
}

// The track's end is saved too, its sound is checked, and just this many frames are missing, which
// the device hasn't got.
pub spec fn Speaker.deserves_receipt(self, missing: Int) -> Bool {
  @is_all_on_disk()
    and @is_checked
    and @saved_head is some(head)
    and head.has_stopped
    and head.count == @track.count
    and missing == range_list(0, @track.count).count(number => @track.mark(number) is :missing)
    and every number in @track.oldest..@track.count {
      @track.mark(number) is not :missing or @track.is_absent(number)
    }
}

fn Speaker.is_finished(self) -> Bool { @track.is_settled() and @is_up_to_date() and @is_checked }

// Returns how many frames are missing for good, once the device can safely forget its own copies.
pub fn Speaker.receipt(self) -> FrameCount? {
  claim if result is some(missing) { (missing == 0) == @track.is_complete() }
  claim if result is some(missing) { @deserves_receipt(missing) }

  if @is_finished() { @track.missing_count() } else { none }
}

fn Speaker.standing(self, now: Moment) -> Standing {
  if @recording is none { return :not_joined }
  if @is_finished() { return :finished }
  if not @has_reported() or not @was_heard_within(outage_timeout, now) { return :out_of_touch }
  if @track.has_stopped { :catching_up } else if @is_warned { :needs_a_pause } else { :recording }
}

// Leaving some held frames out of the count takes one off for each.
proof fn count_held_apart_from(track: Track, numbers: [FrameNumber]) {
  require every number in numbers { number < track.count and track.mark(number) is :held }
  require every later in 0..numbers.size { not numbers[..later].has(numbers[later]) }

  spec made = range_list(0, track.count)
  claim made.count(number => track.mark(number) is :held and not numbers.has(number))
    == made.count(number => track.mark(number) is :held) - numbers.size

  if numbers.last() is some(last) {
    rest = numbers[..numbers.size - 1]
    count_held_apart_from(track, rest)
    count_differs_at(
      made,
      last,
      number => track.mark(number) is :held and not numbers.has(number),
      number => track.mark(number) is :held and not rest.has(number),
    )
  }
}

fn Speaker.safe_count(self) -> FrameCount {
  claim result == range_list(0, @track.count).count(number => @is_frame_saved(number))

  proof count_held_apart_from(@track, @unsaved_frames.keys())
  @track.held_count() - @unsaved_frames.size
}

// This takes no longer for a long track, since it's worked out between live frames.
pub fn Speaker.progress(self, now: Moment) -> Progress {
  // A speaker has finished just when their device would get a receipt, and then all is on disk.
  claim (result.standing is :finished) == (@receipt() is not none)
  claim if result.standing is :finished {
    @deserves_receipt(result.lost) and result.safe + result.withdrawn + result.lost == result.made
  }

  spec made = range_list(0, @track.count)
  claim result.made == @track.count
  claim result.safe == made.count(number => @is_frame_saved(number))
  claim result.withdrawn == made.count(number => @track.mark(number) is :withdrawn)

  // Until the device stops, its newest four frames are neither lost nor wanted.
  spec overdue_end = if @track.has_stopped { @track.count } else { max(@track.count - 4, 0) }
  spec overdue = range_list(0, overdue_end)
  claim result.lost == overdue.count(number => {
    @track.mark(number) is :missing and (number < @track.oldest or @track.is_absent(number))
  })

  claim result.wanted == overdue.count(number => @track.mark(number) is :missing) - result.lost

  wanted = @track.wanted_count()
  Progress {
    standing: @standing(now),
    made: @track.count,
    safe: @safe_count(),
    withdrawn: @track.withdrawn_count(),
    wanted,
    lost: @track.lost_count(),
    pause: recovery.pause_for(wanted, @conditions.uplink, @track.has_stopped),
    retell: @long_gaps.latest_before(@track.live_start()),
  }
}

// A device forgets its frames once it has a receipt, so that waits for a check after its end.
pub fn Speaker.awaits_check(self) -> Bool {
  @is_check_requested or (@saved_head?.has_stopped == true and not @is_checked)
}

pub fn Speaker.request_check(edit self) { @is_check_requested = true }

pub fn Speaker.begin_check(edit self) {
  claim not @is_checked

  @is_checked = false
}

// A frame goes missing just if its sound is damaged and no new copy is waiting.
spec fn Speaker.mark_after_damage(self, number: FrameNumber, finding: Finding?) -> Mark {
  if finding is some(:damaged) and @is_frame_saved(number) { :missing } else { @track.mark(number) }
}

// Takes the damage that a check found among the frames that were saved when it began. It counts
// before the findings are saved, so that a frame that's known to be damaged is never called safe.
pub fn Speaker.note_damage(edit self, findings: [Finding]) {
  claim every number: FrameNumber {
    @track.mark(number) == (old self).mark_after_damage(number, findings.get(number))
  }

  claim @has_right_warning(old self)

  for index, finding in findings {
    number = FrameNumber.of(index) else panic("each finding is of a frame")
    if finding is :damaged and not @unsaved_frames.has(number) { @track.note_damage(number) }
  }

  @update_gaps(0, @track.count)
  @update_warning()
}

// A missing frame comes back only if it's intact.
spec fn Speaker.mark_after_check(self, number: FrameNumber, finding: Finding?) -> Mark {
  is_back = finding is some(:intact) and @track.mark(number) is :missing and number < @track.count
  if is_back { :held } else { @track.mark(number) }
}

// Takes the rest of what that check found, once it's saved.
pub fn Speaker.note_checked(edit self, findings: [Finding]) {
  claim every number: FrameNumber {
    @track.mark(number) == (old self).mark_after_check(number, findings.get(number))
  }

  claim @is_checked == (@saved_head is some(head) and head.has_stopped)
  claim @has_right_warning(old self)

  for index, finding in findings {
    invariant @track.count == old @track.count

    number = FrameNumber.of(index) else panic("each finding is of a frame")
    if finding is :intact and @track.mark(number) is :missing and number < @track.count {
      _ = @track.hold(number)
    }
  }

  @is_checked = @saved_head?.has_stopped == true
  @is_check_requested = false
  @update_gaps(0, @track.count)
  @update_warning()
}

// The frames stay here until `note_saved`, in case the save fails.
pub fn Speaker.unsaved(self) -> Batch? {
  if @is_saved() { return none }
  var batch = @unsaved_frames.map((number, sound) => Frame { number, sound })
  batch.sort_by_int(frame => frame.number)
  Batch { head: try @head(), frames: batch, readings: @unsaved_readings.values() }
}

pub fn Speaker.note_saved(edit self, batch: Batch) {
  // What wasn't in the batch is still waiting.
  claim every number, sound in old @unsaved_frames {
    batch.frames.any(frame => frame.number == number) or @unsaved_frames.get(number) == sound
  }

  claim @saved_head == batch.head

  @saved_head = batch.head
  for frame in batch.frames { _ = @unsaved_frames.swap_remove(frame.number) }
  @unsaved_readings.retain((_, reading) => not batch.readings.has(reading))
}

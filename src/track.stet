// What has become of each of one speaker's frames. Other modules can't write a track's fields, so
// these methods decide what may be played, asked for, kept and called complete.
must only panic explicitly

import ./frames { FrameCount, FrameNumber, Span }
import ./tally { Tally }

// A frame is still live if at most this many frames have been made from it on. That's as much
// reordering as a listener's device can hide. It isn't asked for until it's too old to play.
const live_window = 4

pub type Mark = missing | held | withdrawn

// What a check of the disk found of a frame's sound. It's damaged if it's intact in no file.
pub type Finding = not_saved | intact | damaged

pub type Track {
  pub readonly marks: List<Mark> = [],     // by frame number; any frame past the end is missing
  pub readonly count: FrameCount = 0,      // how many frames the device is known to have made
  pub readonly has_stopped: Bool = false,  // whether that count is final
  pub readonly oldest: FrameCount = 0,     // the frames before this have left the device's memory
  pub readonly first_gap: FrameCount = 0,  // the first missing frame that the device may have
  absent: List<Bool> = [],                 // the missing frames from `oldest` on that it hasn't got
  absent_count: Size = 0,
  arrived: List<FrameNumber> = [],  // the frames in the live window that have already come
  made: Tally = Tally {},           // of the frames before `count`
  forgotten: Tally = Tally {},      // of the frames before `oldest`
}
  claim @made.end == @count and @made.counts(@marks)
  claim @forgotten.end == @oldest and @forgotten.counts(@marks)
  claim @absent_count == @absent.count(is_absent => is_absent)
  claim @absent.size <= @count
  claim every number in 0..@absent.size {
    if @absent[number] { number >= @oldest and @mark(number) is :missing }
  }
  claim every number in @oldest..@first_gap { @mark(number) is not :missing or @is_absent(number) }
  claim @first_gap >= @oldest
  claim @first_gap == frames.max_frames
    or (@mark(@first_gap) is :missing and not @is_absent(@first_gap))
  // Once it's too late to play a frame, it always will be.
  claim every method {
    every number: FrameNumber {
      if @is_playable(number) { (old self).is_playable(number) }
    }
  }
  // A withdrawal is final.
  claim every method {
    every number: FrameNumber {
      if (old self).mark(number) is :withdrawn { @mark(number) is :withdrawn }
    }
  }
  // No frame is forgotten, and none is added after the end.
  claim every method {
    @count >= old @count and if old @has_stopped { @has_stopped and @count == old @count }
  }
  // Damage is the only way for a held frame to go missing.
  claim every method except [note_damage] { @keeps_frames_of(old self) }

// Whether this track could have come from `earlier`, by the three rules that every method keeps.
// The types that hold a track claim this too, since they could otherwise swap it for a new one.
pub spec fn Track.follows(self, earlier: Track) -> Bool {
  @count >= earlier.count
    and (if earlier.has_stopped { @has_stopped and @count == earlier.count })
    and every number: FrameNumber {
      (if @is_playable(number) { earlier.is_playable(number) })
        and (if earlier.mark(number) is :withdrawn { @mark(number) is :withdrawn })
    }
}

pub spec fn Track.keeps_frames_of(self, earlier: Track) -> Bool {
  every number: FrameNumber {
    if earlier.mark(number) is :held { @mark(number) is not :missing }
  }
}

pub fn Track.new() -> Track { Track {} }

pub fn Track.restore(take marks: List<Mark>, count: FrameCount, has_stopped: Bool) -> Track {
  claim result.marks == old marks and result.count == count and result.has_stopped == has_stopped

  var made = Tally {}
  made.extend(marks, count)
  first_gap = next_gap(marks, [], 0)
  Track { marks, count, has_stopped, first_gap, made }
}

pub fn Track.mark(self, number: FrameNumber) -> Mark {
  if number < @marks.size { @marks[number] } else { :missing }
}

pub fn Track.is_absent(self, number: FrameNumber) -> Bool { @absent.get(number) == true }

// Whether a frame is missing, and its device hasn't got it. PROTOCOL.md calls that lost.
pub fn Track.is_lost(self, number: FrameNumber) -> Bool {
  @mark(number) is :missing and (number < @oldest or @is_absent(number))
}

// The frames before this one are too old to play.
pub fn Track.live_start(self) -> FrameCount {
  if @has_stopped { @count } else { max(@count - live_window, 0) }
}

pub fn Track.is_playable(self, number: FrameNumber) -> Bool {
  not @has_stopped and number >= @live_start() and not @arrived.has(number)
}

// Whether the device should be asked for this frame.
pub fn Track.is_wanted(self, number: FrameNumber) -> Bool {
  claim if result { not @is_playable(number) and @mark(number) is :missing }
  spec may_have_it = number >= @oldest and not @is_absent(number)
  claim if result { may_have_it }
  claim if @has_stopped and may_have_it and number < @count and @mark(number) is :missing { result }
  claim if may_have_it and number < @count - 4 and @mark(number) is :missing { result }

  number < @live_start() and @mark(number) is :missing and not @is_lost(number)
}

// How many frames have been made from the oldest wanted one on, or none if none is wanted.
pub fn Track.greatest_age(self) -> FrameCount? {
  claim if result is some(age) { 0 < age <= @count and @is_wanted(@count - age) }
  claim every number: FrameNumber {
    if @is_wanted(number) { result is some(age) and @count - number <= age }
  }

  if @first_gap < @live_start() { @count - @first_gap } else { none }
}

// Notes that the device has made at least this many frames.
pub fn Track.reach(edit self, count: FrameCount) {
  claim @marks == old @marks
  claim @has_stopped or @count >= count

  if @has_stopped { return }
  @count = max(@count, count)
  @made.extend(@marks, count)
}

// Returns the first frame from `start` on that's missing and not absent, or else the largest count.
fn next_gap(marks: [Mark], absent: [Bool], start: FrameCount) -> FrameCount {
  var gap = start
  while gap < frames.max_frames
      and ((gap < marks.size and marks[gap] is not :missing) or absent.get(gap) == true) {
    gap += 1
  }

  gap
}

// Clears the flags from `start` up to `end`, and returns how many were set.
fn clear(edit flags: [Bool], start: FrameCount, end: FrameCount) -> Size {
  claim flags.count(flag => flag) == (old flags).count(flag => flag) - result
  claim every index in 0..flags.size {
    flags[index] == ((old flags)[index] and not (start <= index < end))
  }

  var cleared = 0
  for index in start..min(end, flags.size) {
    if flags[index] { cleared += 1 }
    flags[index] = false
  }

  cleared
}

// Notes that the device hasn't got the frames in this passage that it has made, and are missing.
// Returns whether that's news.
pub fn Track.note_absent(edit self, passage: Span) -> Bool {
  claim @marks == old @marks and @count == old @count and @oldest == old @oldest
  claim every number: FrameNumber {
    @is_lost(number)
      == ((old self).is_lost(number)
        or (passage.has(number) and number < @count and @mark(number) is :missing))
  }

  (end, earlier_count) = (min(passage.end, @count), @absent_count)
  @absent.grow_to(end, false)
  for number in max(passage.start, @first_gap)..end {
    if @absent[number] or (number < @marks.size and @marks[number] is not :missing) { continue }
    @absent[number] = true
    @absent_count += 1
  }

  @first_gap = next_gap(@marks, @absent, @first_gap)
  @absent_count > earlier_count
}

// Notes that the device no longer has the frames before this one.
pub fn Track.forget_before(edit self, oldest: FrameCount) {
  claim @marks == old @marks

  @absent_count -= clear(edit @absent, @oldest, oldest)
  @oldest = max(@oldest, oldest)
  @forgotten.extend(@marks, oldest)
  @first_gap = next_gap(@marks, @absent, max(@first_gap, @oldest))
}

// Notes that the device made exactly this many frames. Returns false, and changes nothing, if that
// contradicts what it has sent.
pub fn Track.stop(edit self, count: FrameCount) -> Bool {
  claim result == if old @has_stopped { count == old @count } else { count >= old @count }
  claim if result { @has_stopped and @count == count } else { identical(self, old self) }
  claim @marks == old @marks

  @reach(count)
  if count != @count { return false }
  @has_stopped = true
  true
}

// Notes that a copy of this frame has come, so that no later one is played.
pub fn Track.note_arrival(edit self, number: FrameNumber) {
  claim not @is_playable(number)
  claim @marks == old @marks and (@has_stopped or number < @count)

  // Any other frame can still be played, unless this one was made four or more frames after it.
  claim every other: FrameNumber {
    if (old self).is_playable(other) and other != number {
      @is_playable(other) == (number < other + 4)
    }
  }

  @reach(number + 1)
  if not @is_playable(number) { return }
  start = @live_start()
  @arrived.retain(earlier => earlier >= start)
  @arrived.push(number)
}

// Makes it too late to play any frame that has been made so far.
pub fn Track.skip_live_window(edit self) {
  claim every number: FrameNumber {
    @is_playable(number) == ((old self).is_playable(number) and number >= @count)
  }

  claim identical(self, Track { ..old self, arrived: @arrived })

  for number in @live_start()..@count { @arrived.push(number) }
}

// Returns whether to play a frame that has just arrived live.
pub fn Track.pass_on(edit self, number: FrameNumber) -> Bool {
  claim result == (old self).is_playable(number)
  claim not @is_playable(number)
  claim @marks == old @marks

  is_playable = @is_playable(number)
  @note_arrival(number)
  is_playable
}

// Returns whether to keep a frame's sound, which is so for its first copy unless it's withdrawn.
pub fn Track.hold(edit self, number: FrameNumber) -> Bool {
  claim result == ((old self).mark(number) is :missing and number < @count)
  claim (@has_stopped or number < @count) and not @is_playable(number)
  claim every other: FrameNumber {
    @mark(other) == if result and other == number { :held } else { (old self).mark(other) }
  }

  @note_arrival(number)
  if number >= @count or @mark(number) is not :missing { return false }
  @marks.grow_to(number + 1, :missing)
  @made.note_change(@marks, number, :held)
  @forgotten.note_change(@marks, number, :held)
  @marks[number] = :held
  @absent_count -= clear(edit @absent, number, number + 1)
  @first_gap = next_gap(@marks, @absent, @first_gap)
  true
}

// Notes that a frame's saved sound is damaged, if it was held.
pub fn Track.note_damage(edit self, number: FrameNumber) {
  claim every other: FrameNumber {
    spec was = (old self).mark(other)
    @mark(other) == if other == number and was is :held { :missing } else { was }
  }

  claim @count == old @count

  if @mark(number) is not :held { return }
  @made.note_change(@marks, number, :missing)
  @forgotten.note_change(@marks, number, :missing)
  @marks[number] = :missing
  if number >= @oldest { @first_gap = min(@first_gap, number) }
}

// Takes a passage off the record, which may include frames that haven't been made yet. Returns the
// part from the first frame that wasn't already withdrawn.
pub fn Track.withdraw(edit self, passage: Span) -> Span? {
  claim every number: FrameNumber {
    @mark(number) == if passage.has(number) { :withdrawn } else { (old self).mark(number) }
  }

  claim every number: FrameNumber {
    if @mark(number) != (old self).mark(number) { result is some(part) and part.has(number) }
  }

  claim if result is some(part) { passage.start <= part.start and part.end <= passage.end }
  claim if result is some(part) { (old self).mark(part.start) is not :withdrawn }

  @marks.grow_to(passage.end, :missing)
  skipped = try @marks[passage.start..passage.end].find_where(mark => mark is not :withdrawn)
  start = passage.start + skipped
  for number in start..passage.end {
    @made.note_change(@marks, number, :withdrawn)
    @forgotten.note_change(@marks, number, :withdrawn)
    @marks[number] = :withdrawn
  }

  @absent_count -= clear(edit @absent, start, passage.end)
  @first_gap = next_gap(@marks, @absent, @first_gap)
  Span { start, end: passage.end }
}

// Returns the runs of frames before `end` that have this mark, in order.
pub fn Track.passages(self, mark: Mark, end: FrameCount) -> List<Span> {
  claim every number: FrameNumber {
    result.any(passage => passage.has(number)) == (number < end and @mark(number) == mark)
  }

  var passages = List<Span>(), start = 0
  for number in 0..end {
    if @mark(number) == mark { continue }
    if start < number { passages.push(Span { start, end: number }) }
    start = number + 1
  }

  if start < end { passages.push(Span { start, end }) }
  passages
}

pub fn Track.is_complete(self) -> Bool {
  claim result
    == (@has_stopped and every number in 0..@count { @mark(number) is :held | :withdrawn })

  @has_stopped and @count <= @marks.size and @marks[..@count].all(mark => mark is not :missing)
}

// Whether the device has stopped, and has nothing more that the relay wants.
pub fn Track.is_settled(self) -> Bool {
  claim if result {
    @has_stopped and every number: FrameNumber { not @is_wanted(number) }
  }

  @has_stopped and @first_gap >= @count
}

// A tally of the marks gives the same counts as going through the frames one by one.
proof fn Track.count_frames(self, end: FrameCount) {
  spec marked = @marks[..min(end, @marks.size)]
  spec held = range_list(0, end).count(number => @mark(number) is :held)
  spec withdrawn = range_list(0, end).count(number => @mark(number) is :withdrawn)
  claim held == marked.count(mark => mark is :held)
  claim withdrawn == marked.count(mark => mark is :withdrawn)
  claim range_list(0, end).count(number => @mark(number) is :missing) == end - held - withdrawn

  if end > 0 { @count_frames(end - 1) }
}

pub fn Track.missing_count(self) -> FrameCount {
  claim result == range_list(0, @count).count(number => @mark(number) is :missing)
  claim (result == 0) == every number in 0..@count { @mark(number) is not :missing }

  proof @count_frames(@count)
  @made.missing()
}

// This leaves out what's withdrawn in advance, until it has been made.
pub fn Track.withdrawn_count(self) -> FrameCount {
  claim result == range_list(0, @count).count(number => @mark(number) is :withdrawn)

  proof @count_frames(@count)
  @made.withdrawn
}

pub fn Track.held_count(self) -> FrameCount {
  claim result == range_list(0, @count).count(number => @mark(number) is :held)

  proof @count_frames(@count)
  @made.held
}

// How many frames are missing and too old to play. Each of those is either lost or wanted.
fn Track.overdue_count(self) -> FrameCount {
  claim result == range_list(0, @live_start()).count(number => @mark(number) is :missing)

  var overdue = @missing_count()
  for number in reverse @live_start()..@count {
    invariant overdue == range_list(0, number).count(earlier => @mark(earlier) is :missing)

    if @mark(number) is :missing { overdue -= 1 }
  }

  overdue
}

// The frames that are lost are the missing ones before `oldest`, and the absent ones.
proof fn Track.count_lost(self, end: FrameCount) {
  claim range_list(0, end).count(number => @is_lost(number))
    == range_list(0, min(end, @oldest)).count(number => @mark(number) is :missing)
      + @absent[..min(end, @absent.size)].count(is_absent => is_absent)
  claim range_list(0, end).count(number => @mark(number) is :missing and not @is_lost(number))
    == range_list(0, end).count(number => @mark(number) is :missing)
      - range_list(0, end).count(number => @is_lost(number))

  if end > 0 { @count_lost(end - 1) }
}

// How many frames are lost and too old to play.
pub fn Track.lost_count(self) -> FrameCount {
  claim result == range_list(0, @live_start()).count(number => @is_lost(number))

  proof @count_frames(@oldest)
  proof @count_lost(@live_start())
  forgotten = if @oldest < @live_start() { @forgotten.missing() } else { @overdue_count() }
  newest = @absent[min(@live_start(), @absent.size)..]
  forgotten + @absent_count - newest.count(is_absent => is_absent)
}

pub fn Track.wanted_count(self) -> FrameCount {
  claim result == range_list(0, @live_start())
    .count(number => @mark(number) is :missing and not @is_lost(number))

  @overdue_count() - @lost_count()
}

// Running counts of a track's marks, so that nothing has to go through eight hours of them to say
// how the track stands.
must only panic explicitly

import ./frames { FrameCount, FrameNumber }
import ./track { Mark }

// How many of the frames before `end` have each mark.
pub data Tally { end: FrameCount = 0, held: FrameCount = 0, withdrawn: FrameCount = 0 }
  where held + withdrawn <= end

pub fn Tally.missing(self) -> FrameCount { @end - @held - @withdrawn }

pub spec fn Tally.counts(self, marks: [Mark]) -> Bool {
  @held == marks[..min(@end, marks.size)].count(mark => mark is :held)
    and @withdrawn == marks[..min(@end, marks.size)].count(mark => mark is :withdrawn)
}

// Takes in the frames up to `end`, if that's further on.
pub fn Tally.extend(edit self, marks: [Mark], end: FrameCount) {
  proved require @counts(marks)
  claim @counts(marks) and @end == max(old @end, end)

  if end <= @end { return }
  added = marks[min(@end, marks.size)..min(end, marks.size)]
  self = Tally {
    end,
    held: @held + added.count(mark => mark is :held),
    withdrawn: @withdrawn + added.count(mark => mark is :withdrawn),
  }
}

// Allows for a mark that's about to be changed to `mark`.
pub fn Tally.note_change(edit self, marks: [Mark], number: FrameNumber, mark: Mark) {
  proved require @counts(marks) and number < marks.size
  claim @counts(marks.with_item_at(number, mark)) and @end == old @end

  if number >= @end { return }
  was = marks[number]
  self = Tally {
    end: @end,
    held: @held - Int(was is :held) + Int(mark is :held),
    withdrawn: @withdrawn - Int(was is :withdrawn) + Int(mark is :withdrawn),
  }
}

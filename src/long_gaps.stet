// A track's long runs of missing frames. They're kept up to date as frames come, so that the
// passage to retell is found without a search through eight hours of marks.
must only panic explicitly

import ./frames { FrameCount, Span }
import ./track { Mark }

// A shorter loss isn't worth telling again.
const min_length = 50

// The gaps are in order. Frames that haven't been made count as missing here, so that nothing has
// to change as the device's count or its oldest frame moves on.
pub type LongGaps { gaps: List<Span> }

fn long_gap(start: FrameCount, end: FrameCount) -> Span? {
  if end - start >= min_length { Span { start, end } } else { none }
}

pub fn LongGaps.new(marks: [Mark]) -> LongGaps {
  var gaps = List<Span>(), start: FrameCount = 0
  for number, mark in marks.first_items(frames.max_frames) {
    if mark is :missing { continue }
    if long_gap(start, number) is some(gap) { gaps.push(gap) }
    start = number + 1
  }

  if long_gap(start, frames.max_frames) is some(gap) { gaps.push(gap) }
  LongGaps { gaps }
}

// Notes that none of these frames is missing any more.
pub fn LongGaps.fill(edit self, filled: Span) {
  first = @gaps.partition_point(gap => gap.end <= filled.start)
  end = @gaps.partition_point(gap => gap.start < filled.end)
  if first >= end { return }
  before = long_gap(@gaps[first].start, filled.start)
  after = long_gap(filled.end, @gaps[end - 1].end)
  @gaps.remove_range(first, end)
  if after is some(gap) { @gaps.insert(first, gap) }
  if before is some(gap) { @gaps.insert(first, gap) }
}

// Returns the latest long run of missing frames among those before `end`.
pub fn LongGaps.latest_before(self, end: FrameCount) -> Span? {
  gap = try @gaps[..@gaps.partition_point(gap => gap.start + min_length <= end)].last()
  long_gap(gap.start, min(gap.end, end))
}

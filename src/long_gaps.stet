// A track's long runs of frames that are lost. They're kept up to date as the track changes, so
// that the passage to retell is found without a search through eight hours of marks.
must only panic explicitly

import ./frames { FrameCount, FrameNumber, Span }

// A shorter loss isn't worth telling again.
const min_length = 50

// The gaps are in order.
pub type LongGaps { gaps: List<Span> = [] }

fn long_gap(start: FrameCount, end: FrameCount) -> Span? {
  if end - start >= min_length { Span { start, end } } else { none }
}

pub fn LongGaps.new() -> LongGaps { LongGaps {} }

// Looks again at the frames from `start` up to `end`, which are the only ones that have changed.
pub fn LongGaps.update(
  edit self,
  start: FrameCount,
  end: FrameCount,
  is_lost: fn(FrameNumber) -> Bool,
) {
  if start >= end { return }
  first = @gaps.partition_point(gap => gap.end < start)
  touched = @gaps[first..].partition_point(gap => gap.start <= end)

  // A run that goes on past either end is one of these gaps, or else is short.
  var from = min(start, @gaps.get(first)?.start else start)
  while from > 0 and is_lost(from - 1) { from -= 1 }

  var to = max(end, @gaps[first..first + touched].last()?.end else end)
  while to < frames.max_frames and is_lost(to) { to += 1 }

  var found = List<Span>()
  for number in start..end {
    if is_lost(number) { continue }
    if long_gap(from, number) is some(gap) { found.push(gap) }
    from = number + 1
  }

  if long_gap(from, to) is some(gap) { found.push(gap) }
  if touched == 0 and found.is_empty() { return }
  found.append(@gaps.split_off(first + touched))
  @gaps.truncate(first)
  @gaps.append(found)
}

// Returns the latest long run among the frames before `end`.
pub fn LongGaps.latest_before(self, end: FrameCount) -> Span? {
  gap = try @gaps[..@gaps.partition_point(gap => gap.start + min_length <= end)].last()
  long_gap(gap.start, min(gap.end, end))
}

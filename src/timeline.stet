// Lays both speakers' samples on one timeline, which runs by the relay's clock.
import ./clocks { Fit, Stretch }
import ./frames { FrameCount, Span, frame_samples, sample_rate }
import ./seats { Role }

// A track's sample n falls at `offset + n * stretch`, in samples of the timeline.
pub data Placement { count: FrameCount, offset: F64 = 0.0, stretch: Stretch = 1.0 }

pub fn Placement.position_of(self, frame: FrameCount) -> F64 {
  @offset + F64(frame * frame_samples) * @stretch
}

fn whole(position: F64) -> Int { position.to_int() else panic("positions are finite") }

pub fn Placement.end(self) -> Int { whole(@position_of(@count).ceil()) }

// A track and its clock, if that could be measured.
pub data Timing { count: FrameCount, fit: Fit? }

// The timeline starts with whichever device started first. If either clock is unknown, both start
// together. If one had stopped before the other began, the time between them is left out.
pub fn place(own: Timing, other: Timing) -> Placement {
  fit = own.fit else return Placement { count: own.count }
  placement = Placement { count: own.count, stretch: fit.stretch }
  other_fit = other.fit else return placement
  if fit.start <= other_fit.start { return placement }
  delay = (fit.start - other_fit.start).float_seconds() * F64(sample_rate)
  other_end = Placement { count: other.count, stretch: other_fit.stretch }.position_of(other.count)
  Placement { ..placement, offset: min(delay, other_end) }
}

// Where the two tracks are in together.wav.
pub data Layout { historian: Placement, elder: Placement }

pub fn Layout.placement(self, role: Role) -> Placement {
  match role {
    :historian => @historian
    :elder => @elder
  }
}

pub fn Layout.length(self) -> Int { max(@historian.end(), @elder.end()) }

// Some of a track's samples, of which the first has the number `start`.
pub data Excerpt { start: Int, samples: List<i16> }

// The track's sample at or just before this one of the timeline, and how far past it that is.
pub fn Placement.source_of(self, position: Int) -> (Int, F64) {
  exact = (F64(position) - @offset) / @stretch
  (whole(exact.floor()), exact - exact.floor())
}

// The range of the track's samples that `render` reads. It may go past either end of the track.
pub fn Placement.samples_needed(self, start: Int, end: Int) -> (Int, Int) {
  (@source_of(start).0 - 1, @source_of(end).0 + 3)
}

// The range of the timeline in which `render` can use any sample of this passage.
pub fn Placement.reach(self, passage: Span) -> (Int, Int) {
  if passage.start >= @count { return (0, 0) }
  (start, end) = (@position_of(passage.start), @position_of(min(passage.end, @count)))
  (max(whole(start.floor()) - 2, 0), whole(end.ceil()) + 2)
}

// A Catmull-Rom spline between the middle two of four samples. It's exact at a sample itself.
fn interpolate(around: [i16], fraction: F64) -> i16 {
  (a, b, c, d) = (F64(around[0]), F64(around[1]), F64(around[2]), F64(around[3]))
  cubic = 3.0 * (b - c) + d - a
  quadratic = 2.0 * a - 5.0 * b + 4.0 * c - d
  value = b + 0.5 * fraction * (c - a + fraction * (quadratic + fraction * cubic))
  i16(value.round().to_int_clamped(-32_768, 32_767))  // The curve can overshoot a loud peak.
}

// Returns the track's sound from `start` up to `end` on the timeline.
pub fn Placement.render(self, excerpt: Excerpt, start: Int, end: Int) -> List<i16> {
  List.filled_by(end - start, index => {
    (source, fraction) = @source_of(start + index)
    at = source - excerpt.start
    interpolate(excerpt.samples[at - 1..at + 3], fraction)
  })
}

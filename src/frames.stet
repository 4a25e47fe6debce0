// Frames of sound, and their numbers.
must only panic explicitly

pub const sample_rate = 8_000
pub const frame_samples = 160
pub const frame_length = 20ms
pub const frames_per_second = sample_rate / frame_samples
pub const max_frames = 8 * 3_600 * frames_per_second

pub type FrameNumber = Int where 0 <= it < max_frames
pub type FrameCount = Int where 0 <= it <= max_frames

// The frames from `start` up to but not including `end`.
pub data Span { start: FrameCount, end: FrameCount } where start < end

pub fn Span.has(self, number: Int) -> Bool { @start <= number < @end }

pub fn Span.size(self) -> FrameCount { @end - @start }

pub fn Span.overlaps(self, other: Span) -> Bool { @start < other.end and other.start < @end }

// A silent frame is numbered and recorded like any other, but it takes little room on the link.
// The samples are G.711 µ-law.
pub type Sound = silence | samples([u8; frame_samples])

pub data Frame { number: FrameNumber, sound: Sound }

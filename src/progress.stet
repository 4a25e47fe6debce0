// What a device that's watching is told of one speaker. PROTOCOL.md describes each field.
import ./frames { FrameCount, Span }

pub table Standing | code: u8 {
  not_joined       | 0
  finished         | 1
  out_of_touch     | 2
  catching_up      | 3
  needs_a_pause    | 4
  recording        | 5
}

pub data Progress {
  standing: Standing = :not_joined,
  made: FrameCount = 0,
  safe: FrameCount = 0,
  withdrawn: FrameCount = 0,
  wanted: FrameCount = 0,
  lost: FrameCount = 0,
  pause: u16 = 0,  // in seconds
  retell: Span? = none,
}

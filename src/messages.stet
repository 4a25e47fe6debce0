// What a device and the relay say to each other. PROTOCOL.md describes each message.
import ./clocks { SampleCount }
import ./frames { Frame, FrameCount, FrameNumber, Span }
import ./keyring { Ticket }
import ./progress { Progress }
import ./seats { Device }

// A device's answer to a probe.
pub data Status {
  count: FrameCount,          // how many frames it has made
  has_stopped: Bool,          // whether it will make no more
  oldest: FrameCount,         // the first frame that it still has
  memory: FrameCount,         // how many frames it can keep
  uplink: u32,                // the bytes per second that it can send
  clock: SampleCount,         // how many samples it has taken
  is_watching: Bool = false,  // whether it came as a `watch`, which asks for progress
} where oldest <= count

// A live frame that's spoken off the record, as all have been from frame `since` on.
pub data Aside { since: FrameNumber, frame: Frame } where since <= frame.number

// These count only if they come from where the device last answered a probe.
pub type Update = live(Frame) | recovered(Frame) | aside(Aside) | withdraw(Span) | absent(Span)

pub spec fn Update.live_frame(self) -> Frame? {
  match self {
    :live(frame) => frame
    :aside(aside) => aside.frame
    :recovered(_) | :withdraw(_) | :absent(_) => none
  }
}

pub type FromDevice = hello | report(Ticket, Status) | update(Update)

pub table Refusal | code: u8 {
  full            | 1
  other_recording | 2
  wrong_count     | 3
}

pub type ToDevice =
  | probe(Ticket)
  | refused(Refusal)
  | play(Frame)
  | resend(List<FrameNumber>)
  | erased(Span)
  | receipt(missing: FrameCount)
  | progress(historian: Progress, elder: Progress)

pub data Outgoing { to: Device, message: ToDevice }

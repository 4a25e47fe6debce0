// What a device and the relay say to each other. PROTOCOL.md describes each message.
import ./frames { Frame, FrameCount }
import ./keyring { Ticket }
import ./seats { Device }

// A device's answer to a probe.
pub data Status {
  count: FrameCount,  // how many frames it has made
  has_stopped: Bool,  // whether it will make no more
}

// These count only if they come from where the device last answered a probe.
pub type Update = | live(Frame)

pub type FromDevice = hello | report(Ticket, Status) | update(Update)

pub table Refusal | code: u8 {
  full            | 1
  other_recording | 2
  wrong_count     | 3
}

pub type ToDevice = probe(Ticket) | play(Frame) | refused(Refusal)

pub data Outgoing { to: Device, message: ToDevice }

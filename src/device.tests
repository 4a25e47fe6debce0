// A device's side of the protocol, for tests. It's written from PROTOCOL.md, and doesn't call the
// relay's own reader or writer.
import sha256
import ./frames { Frame, FrameNumber, Span }
import ./keyring { Ticket }
import ./messages { FromDevice, Refusal, ToDevice }
import ./progress { Progress, Standing }
import ./seats { Device, Seat }

pub const secret = "a secret that is only for the tests"

pub const historian = Device { seat: Seat { interview: 0xabc, role: :historian }, recording: 11 }
pub const elder = Device { seat: Seat { interview: 0xabc, role: :elder }, recording: 22 }

pub fn key_of(seat: Seat) -> [u8; 32] {
  sha256.hmac(secret, concat([seat.interview.be_bytes(), [seat.role.code]])).to_send()
}

fn header(device: Device, kind: u8) -> List<u8> {
  seat = device.seat
  concat([[1, kind], seat.interview.be_bytes(), [seat.role.code], device.recording.be_bytes()])
}

pub fn signed(key: [u8; 32], contents: [u8]) -> List<u8> {
  concat([contents, sha256.hmac(key, contents).to_send()[..16]])
}

pub fn raw(device: Device, kind: u8, body: [u8]) -> List<u8> {
  signed(key_of(device.seat), concat([header(device, kind), body]))
}

// A frame of speech that's unlike the others near it. Its bytes are letters, so that a scene can
// search the disk for them.
pub fn spoken(number: FrameNumber) -> Frame {
  text = words_of(number)
  var samples = [u8(0); 160]
  for index, byte in text.bytes { samples[index] = byte }

  Frame { number, sound: :samples(samples) }
}

pub fn words_of(number: FrameNumber) -> Text { "w{number.zero_pad(7)}".repeat(20) }

fn numbers(values: [Int]) -> List<u8> { values.flat_map(value => copy u32(value).be_bytes()[..]) }

fn frame_bytes(frame: Frame) -> List<u8> {
  match frame.sound {
    :silence => numbers([frame.number])
    :samples(samples) => concat([numbers([frame.number]), samples])
  }
}

pub fn encode(device: Device, message: FromDevice) -> List<u8> {
  match message {
    :hello => raw(device, 0x01, [u8(0); 16])
    :report(ticket, status) => raw(device, if status.is_watching { 0x07 } else { 0x02 }, concat([
      ticket.issued_micros.be_bytes(),
      ticket.seal.be_bytes(),
      [if status.has_stopped { 1 } else { 0 }],
      numbers([status.count, status.oldest, status.memory, status.uplink, status.clock]),
    ]))
    :update(:live(frame)) => raw(device, 0x03, frame_bytes(frame))
    :update(:recovered(frame)) => raw(device, 0x04, frame_bytes(frame))
    :update(:aside(aside)) =>
      raw(device, 0x05, concat([numbers([aside.since]), frame_bytes(aside.frame)]))
    :update(:withdraw(passage)) => raw(device, 0x06, numbers([passage.start, passage.end]))
    :update(:absent(passage)) => raw(device, 0x08, numbers([passage.start, passage.end]))
  }
}

fn u64_at(body: [u8], at: Int) -> u64 { body.be64(at) else panic("the body is too short") }

fn u32_at(body: [u8], at: Int) -> Int { body.be32(at) else panic("the body is too short") }

fn frame_in(body: [u8]) -> Frame {
  number = u32_at(body, 0)
  if body.size == 4 { return Frame { number, sound: :silence } }
  var samples = [u8(0); 160]
  for index, byte in body[4..] { samples[index] = byte }

  Frame { number, sound: :samples(samples) }
}

const standings: List<Standing> = [
  :not_joined,
  :finished,
  :out_of_touch,
  :catching_up,
  :needs_a_pause,
  :recording,
]

fn progress_in(part: [u8]) -> Progress {
  (start, end) = (u32_at(part, 23), u32_at(part, 27))
  Progress {
    standing: standings[part[0]],
    made: u32_at(part, 1),
    safe: u32_at(part, 5),
    withdrawn: u32_at(part, 9),
    wanted: u32_at(part, 13),
    lost: u32_at(part, 17),
    pause: part.be16(21) else panic("the body is too short"),
    retell: if (start, end) == (0, 0) { none } else { Span { start, end } },
  }
}

// Panics unless the datagram is for this device, and is signed with its key.
pub fn decode(device: Device, datagram: [u8]) -> ToDevice {
  kind = datagram[1]
  body = datagram[15..datagram.size - 16]
  if datagram != raw(device, kind, body) { panic("the datagram isn't for this device") }
  match kind {
    0x81 => :probe(Ticket { issued_micros: u64_at(body, 0), seal: u64_at(body, 8) })
    0x82 => :refused([Refusal.full, :other_recording, :wrong_count][body[0] - 1])
    0x83 => :play(frame_in(body))
    0x84 => :resend(List.filled_by(body.size / 4, index => FrameNumber(u32_at(body, 4 * index))))
    0x85 => :erased(Span { start: u32_at(body, 0), end: u32_at(body, 4) })
    0x86 => :receipt(u32_at(body, 0))
    0x87 if body.size == 62 => :progress(progress_in(body[..31]), progress_in(body[31..]))
    else => panic("the kind is unknown")
  }
}

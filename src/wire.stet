// Reads and writes datagrams. PROTOCOL.md describes them.
must only panic explicitly

import cursor
import sha256
import ./clocks { SampleCount }
import ./frames { Frame, FrameCount, FrameNumber, Span }
import ./keyring { Keyring, Ticket }
import ./messages { Aside, FromDevice, Status, ToDevice }
import ./progress { Progress }
import ./seats { Device, Role, Seat }

const version = 1
const header_size = 15
const tag_size = 16
const ticket_size = 16

pub const probe_size = header_size + ticket_size + tag_size
pub const max_datagram_size = 512

pub data Received { from: Device, message: FromDevice }

// The datagram is malformed, or wasn't signed with its seat's key.
pub data Unreadable {}

fn tag(keys: Keyring, seat: Seat, contents: [u8]) -> List<u8> {
  copy sha256.hmac(keys.seat_key(seat), contents).to_send()[..tag_size]
}

// Looks at every byte, so that the time taken says nothing about where a forged tag is wrong.
fn tags_match(expected: [u8], given: [u8]) -> Bool {
  require expected.size == given.size
  claim result == (expected == given)

  var difference = u8(0)
  for index, byte in expected { difference |= byte ^ given[index] }

  difference == 0
}

pub fn read(keys: Keyring, datagram: [u8]) -> Received fails Unreadable {
  // It's read only if it ends with the tag of all the rest, under the key of the seat that it's
  // from.
  claim if succeeds {
    datagram.size >= 16
      and datagram[datagram.size - 16..]
        == tag(keys, result.from.seat, datagram[..datagram.size - 16])
  }

  if datagram.size < header_size + tag_size { fail Unreadable {} }
  signed_size = datagram.size - tag_size
  contents = datagram[..signed_size]
  received = read_contents(contents) catch _ { fail Unreadable {} }
  if not tags_match(tag(keys, received.from.seat, contents), datagram[signed_size..]) {
    fail Unreadable {}
  }

  received
}

fn read_contents(contents: [u8]) -> Received {
  var fields = cursor.new(contents)
  if fields.u8() != version { fail Unreadable {} }
  kind = fields.u8()
  interview = fields.be64()
  role_code = fields.u8()
  role = Role.all.first_where(role => role.code == role_code) else fail Unreadable {}
  from = Device { seat: Seat { interview, role }, recording: fields.be32() }
  message = read_message(kind, edit fields)
  if not fields.is_at_end() { fail Unreadable {} }
  Received { from, message }
}

fn read_message(kind: u8, edit fields: cursor.Cursor) -> FromDevice {
  match kind {
    0x01 => {
      _ = fields.bytes(ticket_size)  // This padding makes a hello as large as its answer.
      :hello
    }
    0x02 | 0x07 => {
      ticket = Ticket { issued_micros: fields.be64(), seal: fields.be64() }
      :report(ticket, read_status(edit fields, is_watching: kind == 0x07))
    }
    0x03 => :update(:live(read_frame(edit fields)))
    0x04 => :update(:recovered(read_frame(edit fields)))
    0x05 => :update(:aside(read_aside(edit fields)))
    0x06 => :update(:withdraw(read_span(edit fields)))
    0x08 => :update(:absent(read_absence(edit fields)))
    else => fail Unreadable {}
  }
}

fn read_count(edit fields: cursor.Cursor) -> FrameCount {
  FrameCount.of(fields.be32()) else fail Unreadable {}
}

fn read_status(edit fields: cursor.Cursor, is_watching: Bool) -> Status {
  has_stopped = match fields.u8() {
    0 => false
    1 => true
    else => fail Unreadable {}
  }

  count = read_count(edit fields)
  oldest = read_count(edit fields)
  if oldest > count { fail Unreadable {} }
  memory = read_count(edit fields)
  uplink = fields.be32()
  clock = SampleCount.of(fields.be32()) else fail Unreadable {}
  Status { has_stopped, count, oldest, memory, uplink, clock, is_watching }
}

fn read_frame(edit fields: cursor.Cursor) -> Frame {
  number = FrameNumber.of(fields.be32()) else fail Unreadable {}
  if fields.is_at_end() { return Frame { number, sound: :silence } }
  var samples = [u8(0); frames.frame_samples]
  for edit sample in samples { sample = fields.u8() }

  Frame { number, sound: :samples(samples) }
}

fn read_aside(edit fields: cursor.Cursor) -> Aside {
  since = read_count(edit fields)
  frame = read_frame(edit fields)
  if since > frame.number { fail Unreadable {} }
  Aside { since, frame }
}

fn read_span(edit fields: cursor.Cursor) -> Span {
  start = read_count(edit fields)
  end = read_count(edit fields)
  if start >= end { fail Unreadable {} }
  Span { start, end }
}

// It counts only for frames that have been made, so its end can be any number.
fn read_absence(edit fields: cursor.Cursor) -> Span {
  start = read_count(edit fields)
  end = min(Int(fields.be32()), frames.max_frames)
  if start >= end { fail Unreadable {} }
  Span { start, end }
}

// These kinds differ from the devices', so the relay's datagrams can't be played back to it.
table kind_of(message: ToDevice) -> u8 {
  :probe(_)       => 0x81
  :refused(_)     => 0x82
  :play(_)        => 0x83
  :resend(_)      => 0x84
  :erased(_)      => 0x85
  :receipt(_)     => 0x86
  :progress(_, _) => 0x87
}

fn put_progress(edit datagram: List<u8>, progress: Progress) {
  datagram.push(progress.standing.code)
  for count in [progress.made, progress.safe, progress.withdrawn, progress.wanted, progress.lost] {
    datagram.put_be32(u32(count))
  }

  datagram.put_be16(progress.pause)
  datagram.put_be32(u32(progress.retell?.start else 0))
  datagram.put_be32(u32(progress.retell?.end else 0))
}

pub fn write(keys: Keyring, to: Device, message: ToDevice) -> List<u8> {
  var datagram: List<u8> = [version, kind_of(message)]
  datagram.put_be64(to.seat.interview)
  datagram.push(to.seat.role.code)
  datagram.put_be32(to.recording)
  match message {
    :probe(ticket) => {
      datagram.put_be64(ticket.issued_micros)
      datagram.put_be64(ticket.seal)
    }
    :refused(refusal) => datagram.push(refusal.code)
    :play(frame) => {
      datagram.put_be32(u32(frame.number))
      if frame.sound is :samples(samples) { datagram.extend(samples) }
    }
    :resend(numbers) => for number in numbers { datagram.put_be32(u32(number)) }
    :erased(passage) => {
      datagram.put_be32(u32(passage.start))
      datagram.put_be32(u32(passage.end))
    }
    :receipt(missing) => datagram.put_be32(u32(missing))
    :progress(historian, elder) => {
      put_progress(edit datagram, historian)
      put_progress(edit datagram, elder)
    }
  }

  datagram.append(tag(keys, to.seat, datagram))
  datagram
}

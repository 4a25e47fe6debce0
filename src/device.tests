// A device's side of the protocol, for tests. It's written from PROTOCOL.md, and doesn't call the
// relay's own reader or writer.
import sha256
import ./keyring { Ticket }
import ./seats { Device, Seat }
import ./wire { FromDevice, ToDevice }

pub const secret = "a secret that is only for the tests"

pub const historian = Device { seat: Seat { interview: 0xabc, role: :historian }, recording: 11 }
pub const elder = Device { seat: Seat { interview: 0xabc, role: :elder }, recording: 22 }

pub fn key_of(seat: Seat) -> [u8; 32] {
  sha256.hmac(secret, concat([seat.interview.be_bytes(), [seat.role.code]])).to_send()
}

fn header(device: Device, kind: u8) -> List<u8> {
  seat = device.seat
  concat([[1, kind], seat.interview.be_bytes(), [seat.role.code], device.recording.be_bytes()])
}

pub fn signed(key: [u8; 32], contents: [u8]) -> List<u8> {
  concat([contents, sha256.hmac(key, contents).to_send()[..16]])
}

pub fn raw(device: Device, kind: u8, body: [u8]) -> List<u8> {
  signed(key_of(device.seat), concat([header(device, kind), body]))
}

pub fn encode(device: Device, message: FromDevice) -> List<u8> {
  match message {
    :hello => raw(device, 0x01, [u8(0); 16])
  }
}

fn u64_at(body: [u8], at: Int) -> u64 { body.be64(at) else panic("the body is too short") }

// Panics unless the datagram is for this device, and is signed with its key.
pub fn decode(device: Device, datagram: [u8]) -> ToDevice {
  kind = datagram[1]
  body = datagram[15..datagram.size - 16]
  if datagram != raw(device, kind, body) { panic("the datagram isn't for this device") }
  match kind {
    0x81 => :probe(Ticket { issued_micros: u64_at(body, 0), seal: u64_at(body, 8) })
    else => panic("the kind is unknown")
  }
}

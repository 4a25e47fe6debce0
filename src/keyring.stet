// The seats' keys, and the tickets that show where a device can be reached.
must only panic explicitly

import sha256
import ./seats { Seat }

pub const min_secret_size = 32

pub type Bytes32 = [u8; 32]

// A probe carries a ticket, and the device sends it back. Only the relay can make one, and it's
// only good from the address that it was sent to, so a copied datagram can't take over a seat.
pub data Ticket { issued_micros: u64, seal: u64 }

// `ticket_key` is new in each run, so that no ticket outlasts a restart.
pub type Keyring { secret: List<u8>, ticket_key: List<u8> }
  where secret.size >= min_secret_size, ticket_key.size > 0

// Returns none if the secret is too short.
pub fn new(secret: [u8]) -> Keyring? {
  if secret.size < min_secret_size { return none }
  Keyring { secret, ticket_key: Random.bytes(32) }
}

fn seat_bytes(seat: Seat) -> List<u8> { concat([seat.interview.be_bytes(), [seat.role.code]]) }

// Keys are derived and not stored, so an invitation needs no running relay.
pub fn Keyring.seat_key(self, seat: Seat) -> Bytes32 {
  sha256.hmac(@secret, seat_bytes(seat)).to_send()
}

fn Keyring.seal(self, seat: Seat, address: Str, issued_micros: u64) -> u64 {
  contents = concat([seat_bytes(seat), issued_micros.be_bytes(), address])
  sha256.hmac(@ticket_key, contents).to_send().be64(0) else panic("a MAC has 32 bytes")
}

pub fn Keyring.ticket(self, seat: Seat, address: Str, now: Moment) -> Ticket {
  issued_micros = u64.wrap(now.micros())
  Ticket { issued_micros, seal: @seal(seat, address, issued_micros) }
}

// Returns when the ticket was issued, or none if it wasn't issued to this seat at this address.
pub fn Keyring.issued_at(self, ticket: Ticket, seat: Seat, address: Str) -> Moment? {
  if ticket.seal != @seal(seat, address, ticket.issued_micros) { return none }
  Moment.checked_from_micros(Int.wrap(ticket.issued_micros))
}

const elder = Seat { interview: 7, role: :elder }

fn ring(letter: Str = "s") -> Keyring { new(letter.repeat(32)) else panic("it's long enough") }

expect new("short") is none

test "each seat has its own key, which only the secret decides" {
  key = ring().seat_key(elder)
  expect key == ring().seat_key(elder)
  expect key != ring("t").seat_key(elder)
  expect key != ring().seat_key(Seat { interview: 7, role: :historian })
  expect key != ring().seat_key(Seat { interview: 8, role: :elder })
}

test "a ticket is good for one seat, one address, one time and one run" {
  keys = ring()
  now = Clock.now()
  ticket = keys.ticket(elder, "10.0.0.1:5", now)
  expect keys.issued_at(ticket, elder, "10.0.0.1:5") == now
  expect keys.issued_at(ticket, elder, "10.0.0.1:6") is none
  expect keys.issued_at(ticket, Seat { ..elder, role: :historian }, "10.0.0.1:5") is none
  expect ring().issued_at(ticket, elder, "10.0.0.1:5") is none

  later = Ticket { ..ticket, issued_micros: ticket.issued_micros + 1 }
  expect keys.issued_at(later, elder, "10.0.0.1:5") is none
}

import ./device { elder, historian }

fn keys() -> Keyring { keyring.new(device.secret) else panic("it's long enough") }

test "the relay reads what a device writes" (from: Device, message: FromDevice) {
  expect read(keys(), device.encode(from, message)) == Received { from, message }
}

test "a device reads what the relay writes, and the relay doesn't" (to: Device, message: ToDevice) {
  datagram = write(keys(), to, message)
  expect device.decode(to, datagram) == message
  expect read(keys(), datagram) fails Unreadable {}
}

test "a datagram with any byte changed is unreadable" (message: FromDevice) {
  datagram = device.encode(elder, message)
  for index in 0..datagram.size {
    var changed = copy datagram
    changed[index] ^= 1
    expect read(keys(), changed) fails Unreadable {}
    expect read(keys(), datagram[..index]) fails Unreadable {}
  }
}

test "one speaker's key can't sign for the other" {
  datagram = device.encode(elder, :hello)
  forged = device.signed(device.key_of(historian.seat), datagram[..datagram.size - 16])
  expect read(keys(), forged) fails Unreadable {}
}

expect device.encode(elder, :hello).size == probe_size

test "a signed datagram is still unreadable if a number or a size is out of range" {
  too_large = u32(frames.max_frames).be_bytes()
  expect read(keys(), device.raw(elder, 0x03, too_large)) fails Unreadable {}
  expect read(keys(), device.raw(elder, 0x03, [u8(0); 163])) fails Unreadable {}
  expect read(keys(), device.raw(elder, 0x03, [u8(0); 165])) fails Unreadable {}
  expect read(keys(), device.raw(elder, 0x05, [0, 0, 0, 2, 0, 0, 0, 1])) fails Unreadable {}
  expect read(keys(), device.raw(elder, 0x06, [0, 0, 0, 2, 0, 0, 0, 2])) fails Unreadable {}
  expect read(keys(), device.raw(elder, 0x08, [0, 0, 0, 2, 0, 0, 0, 2])) fails Unreadable {}
}

test "a signed body of any shape is read or refused" (kind: u8, body: List<u8>) {
  received = read(keys(), device.raw(elder, kind % 9, body)) catch _ { return }
  expect received.from == elder
}

#!/usr/bin/env python3
"""A stand-in for a speaker's device, which plays a sound file into the relay over a bad link.

It follows PROTOCOL.md and shares no code with the relay, so the scripts in test/ and slow/ use it too.
"""
import argparse, array, hmac, math, random, select, socket, struct, sys, time, wave

HELLO, REPORT, LIVE, RECOVERED, ASIDE, WITHDRAW = range(0x01, 0x07)
PROBE, REFUSED, PLAY, RESEND, ERASED, RECEIPT = range(0x81, 0x87)
ROLES = ["historian", "elder"]
REFUSALS = {1: "the relay is full", 2: "the seat has another recording", 3: "the count is wrong"}
RATE, FRAME = 8000, 160


def to_mu_law(sample):
    magnitude = min(abs(sample), 32635) + 0x84
    exponent = magnitude.bit_length() - 8
    return ~((0x80 if sample < 0 else 0) | exponent << 4 | magnitude >> (exponent + 3) & 0x0F) & 0xFF


def from_mu_law(code):
    bits = ~code & 0xFF
    magnitude = (2 * (bits & 0x0F) + 33) * 2 ** ((bits >> 4 & 7) + 2) - 132
    return -magnitude if bits & 0x80 else magnitude


def to_frames(samples):
    """Cuts 16-bit samples into frames, of which the silent ones are empty."""
    pieces = [samples[at : at + FRAME] for at in range(0, len(samples) - FRAME + 1, FRAME)]
    return [bytes(map(to_mu_law, piece)) if max(map(abs, piece)) > 64 else b"" for piece in pieces]


def humming(seconds, pitch):
    """Something to say for want of a file: a second and a half of tune, and then a pause as long."""
    def sample(t):
        note = pitch * [1, 1.25, 1.5][int(t * 2) % 3]
        return int(8000 * math.sin(math.tau * t) ** 2 * math.sin(math.tau * note * t)) if t % 3 < 1.5 else 0
    return [sample(n / RATE) for n in range(int(seconds * RATE))]


class Link:
    """Signed datagrams to and from the relay. A share of them is lost in each direction."""

    def __init__(self, address, interview, role, key, loss=0.0):
        self.socket = socket.socket(socket.AF_INET, socket.SOCK_DGRAM)
        self.socket.connect(address)
        self.name = bytes.fromhex(interview) + bytes([ROLES.index(role)]) + random.randbytes(4)
        self.key, self.loss = bytes.fromhex(key), loss

    def signed(self, kind, body):
        contents = bytes([1, kind]) + self.name + body
        return contents + hmac.digest(self.key, contents, "sha256")[:16]

    def send(self, kind, body):
        if random.random() >= self.loss:
            try:
                self.socket.send(self.signed(kind, body))
            except ConnectionRefusedError:
                pass  # The relay is down, which is just more loss.

    def receive(self, timeout):
        """Returns a message's kind and body, or two Nones."""
        if select.select([self.socket], [], [], max(timeout, 0))[0]:
            try:
                datagram = self.socket.recv(1024)
            except ConnectionRefusedError:
                return None, None
            is_signed = len(datagram) >= 31 and hmac.compare_digest(
                datagram, self.signed(datagram[1], datagram[15:-16]))
            if is_signed and random.random() >= self.loss:
                return datagram[1], datagram[15:-16]
        return None, None


def speak(link, frames, memory=3000, uplink=12_382, drift_ppm=0, aside=range(0), started=None):
    """Plays the frames in real time, with those in `aside` off the record, and waits for a receipt.

    Returns the numbers of the frames that it heard, how many it sent again, and how many are missing.
    """
    started = started or time.monotonic()
    count, resent, heard, missing, is_erased = 0, 0, [], None, not aside
    next_hello = next_withdrawal = 0
    give_up = started + len(frames) * FRAME / RATE + 120

    def clock():
        return max(int((time.monotonic() - started) * RATE * (1 + drift_ppm / 1e6)), 0)

    while missing is None or not is_erased:
        now = time.monotonic()
        if now > give_up:
            sys.exit("the relay sent no receipt")
        while count < min(clock() // FRAME, len(frames)):
            frame = struct.pack(">I", count) + frames[count]
            if count in aside:
                link.send(ASIDE, struct.pack(">I", aside.start) + frame)
            else:
                link.send(LIVE, frame)
            count += 1
        if now >= next_hello:
            link.send(HELLO, bytes(16))
            next_hello = now + 1
        if not is_erased and count >= min(aside.stop, len(frames)) and now >= next_withdrawal:
            link.send(WITHDRAW, struct.pack(">II", aside.start, aside.stop))
            next_withdrawal = now + 0.5

        kind, body = link.receive(0.002)
        oldest = max(count - memory, 0)
        if kind == PROBE:
            has_stopped = count == len(frames)
            status = struct.pack(">?5I", has_stopped, count, oldest, memory, uplink, 0 if has_stopped else clock())
            link.send(REPORT, body + status)
            next_hello = now + 1
        elif kind == PLAY:
            heard.append(struct.unpack(">I", body[:4])[0])
        elif kind == RESEND:
            for (number,) in struct.iter_unpack(">I", body):
                if oldest <= number < count and number not in aside:
                    link.send(RECOVERED, struct.pack(">I", number) + frames[number])
                    resent += 1
        elif kind == ERASED:
            is_erased = True
        elif kind == RECEIPT:
            (missing,) = struct.unpack(">I", body)
        elif kind == REFUSED:
            sys.exit(f"refused: {REFUSALS[body[0]]}")
    return heard, resent, missing


def read_wav(path):
    with wave.open(path) as file:
        if (file.getnchannels(), file.getsampwidth(), file.getframerate()) != (1, 2, RATE):
            sys.exit(f"{path} has to be mono, with 16-bit samples at 8 kHz")
        return array.array("h", file.readframes(file.getnframes()))


def main():
    parser = argparse.ArgumentParser(description=__doc__.splitlines()[0])
    parser.add_argument("relay", help="HOST:PORT")
    parser.add_argument("invitation", help="a file with what `invite` printed")
    parser.add_argument("role", choices=ROLES)
    parser.add_argument("--wav", help="what to say (12 s of humming by default)")
    parser.add_argument("--loss", type=float, default=0, help="the percentage of datagrams to lose")
    parser.add_argument("--drift", type=int, default=0, help="how fast the clock runs, in ppm")
    parser.add_argument("--memory", type=float, default=60, help="the seconds of sound that it keeps")
    parser.add_argument("--aside", type=float, nargs=2, default=[0, 0], metavar=("FROM", "TO"),
                        help="the seconds that are off the record")
    options = parser.parse_args()

    with open(options.invitation) as file:
        invitation = dict(line.split() for line in file)
    host, port = options.relay.rsplit(":", 1)
    link = Link((host, int(port)), invitation["interview"], options.role, invitation[options.role],
                options.loss / 100)
    pitch = 330 if options.role == "historian" else 220
    frames = to_frames(read_wav(options.wav) if options.wav else humming(12, pitch))
    heard, resent, missing = speak(link, frames, memory=int(options.memory * 50), drift_ppm=options.drift,
                                   aside=range(*(int(second * 50) for second in options.aside)))
    print(f"{options.role}: made {len(frames)} frames, heard {len(heard)}, resent {resent}, missing {missing}")


if __name__ == "__main__":
    main()

#!/usr/bin/env python3
"""A stand-in for a speaker's device, which plays a sound file into the relay over a bad link.

It follows PROTOCOL.md and shares no code with the relay, so the scripts in test/ and slow/ use it too.
"""
import argparse, array, collections, dataclasses, hmac, math, random, select, socket, struct, sys, time, wave

HELLO, REPORT, LIVE, RECOVERED, ASIDE, WITHDRAW, WATCH, ABSENT = range(0x01, 0x09)
PROBE, REFUSED, PLAY, RESEND, ERASED, RECEIPT, PROGRESS = range(0x81, 0x88)
NOT_JOINED, FINISHED, OUT_OF_TOUCH, CATCHING_UP, NEEDS_A_PAUSE, RECORDING = range(6)
ROLES = ["historian", "elder"]
REFUSALS = {1: "the relay is full", 2: "the seat has another recording", 3: "the count is wrong"}
RATE, FRAME = 8000, 160


def to_mu_law(sample):
    magnitude = min(abs(sample), 32635) + 0x84
    exponent = magnitude.bit_length() - 8
    return ~((0x80 if sample < 0 else 0) | exponent << 4 | magnitude >> (exponent + 3) & 0x0F) & 0xFF


def from_mu_law(code):
    bits = ~code & 0xFF
    magnitude = (2 * (bits & 0x0F) + 33) * 2 ** ((bits >> 4 & 7) + 2) - 132
    return -magnitude if bits & 0x80 else magnitude


def to_frames(samples):
    """Cuts 16-bit samples into frames, of which the silent ones are empty."""
    pieces = [samples[at : at + FRAME] for at in range(0, len(samples) - FRAME + 1, FRAME)]
    return [bytes(map(to_mu_law, piece)) if max(map(abs, piece)) > 64 else b"" for piece in pieces]


def humming(seconds, pitch):
    """Something to say for want of a file: a second and a half of tune, and then a pause as long."""
    def sample(t):
        note = pitch * [1, 1.25, 1.5][int(t * 2) % 3]
        return int(8000 * math.sin(math.tau * t) ** 2 * math.sin(math.tau * note * t)) if t % 3 < 1.5 else 0
    return [sample(n / RATE) for n in range(int(seconds * RATE))]


@dataclasses.dataclass
class Status:
    """What a device says of itself in answer to a probe. By default it has no room for recovery."""
    count: int = 0
    has_stopped: bool = False
    oldest: int = 0
    memory: int = 3000
    uplink: int = 0
    clock: int = 0
    is_watching: bool = False


class Link:
    """Signed datagrams to and from the relay. A share of them is lost in each direction."""

    def __init__(self, address, interview, role, key, loss=0.0):
        self.socket = socket.socket(socket.AF_INET, socket.SOCK_DGRAM)
        self.socket.connect(address)
        self.role = ROLES.index(role)
        self.name = bytes.fromhex(interview) + bytes([self.role]) + random.randbytes(4)
        self.key, self.loss = bytes.fromhex(key), loss

    def signed(self, kind, body):
        contents = bytes([1, kind]) + self.name + body
        return contents + hmac.digest(self.key, contents, "sha256")[:16]

    def send(self, kind, body):
        if random.random() >= self.loss:
            try:
                self.socket.send(self.signed(kind, body))
            except ConnectionRefusedError:
                pass  # The relay is down, which is just more loss.

    def send_hello(self):
        self.send(HELLO, bytes(16))

    def send_status(self, ticket, status):
        fields = status.has_stopped, status.count, status.oldest, status.memory, status.uplink, status.clock
        self.send(WATCH if status.is_watching else REPORT, ticket + struct.pack(">?5I", *fields))

    def send_frame(self, kind, number, sound):
        self.send(kind, struct.pack(">I", number) + sound)

    def send_passage(self, kind, passage):
        self.send(kind, struct.pack(">II", passage.start, passage.stop))

    def receive(self, timeout):
        """Returns a message's kind and body, or two Nones."""
        if select.select([self.socket], [], [], max(timeout, 0))[0]:
            try:
                datagram = self.socket.recv(1024)
            except ConnectionRefusedError:
                return None, None
            is_signed = len(datagram) >= 31 and hmac.compare_digest(
                datagram, self.signed(datagram[1], datagram[15:-16]))
            if is_signed and random.random() >= self.loss:
                return datagram[1], datagram[15:-16]
        return None, None


def read_numbers(body):
    return [number for (number,) in struct.iter_unpack(">I", body)]


Progress = collections.namedtuple("Progress", "state made safe withdrawn wanted lost pause retell_start retell_end")


def read_progress(body):
    """Returns the historian's progress and the elder's."""
    return [Progress(*fields) for fields in struct.iter_unpack(">B5IH2I", body)]


def time_of(frame):
    minutes, seconds = divmod(frame * FRAME / RATE, 60)
    return f"{minutes:.0f}:{seconds:05.2f}"


def describe_state(progress):
    wait = "the link is too narrow to say for how long" if progress.pause == 65_535 else f"about {progress.pause} s"
    return {
        NOT_JOINED: "has not joined",
        FINISHED: f"has finished, with {progress.lost} frames lost: the device can be switched off",
        OUT_OF_TOUCH: "is out of touch: check that the device is on and connected",
        CATCHING_UP: "is catching up: leave the device on" + (f" ({wait})" if progress.wanted else ""),
        NEEDS_A_PAUSE: f"needs a pause: stay quiet ({wait})",
        RECORDING: "is recording",
    }[progress.state]


def describe_retell(progress):
    if progress.retell_end == 0:
        return "has no passage to retell"
    return (f"has a lost passage to retell, from {time_of(progress.retell_start)} to {time_of(progress.retell_end)}"
            f" (frames {progress.retell_start} to {progress.retell_end - 1})")


class Watcher:
    """Says when either speaker's state or passage to retell changes."""

    def __init__(self, say):
        self.say, self.states, self.retells = say, [None, None], [(0, 0), (0, 0)]
        self.last_active = time.monotonic()

    def hear(self, body):
        for index, progress in enumerate(read_progress(body)):
            retell = (progress.retell_start, progress.retell_end)
            if progress.state != self.states[index]:
                self.say(f"The {ROLES[index]} {describe_state(progress)}.")
            if retell != self.retells[index]:
                self.say(f"The {ROLES[index]} {describe_retell(progress)}.")
            self.states[index], self.retells[index] = progress.state, retell
        if {CATCHING_UP, NEEDS_A_PAUSE, RECORDING} & set(self.states):
            self.last_active = time.monotonic()

    def is_waiting(self):
        """Whether a speaker has yet to finish. One who's out of touch is given 10 s to come back."""
        return not set(self.states) <= {NOT_JOINED, FINISHED} and time.monotonic() < self.last_active + 10


def speak(link, frames, memory=3000, uplink=12_382, drift_ppm=0, aside=range(0), started=None, watcher=None,
          off=range(0)):
    """Plays the frames in real time, with those in `aside` off the record, and waits for a receipt.
    It never makes those in `off`, as if it had restarted.
    With a watcher, it then stays until the other speaker has finished too.

    Returns the numbers of the frames that it heard, how many it sent again, and how many are missing.
    """
    started = started or time.monotonic()
    count, resent, heard, missing, is_erased = 0, 0, [], None, not aside
    next_hello = next_withdrawal = 0
    give_up = started + len(frames) * FRAME / RATE + 120

    def clock():
        return max(int((time.monotonic() - started) * RATE * (1 + drift_ppm / 1e6)), 0)

    while (is_owed := missing is None or not is_erased) or (watcher and watcher.is_waiting()):
        now = time.monotonic()
        if is_owed and now > give_up:
            sys.exit("the relay sent no receipt")
        while count < min(clock() // FRAME, len(frames)):
            if count in aside:
                link.send(ASIDE, struct.pack(">II", aside.start, count) + frames[count])
            elif count not in off:
                link.send_frame(LIVE, count, frames[count])
            count += 1
        if now >= next_hello:
            link.send_hello()
            next_hello = now + 1
        if not is_erased and count >= min(aside.stop, len(frames)) and now >= next_withdrawal:
            link.send_passage(WITHDRAW, aside)
            next_withdrawal = now + 0.5

        kind, body = link.receive(0.002)
        oldest = max(count - memory, 0)
        if kind == PROBE:
            has_stopped = count == len(frames)
            samples = 0 if has_stopped else clock()
            link.send_status(body, Status(count, has_stopped, oldest, memory, uplink, samples, bool(watcher)))
            next_hello = now + 1
        elif kind == PLAY:
            heard.append(struct.unpack(">I", body[:4])[0])
        elif kind == RESEND:
            for number in read_numbers(body):
                if lacked := next((part for part in (range(oldest), off, aside) if number in part), None):
                    link.send_passage(ABSENT, lacked)
                elif number < count:
                    link.send_frame(RECOVERED, number, frames[number])
                    resent += 1
        elif kind == ERASED:
            is_erased = True
        elif kind == RECEIPT:
            (missing,) = struct.unpack(">I", body)
        elif kind == PROGRESS and watcher:
            watcher.hear(body)
        elif kind == REFUSED:
            sys.exit(f"refused: {REFUSALS[body[0]]}")
    return heard, resent, missing


def read_wav(path):
    with wave.open(path) as file:
        if (file.getnchannels(), file.getsampwidth(), file.getframerate()) != (1, 2, RATE):
            sys.exit(f"{path} has to be mono, with 16-bit samples at 8 kHz")
        return array.array("h", file.readframes(file.getnframes()))


def main():
    parser = argparse.ArgumentParser(description=__doc__.splitlines()[0])
    parser.add_argument("relay", help="HOST:PORT")
    parser.add_argument("invitation", help="a file with what `invite` printed")
    parser.add_argument("role", choices=ROLES)
    parser.add_argument("--wav", help="what to say (12 s of humming by default)")
    parser.add_argument("--loss", type=float, default=0, help="the percentage of datagrams to lose")
    parser.add_argument("--drift", type=int, default=0, help="how fast the clock runs, in ppm")
    parser.add_argument("--memory", type=float, default=60, help="the seconds of sound that it keeps")
    parser.add_argument("--aside", type=float, nargs=2, default=[0, 0], metavar=("FROM", "TO"),
                        help="the seconds that are off the record")
    parser.add_argument("--off", type=float, nargs=2, default=[0, 0], metavar=("FROM", "TO"),
                        help="the seconds in which it makes no frames, as if it had restarted")
    parser.add_argument("--watch", action="store_true", help="say whether both speakers' sound is safe")
    options = parser.parse_args()

    with open(options.invitation) as file:
        invitation = dict(line.split() for line in file)
    host, port = options.relay.rsplit(":", 1)
    link = Link((host, int(port)), invitation["interview"], options.role, invitation[options.role],
                options.loss / 100)
    pitch = 330 if options.role == "historian" else 220
    frames = to_frames(read_wav(options.wav) if options.wav else humming(12, pitch))
    watcher = Watcher(lambda line: print(line, flush=True)) if options.watch else None
    aside, off = (range(*(int(second * 50) for second in times)) for times in (options.aside, options.off))
    heard, resent, missing = speak(link, frames, memory=int(options.memory * 50), drift_ppm=options.drift,
                                   aside=aside, watcher=watcher, off=off)
    print(f"{options.role}: made {len(frames)} frames, heard {len(heard)}, resent {resent}, missing {missing}")


if __name__ == "__main__":
    main()

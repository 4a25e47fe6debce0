"""Runs the built relay for the scripts in test/ and slow/, in the current folder, and talks to it."""
import contextlib, dataclasses, json, os, subprocess, sys, time

sys.path.insert(0, os.path.join(os.path.dirname(os.path.realpath(__file__)), "..", "demo"))
import device

PROGRAM = os.environ["PROGRAM"]
ADDRESS = ("127.0.0.1", int(os.environ["PORT"]))
ENVIRONMENT = {**os.environ, "RELAY_SECRET": os.urandom(16).hex()}
MAX_FRAMES = 8 * 3600 * 50
SOUND = bytes(range(32, 192))


@contextlib.contextmanager
def relay():
    command = [PROGRAM, "serve", "--listen", "%s:%d" % ADDRESS]
    process = subprocess.Popen(command, env=ENVIRONMENT, stdout=subprocess.PIPE, text=True)
    try:
        assert process.stdout.readline().startswith("listening on ")
        yield process
        process.terminate()
        assert process.wait(20) == 0
    finally:
        process.kill()


def invite():
    """Returns a new interview's name, and a link for each role."""
    printed = subprocess.check_output([PROGRAM, "invite"], env=ENVIRONMENT, text=True)
    invitation = dict(line.split() for line in printed.splitlines())
    name = invitation["interview"]
    return name, [device.Link(ADDRESS, name, role, invitation[role]) for role in device.ROLES]


def wait_for_report(name, timeout, is_new=lambda report: True):
    """Waits for a report that passes `is_new`, since an old one stays until it's replaced."""
    path = f"data/recordings/{name}/report.json"
    deadline, seen = time.monotonic() + timeout, None
    while True:
        if os.path.exists(path) and (written := os.stat(path).st_mtime_ns) != seen:
            seen = written
            with open(path) as file:
                if is_new(found := json.load(file)):
                    return found
        assert time.monotonic() < deadline, "no report was written"
        time.sleep(0.1)


class Phone:
    """A device that a script drives. It answers probes with its status and requests with its sound, and
    keeps what it's told. `sound` is given a frame's number. Without one, it answers no requests."""

    def __init__(self, link, sound=lambda number: SOUND, **status):
        self.link, self.sound, self.status = link, sound, device.Status(**status)
        self.is_probed = False
        self.asked = set()  # the frames that it has been asked for
        self.heard = []  # the number and sound of each frame that was played to it
        self.told = []  # its own speaker's progress
        self.missing = None  # the count in its latest receipt
        self.erased = None  # the passage that was last confirmed

    def update(self, **changes):
        self.status = dataclasses.replace(self.status, **changes)

    def say(self, number):
        self.link.send_frame(device.LIVE, number, self.sound(number))

    def upload(self, number):
        self.link.send_frame(device.RECOVERED, number, self.sound(number))

    def listen(self, timeout=0):
        """Handles one message, and returns its kind, or None if none came."""
        kind, body = self.link.receive(timeout)
        assert kind != device.REFUSED, device.REFUSALS[body[0]]
        if kind == device.PROBE:
            self.is_probed = True
            self.link.send_status(body, self.status)
        elif kind == device.RESEND:
            for number in device.read_numbers(body):
                self.asked.add(number)
                if self.sound:
                    self.upload(number)
        elif kind == device.PLAY:
            self.heard.append((*device.read_numbers(body[:4]), body[4:]))
        elif kind == device.PROGRESS:
            self.told.append(device.read_progress(body)[self.link.role])
        elif kind == device.RECEIPT:
            (self.missing,) = device.read_numbers(body)
        elif kind == device.ERASED:
            self.erased = range(*device.read_numbers(body))
        return kind

    def listen_for(self, seconds, until=None):
        """Handles what has arrived and what comes in that time. Returns True as soon as one is of that kind."""
        deadline = time.monotonic() + seconds
        while (kind := self.listen(deadline - time.monotonic())) or time.monotonic() < deadline:
            if until and kind == until:
                return True
        return False

    def discard_waiting(self):
        while self.link.receive(0) != (None, None):
            pass

    def report(self, **changes):
        """Joins, or reports at once, whatever was waiting to be read."""
        self.update(**changes)
        self.discard_waiting()
        self.link.send_hello()
        assert self.listen_for(20, until=device.PROBE), "a hello gets a probe"

    def withdraw(self, passage, timeout):
        """Repeats a withdrawal until it's confirmed."""
        deadline, self.erased = time.monotonic() + timeout, None
        while self.erased != passage:
            assert time.monotonic() < deadline, "the withdrawal wasn't confirmed"
            self.link.send_passage(device.WITHDRAW, passage)
            self.listen_for(0.1, until=device.ERASED)


def time_live_frame(speaker, listener, number, timeout):
    """Returns the milliseconds until the frame is played."""
    sent = time.monotonic()
    speaker.say(number)
    assert listener.listen_for(timeout, until=device.PLAY), "a live frame wasn't played"
    return (time.monotonic() - sent) * 1000


def print_delays(delays):
    delays = sorted(delays)
    print(f"live frames: median {delays[len(delays) // 2]:.1f} ms,",
          f"99% {delays[len(delays) * 99 // 100]:.1f} ms, worst {delays[-1]:.1f} ms")

"""Runs the built relay for the scripts in test/ and slow/, in the current folder."""
import contextlib, json, os, subprocess, time
import device

PROGRAM = os.environ["PROGRAM"]
ADDRESS = ("127.0.0.1", int(os.environ["PORT"]))
ENVIRONMENT = {**os.environ, "RELAY_SECRET": os.urandom(16).hex()}


@contextlib.contextmanager
def relay():
    command = [PROGRAM, "serve", "--listen", "%s:%d" % ADDRESS]
    process = subprocess.Popen(command, env=ENVIRONMENT, stdout=subprocess.PIPE, text=True)
    try:
        assert process.stdout.readline().startswith("listening on ")
        yield process
        process.terminate()
        assert process.wait(20) == 0
    finally:
        process.kill()


def invite():
    """Returns a new interview's name, and a link for each role."""
    printed = subprocess.check_output([PROGRAM, "invite"], env=ENVIRONMENT, text=True)
    invitation = dict(line.split() for line in printed.splitlines())
    name = invitation["interview"]
    return name, [device.Link(ADDRESS, name, role, invitation[role]) for role in device.ROLES]


def report(name, timeout, is_new=lambda report: True):
    """Waits for a report that passes `is_new`, since an old one stays until it's replaced."""
    path = f"data/recordings/{name}/report.json"
    deadline, seen = time.monotonic() + timeout, None
    while True:
        if os.path.exists(path) and (written := os.stat(path).st_mtime_ns) != seen:
            seen = written
            with open(path) as file:
                if is_new(found := json.load(file)):
                    return found
        assert time.monotonic() < deadline, "no report was written"
        time.sleep(0.1)

#!/usr/bin/env python3
"""Times a conversation while strace holds up each call that the built relay makes on a file."""
import contextlib, os, shutil, struct, subprocess, sys, threading, time
from concurrent.futures import ThreadPoolExecutor

sys.dont_write_bytecode = True
sys.path.insert(0, os.path.join(os.path.dirname(os.path.realpath(__file__)), "..", "demo"))
import device, harness

SOUND = bytes(range(32, 192))
DELAY = 0.5
WRITES = "/pwrite"


def skip(reason):
    with open(os.environ["SKIP_FILE"], "w") as file:
        file.write(reason)
    sys.exit()


@contextlib.contextmanager
def delaying(relay, calls, seconds):
    tracer = subprocess.Popen(["strace", "-f", "-o", "calls", "-p", str(relay.pid), "-e", f"trace={calls}",
                               "-e", f"inject={calls}:delay_enter={int(seconds * 1e6)}"], stderr=subprocess.PIPE)
    try:
        if b"attached" not in tracer.stderr.readline():
            skip("strace can't attach here")
        yield
    finally:
        tracer.terminate()
        tracer.wait()
    with open("calls") as file:
        assert file.read(), f"the relay made no call of {calls}"


def report(link, count, has_stopped=False):
    while link.receive(0) != (None, None):
        pass
    link.send(device.HELLO, bytes(16))
    while (reply := link.receive(20))[0] != device.PROBE:
        assert reply[0] is not None, "a hello gets a probe"
    link.send(device.REPORT, reply[1] + struct.pack(">?5I", has_stopped, count, 0, 3000, 0, 0))


def converse(links, should_stop):
    """Returns how long each frame took, in seconds."""
    delays = []
    while not should_stop.wait(0.02):
        sent = time.monotonic()
        links[0].send(device.LIVE, struct.pack(">I", len(delays)) + SOUND)
        while (reply := links[1].receive(20))[0] != device.PLAY:
            assert reply[0] == device.PROBE, "a live frame wasn't played"
            links[1].send(device.REPORT, reply[1] + struct.pack(">?5I", False, 0, 0, 3000, 0, 0))
        delays.append(time.monotonic() - sent)

        # The scripts run side by side, so a frame may wait for a processor, but never as long as for the disk.
        assert delays[-1] < DELAY / 2, f"a live frame took {delays[-1]:.2f} s"
    return delays


def keep_the_disk_busy():
    """Opens interviews, which reads the store, and ends them, which has their files written."""
    for _ in range(10):
        _, (link, _) = harness.invite()
        report(link, 1, has_stopped=True)
        link.send(device.RECOVERED, struct.pack(">I", 0) + SOUND)
        time.sleep(0.3)


if not shutil.which("strace"):
    skip("it needs strace")

with harness.relay() as relay, ThreadPoolExecutor() as threads:
    _, links = harness.invite()
    for link in links:
        report(link, 0)
    should_stop = threading.Event()
    conversation = threads.submit(converse, links, should_stop)
    try:
        for calls, seconds in [(WRITES, DELAY), (WRITES, 5), ("/sync", DELAY), ("/rename", DELAY), ("%file", DELAY)]:
            with delaying(relay, calls, seconds):
                keep_the_disk_busy()
            if conversation.done():
                break
    finally:
        should_stop.set()
    delays = sorted(conversation.result())

print(f"live frames: median {delays[len(delays) // 2] * 1000:.1f} ms, worst {delays[-1] * 1000:.1f} ms")

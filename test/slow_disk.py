#!/usr/bin/env python3
"""Times a conversation while strace holds up each call that the built relay makes on a file."""
import contextlib, os, shutil, subprocess, sys, threading, time
from concurrent.futures import ThreadPoolExecutor

sys.dont_write_bytecode = True
import harness

DELAY = 0.5
WRITES = "/pwrite"


def skip(reason):
    with open(os.environ["SKIP_FILE"], "w") as file:
        file.write(reason)
    sys.exit()


@contextlib.contextmanager
def delaying(relay, calls, seconds):
    tracer = subprocess.Popen(["strace", "-f", "-o", "calls", "-p", str(relay.pid), "-e", f"trace={calls}",
                               "-e", f"inject={calls}:delay_enter={int(seconds * 1e6)}"], stderr=subprocess.PIPE)
    try:
        if b"attached" not in tracer.stderr.readline():
            skip("strace can't attach here")
        yield
    finally:
        tracer.terminate()
        tracer.wait()
    with open("calls") as file:
        assert file.read(), f"the relay made no call of {calls}"


def converse(speaker, listener, should_stop):
    """Returns how long each frame took, in milliseconds."""
    delays = []
    while not should_stop.wait(0.02):
        delays.append(harness.time_live_frame(speaker, listener, len(delays), timeout=20))

        # The scripts run side by side, so a frame may wait for a processor, but never as long as for the disk.
        assert delays[-1] < 1000 * DELAY / 2, f"a live frame took {delays[-1]:.0f} ms"
    assert not (listener.asked or listener.told) and listener.missing is None and listener.erased is None
    return delays


def keep_the_disk_busy():
    """Opens interviews, which reads the store, and ends them, which has their files written."""
    for _ in range(10):
        _, (link, _) = harness.invite()
        phone = harness.Phone(link)
        phone.report(count=1, has_stopped=True)
        phone.upload(0)
        time.sleep(0.3)


if not shutil.which("strace"):
    skip("it needs strace")

with harness.relay() as relay, ThreadPoolExecutor() as threads:
    phones = [harness.Phone(link) for link in harness.invite()[1]]
    for phone in phones:
        phone.report()
    should_stop = threading.Event()
    conversation = threads.submit(converse, *phones, should_stop)
    try:
        for calls, seconds in [(WRITES, DELAY), (WRITES, 5), ("/sync", DELAY), ("/rename", DELAY), ("%file", DELAY)]:
            with delaying(relay, calls, seconds):
                keep_the_disk_busy()
            if conversation.done():
                break
    finally:
        should_stop.set()
    delays = conversation.result()

harness.print_delays(delays)

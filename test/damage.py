#!/usr/bin/env python3
"""Damages the built relay's files in ways that a simulated disk can't."""
import glob, os, shutil, struct, sys, time

sys.dont_write_bytecode = True
sys.path.insert(0, os.path.join(os.path.dirname(os.path.realpath(__file__)), "..", "demo"))
import device, harness

FRAMES = 100


def sound(link, number):
    return bytes([link.name[8] + 1, number] * 80)


def converse(link, has_stopped, seconds, withdrawal=None):
    """Answers the relay until it sends a receipt, or `erased` if there's a withdrawal.

    Returns the frames that it asked for, and the body of that message, or None if it never came.
    """
    asked, deadline = set(), time.monotonic() + seconds
    link.send(device.HELLO, bytes(16))
    while time.monotonic() < deadline:
        kind, body = link.receive(0.1)
        if kind == device.PROBE:
            link.send(device.REPORT, body + struct.pack(">?5I", has_stopped, FRAMES, 0, 3000, 100_000, 0))
            if withdrawal:
                link.send(device.WITHDRAW, struct.pack(">II", withdrawal.start, withdrawal.stop))
        elif kind == device.RESEND:
            for (number,) in struct.iter_unpack(">I", body):
                asked.add(number)
                link.send(device.RECOVERED, struct.pack(">I", number) + sound(link, number))
        elif kind == (device.ERASED if withdrawal else device.RECEIPT):
            return asked, body
    return asked, None


def check_recordings(name, links, withdrawn):
    report = harness.report(name, 30, lambda report: report["elder"]["withdrawn_frames"] == len(withdrawn))
    assert report["is_complete"]
    for role, link, silent in zip(device.ROLES, links, [[], withdrawn]):
        codes = b"".join(b"\xff" * 160 if n in silent else sound(link, n) for n in range(FRAMES))
        assert list(device.read_wav(f"data/recordings/{name}/{role}.wav")) == list(map(device.from_mu_law, codes))


with harness.relay():
    name, links = harness.invite()
    path = f"data/sound/{name}-elder.ulaw"
    assert converse(links[0], True, 30) == (set(range(FRAMES)), bytes(4))
    deadline = time.monotonic() + 30
    while not os.path.exists(path) or os.path.getsize(path) < (FRAMES - 4) * 160:
        assert time.monotonic() < deadline, "the elder's frames weren't saved"
        converse(links[1], False, 0.5)
    converse(links[1], False, 2)

    # A disk that rots changes neither a file's size nor its date. The last four frames are still
    # too new to have been asked for. The historian's end had the recordings written, so there may
    # be a late file too.
    for rotten in glob.glob(f"data/*/{name}-elder.ulaw"):
        before = os.stat(rotten)
        with open(rotten, "r+b") as file:
            file.seek(20 * 160)
            file.write(bytes(10 * 160))
        os.utime(rotten, ns=(before.st_atime_ns, before.st_mtime_ns))
    asked, receipt = converse(links[1], True, 30)
    assert asked == {*range(20, 30), *range(96, 100)} and receipt == bytes(4), (asked, receipt)
    check_recordings(name, links, [])

    # A file that can't be read isn't taken for one that has lost its frames.
    os.remove(path)
    os.mkdir(path)
    os.rename(f"data/recordings/{name}", "aside")
    time.sleep(5)  # The relay looks once a second.
    while links[1].receive(0) != (None, None):
        pass
    assert converse(links[1], True, 2) == (set(), None)
    os.rename("aside", f"data/recordings/{name}")

    # The whole folder can be cleared away.
    shutil.rmtree("data/sound")
    assert converse(links[1], True, 30, withdrawal=range(10, 20)) == (set(), struct.pack(">II", 10, 20))
    check_recordings(name, links, range(10, 20))

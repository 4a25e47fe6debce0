#!/usr/bin/env python3
"""Damages the built relay's files in ways that a simulated disk can't."""
import glob, os, shutil, sys, time

sys.dont_write_bytecode = True
import harness
from harness import device

FRAMES = 100


def new_phone(link):
    return harness.Phone(link, lambda number: bytes([link.role + 1, number] * 80), count=FRAMES, uplink=100_000)


def stop(phone, seconds):
    """Returns the frames that it's then asked for, and its receipt's count, or None if none comes."""
    phone.asked, phone.missing = set(), None
    phone.report(has_stopped=True)
    phone.listen_for(seconds, until=device.RECEIPT)
    return phone.asked, phone.missing


def check_recordings(name, phones, withdrawn):
    report = harness.wait_for_report(name, 30, lambda report: report["elder"]["withdrawn_frames"] == len(withdrawn))
    assert report["is_complete"]
    for role, phone, silent in zip(device.ROLES, phones, [[], withdrawn]):
        codes = b"".join(b"\xff" * 160 if n in silent else phone.sound(n) for n in range(FRAMES))
        assert list(device.read_wav(f"data/recordings/{name}/{role}.wav")) == list(map(device.from_mu_law, codes))


with harness.relay():
    name, links = harness.invite()
    historian, elder = phones = [new_phone(link) for link in links]
    path = f"data/sound/{name}-elder.ulaw"
    assert stop(historian, 30) == (set(range(FRAMES)), 0)
    elder.report()
    deadline = time.monotonic() + 30
    while not os.path.exists(path) or os.path.getsize(path) < (FRAMES - 4) * 160:
        assert time.monotonic() < deadline, "the elder's frames weren't saved"
        elder.listen_for(0.5)
    elder.listen_for(2)

    # A disk that rots changes neither a file's size nor its date. The last four frames are still
    # too new to have been asked for. The historian's end had the recordings written, so there may
    # be a late file too.
    for rotten in glob.glob(f"data/*/{name}-elder.ulaw"):
        before = os.stat(rotten)
        with open(rotten, "r+b") as file:
            file.seek(20 * 160)
            file.write(bytes(10 * 160))
        os.utime(rotten, ns=(before.st_atime_ns, before.st_mtime_ns))
    asked, missing = stop(elder, 30)
    assert asked == {*range(20, 30), *range(96, 100)} and missing == 0, (asked, missing)
    check_recordings(name, phones, [])

    # A file that can't be read isn't taken for one that has lost its frames.
    os.remove(path)
    os.mkdir(path)
    os.rename(f"data/recordings/{name}", "aside")
    time.sleep(5)  # The relay looks once a second.
    assert stop(elder, 2) == (set(), None)
    os.rename("aside", f"data/recordings/{name}")

    # The whole folder can be cleared away.
    shutil.rmtree("data/sound")
    elder.report()
    elder.withdraw(range(10, 20), 30)
    assert not elder.asked
    check_recordings(name, phones, range(10, 20))

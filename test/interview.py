#!/usr/bin/env python3
"""Holds a real interview through the built relay, with loss, a late start and an aside."""
import array, os, sys, time, wave
from concurrent.futures import ThreadPoolExecutor

sys.dont_write_bytecode = True
import harness
from harness import device

LATE_START = 0.7
ASIDE = range(170, 200)


def speech(pitch, clap_at):
    samples = device.humming(8, pitch)
    samples[round(clap_at * device.RATE)] = 30_000
    return device.to_frames(samples)


def expected_samples(frames, withdrawn):
    kept = [b"" if number in withdrawn else frame for number, frame in enumerate(frames)]
    return [device.from_mu_law(code) for frame in kept for code in frame or b"\xff" * device.FRAME]


os.umask(0)  # so that only the relay itself can keep its files private
with harness.relay(), ThreadPoolExecutor() as threads:
    name, links = harness.invite()
    links[0].loss, links[1].loss = 0.05, 0.2
    frames = [speech(330, clap_at=5.7), speech(220.1, clap_at=5.7 - LATE_START)]
    now = time.monotonic()
    calls = [
        threads.submit(device.speak, links[0], frames[0], started=now - LATE_START),
        threads.submit(device.speak, links[1], frames[1], started=now, aside=ASIDE),
    ]
    for call in calls:
        heard, resent, missing = call.result()
        assert len(heard) == len(set(heard)) and resent > 0 and missing == 0, (heard, resent, missing)
    report = harness.wait_for_report(name, timeout=30)

assert report["is_complete"], report
withdrawn = [(part["first_frame"], part["last_frame"]) for part in report["elder"]["withdrawn"]]
assert withdrawn == [(170, 199)], report

folder = f"data/recordings/{name}"
assert list(device.read_wav(f"{folder}/historian.wav")) == expected_samples(frames[0], [])
assert list(device.read_wav(f"{folder}/elder.wav")) == expected_samples(frames[1], ASIDE)

with wave.open(f"{folder}/together.wav") as file:
    assert file.getnchannels() == 2
    together = array.array("h", file.readframes(file.getnframes()))
claps = [channel.index(max(channel)) / 8 for channel in (together[0::2], together[1::2])]
allowed_ms = sum(report[role]["clock"]["uncertainty_ms"] for role in device.ROLES) + 1
assert abs(claps[0] - claps[1]) <= min(allowed_ms, 3), (claps, report)

aside_frame = frames[1][185]
assert aside_frame and frames[1].count(aside_frame) == 1
for parent, _, files in os.walk("data"):
    for path in files:
        with open(os.path.join(parent, path), "rb") as file:
            assert aside_frame not in file.read(), path

for parent, _, files in os.walk("data"):
    for path in [parent, *(os.path.join(parent, name) for name in files)]:
        assert os.stat(path).st_mode & 0o077 == 0, f"{path} is open to other users"

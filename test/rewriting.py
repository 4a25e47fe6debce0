#!/usr/bin/env python3
"""Keeps opening the finished files while the built relay writes them again, or fails to."""
import json, os, resource, struct, sys, threading, time
from concurrent.futures import ThreadPoolExecutor

sys.dont_write_bytecode = True
import harness
from harness import device

FRAMES = 30_000  # ten minutes, of which few arrive
CODE = 0x20
SAMPLE = struct.pack("<h", device.from_mu_law(CODE))
NAMES = ["report.json", "historian.wav", "elder.wav", "together.wav"]


def new_phone(link):
    return harness.Phone(link, lambda number: bytes([CODE]) * device.FRAME, count=FRAMES, oldest=FRAMES)


def read(file):
    with open(f"{folder}/{file}", "rb") as opened:
        return opened.read()


def has_frame(wav, number):
    """Whether the frame is heard in the file's last channel, which is the elder's."""
    (block,) = struct.unpack_from("<H", wav, 32)
    end = 44 + (number * device.FRAME + 1) * block
    return wav[end - 2:end] == SAMPLE


def keep_opening(should_stop):
    while not should_stop.wait(0.002):
        text, *wavs = map(read, NAMES)
        assert all(len(wav) == 44 + struct.unpack_from("<I", wav, 40)[0] for wav in wavs)
        if json.loads(text)["elder"]["missing"][0]["first_frame"] > 100:
            assert has_frame(wavs[1], 100) and has_frame(wavs[2], 100)


with harness.relay() as relay, ThreadPoolExecutor() as threads:
    name, links = harness.invite()
    _, elder = phones = [new_phone(link) for link in links]
    folder = f"data/recordings/{name}"
    for phone in phones:
        phone.report()
        for number in range(100):
            phone.upload(number)
            time.sleep(0.001)
    for phone in phones:
        phone.report(has_stopped=True)
    assert harness.wait_for_report(name, 30)["elder"]["missing_frames"] == FRAMES - 100

    should_stop = threading.Event()
    reader = threads.submit(keep_opening, should_stop)
    try:
        elder.report()
        elder.upload(100)
        harness.wait_for_report(name, 30, lambda report: report["elder"]["missing_frames"] == FRAMES - 101)
        assert sorted(os.listdir(folder)) == sorted(NAMES)

        # No new WAV fits now, but the start of an old one can still be overwritten.
        resource.prlimit(relay.pid, resource.RLIMIT_FSIZE, (2_000_000, 2_000_000))
        elder.report()
        elder.withdraw(range(50, 51), 30)
        for file in ["elder.wav", "together.wav"]:
            assert [has_frame(read(file), number) for number in (49, 50, 51)] == [True, False, True]
        time.sleep(2)
        assert json.loads(read("report.json"))["elder"]["withdrawn"] == []
    finally:
        should_stop.set()
    reader.result()

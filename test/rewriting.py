#!/usr/bin/env python3
"""Keeps opening the finished files while the built relay writes them again, or fails to."""
import json, os, resource, struct, sys, threading, time
from concurrent.futures import ThreadPoolExecutor

sys.dont_write_bytecode = True
sys.path.insert(0, os.path.join(os.path.dirname(os.path.realpath(__file__)), "..", "demo"))
import device, harness

FRAMES = 30_000  # ten minutes, of which few arrive
CODE = 0x20
SAMPLE = struct.pack("<h", device.from_mu_law(CODE))
NAMES = ["report.json", "historian.wav", "elder.wav", "together.wav"]


def send_frame(link, number):
    link.send(device.RECOVERED, struct.pack(">I", number) + bytes([CODE]) * device.FRAME)


def report(link, has_stopped):
    while link.receive(0) != (None, None):
        pass
    link.send(device.HELLO, bytes(16))
    while (reply := link.receive(5))[0] != device.PROBE:
        assert reply[0] is not None, "a hello gets a probe"
    link.send(device.REPORT, reply[1] + struct.pack(">?5I", has_stopped, FRAMES, FRAMES, 3000, 0, 0))


def withdraw(link, number):
    passage, deadline = struct.pack(">II", number, number + 1), time.monotonic() + 30
    while link.receive(0.1) != (device.ERASED, passage):
        assert time.monotonic() < deadline, "the withdrawal wasn't confirmed"
        link.send(device.WITHDRAW, passage)


def read(file):
    with open(f"{folder}/{file}", "rb") as opened:
        return opened.read()


def has_frame(wav, number):
    """Whether the frame is heard in the file's last channel, which is the elder's."""
    (block,) = struct.unpack_from("<H", wav, 32)
    end = 44 + (number * device.FRAME + 1) * block
    return wav[end - 2:end] == SAMPLE


def keep_opening(should_stop):
    while not should_stop.wait(0.002):
        text, *wavs = map(read, NAMES)
        assert all(len(wav) == 44 + struct.unpack_from("<I", wav, 40)[0] for wav in wavs)
        if json.loads(text)["elder"]["missing"][0]["first_frame"] > 100:
            assert has_frame(wavs[1], 100) and has_frame(wavs[2], 100)


with harness.relay() as relay, ThreadPoolExecutor() as threads:
    name, links = harness.invite()
    folder = f"data/recordings/{name}"
    for link in links:
        report(link, False)
        for number in range(100):
            send_frame(link, number)
            time.sleep(0.001)
    for link in links:
        report(link, True)
    assert harness.report(name, 30)["elder"]["missing_frames"] == FRAMES - 100

    should_stop = threading.Event()
    reader = threads.submit(keep_opening, should_stop)
    try:
        report(links[1], True)
        send_frame(links[1], 100)
        harness.report(name, 30, lambda report: report["elder"]["missing_frames"] == FRAMES - 101)
        assert sorted(os.listdir(folder)) == sorted(NAMES)

        # No new WAV fits now, but the start of an old one can still be overwritten.
        resource.prlimit(relay.pid, resource.RLIMIT_FSIZE, (2_000_000, 2_000_000))
        report(links[1], True)
        withdraw(links[1], 50)
        for file in ["elder.wav", "together.wav"]:
            assert [has_frame(read(file), number) for number in (49, 50, 51)] == [True, False, True]
        time.sleep(2)
        assert json.loads(read("report.json"))["elder"]["withdrawn"] == []
    finally:
        should_stop.set()
    reader.result()

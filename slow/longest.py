#!/usr/bin/env python3
"""Records the longest interview that the relay allows, and times a live one beside it.

Run it in an empty folder with 3 GB free, with the built relay in PROGRAM and a free port in PORT.
The elder's device has forgotten every second frame, which makes the longest report there can be.
Every device watches.
"""
import hashlib, multiprocessing, os, sys, time, wave

sys.dont_write_bytecode = True
sys.path.insert(0, os.path.join(os.path.dirname(os.path.realpath(__file__)), "..", "test"))
import harness
from harness import MAX_FRAMES, device

FRAMES_PER_SECOND = 8_000


def join(link, **status):
    phone = harness.Phone(link, memory=MAX_FRAMES, uplink=10_000_000, is_watching=True)
    phone.report(**status)
    phone.listen_for(0.1)
    return phone


def upload(link, step):
    """Sends every `step`th frame of a track, far faster than speech, and waits for its receipt."""
    is_forgetful = step > 1
    phone = join(link, memory=0 if is_forgetful else MAX_FRAMES)
    started = time.monotonic()
    for number in range(0, MAX_FRAMES, step):
        phone.upload(number)
        if number % 40 == 0:
            phone.update(count=number, oldest=number if is_forgetful else 0)
            phone.listen_for(0)
            time.sleep(max(started + number / FRAMES_PER_SECOND - time.monotonic(), 0))
    phone.update(count=MAX_FRAMES, has_stopped=True, oldest=MAX_FRAMES if is_forgetful else 0)
    assert phone.listen_for(started + 600 - time.monotonic(), until=device.RECEIPT)
    own = phone.told[-1]
    assert own.made == MAX_FRAMES and own.lost <= MAX_FRAMES - own.safe and own.retell_end == 0, own


def withdraw_all(link):
    join(link, count=MAX_FRAMES, has_stopped=True).withdraw(range(MAX_FRAMES), 120)


def digest(path):
    with open(path, "rb") as file:
        return hashlib.file_digest(file, "sha256").digest()


def time_live_frames(links, should_stop):
    speaker, listener = map(join, links)
    delays = []
    while not should_stop.is_set():
        delays.append(harness.time_live_frame(speaker, listener, len(delays), timeout=1))
        speaker.update(count=len(delays))
        speaker.listen_for(0.02)
    harness.print_delays(delays)
    assert max(delays) < 200 and listener.missing is None and listener.erased is None


def keep_looking(name, should_stop):
    while not should_stop.wait(0.01):
        for file in ["historian.wav", "elder.wav", "together.wav", "report.json"]:
            assert os.path.getsize(f"data/recordings/{name}/{file}") > 0


with harness.relay() as relay:
    name, links = harness.invite()
    should_stop, stop_looking = multiprocessing.Event(), multiprocessing.Event()
    live = multiprocessing.Process(target=time_live_frames, args=(harness.invite()[1], should_stop), daemon=True)
    uploads = [multiprocessing.Process(target=upload, args=(link, index + 1), daemon=True)
               for index, link in enumerate(links)]
    for process in [live, *uploads]:
        process.start()
    for process in uploads:
        process.join()
        assert process.exitcode == 0

    started = time.monotonic()
    report = harness.wait_for_report(name, timeout=300)
    print(f"written in {time.monotonic() - started:.0f} s")
    assert report["historian"]["is_complete"]
    # A frame that loopback drops at this pace joins two gaps into one.
    assert MAX_FRAMES // 2 - 1000 <= len(report["elder"]["missing"]) <= MAX_FRAMES // 2
    assert report["elder"]["missing_frames"] == sum(
        part["last_frame"] + 1 - part["first_frame"] for part in report["elder"]["missing"])
    with wave.open(f"data/recordings/{name}/together.wav") as file:
        assert file.getnframes() >= MAX_FRAMES * device.FRAME

    # The elder's sound now has to come from the WAV. With one frame edited, that's left.
    os.remove(f"data/sound/{name}-elder.ulaw")
    started, last_frame = time.monotonic(), 44 + 2 * device.FRAME * (MAX_FRAMES - 2)
    with open(f"data/recordings/{name}/elder.wav", "r+b", buffering=0) as file:
        original = os.pread(file.fileno(), 8, last_frame)
        os.pwrite(file.fileno(), b"spoiled!", last_frame)
        edited = digest(file.name)
        open(f"data/sound/{name}-elder.ulaw", "wb").close()
        while os.path.exists(f"data/recordings/{name}/report.json"):
            assert time.monotonic() < started + 60
            time.sleep(0.1)
        time.sleep(150)  # Long enough for the files to have been written over.
        assert digest(file.name) == edited and not os.path.exists(f"data/recordings/{name}/report.json")
        started = time.monotonic()
        os.pwrite(file.fileno(), original, last_frame)
    assert harness.wait_for_report(name, 400)["elder"] == report["elder"]
    print(f"written again {time.monotonic() - started:.0f} s after an edit was undone")

    looker = multiprocessing.Process(target=keep_looking, args=(name, stop_looking), daemon=True)
    looker.start()

    os.remove(f"data/sound/{name}-elder.ulaw")
    elder_wav = digest(f"data/recordings/{name}/elder.wav")
    started = time.monotonic()
    withdraw_all(links[0])
    print(f"all of one track erased in {time.monotonic() - started:.0f} s")
    with open(f"data/sound/{name}-historian.ulaw", "rb") as file:
        assert not file.read().strip(b"\xff")
    with wave.open(f"data/recordings/{name}/together.wav") as file:
        while pairs := file.readframes(1 << 20):
            assert not (pairs[0::4] + pairs[1::4]).strip(b"\0") and pairs[2::4].strip(b"\0")

    rewritten = harness.wait_for_report(name, 300, lambda report: report["historian"]["withdrawn_frames"] == MAX_FRAMES)
    assert rewritten["elder"] == report["elder"]
    print(f"written again after {time.monotonic() - started:.0f} s")
    assert digest(f"data/recordings/{name}/elder.wav") == elder_wav

    # A changed WAV is compared with all of the saved sound before the withdrawal is confirmed again.
    started, written = time.monotonic(), os.stat(f"data/recordings/{name}/report.json").st_mtime_ns
    for file in ["historian.wav", "elder.wav", "together.wav"]:
        os.utime(f"data/recordings/{name}/{file}")
    withdraw_all(links[0])
    print(f"changed WAVs reviewed in {time.monotonic() - started:.0f} s")
    while os.stat(f"data/recordings/{name}/report.json").st_mtime_ns == written:
        assert time.monotonic() < started + 300
        time.sleep(0.1)
    assert digest(f"data/recordings/{name}/elder.wav") == elder_wav

    stop_looking.set()
    looker.join()
    assert looker.exitcode == 0

    # The longest report has to be read to find that a loss has made it untrue.
    started = time.monotonic()
    with open(f"data/recordings/{name}/elder.wav", "r+b") as file:
        file.seek(44)
        file.write(bytes(2 * device.FRAME))
    open(f"data/sound/{name}-elder.ulaw", "wb").close()
    while os.path.exists(f"data/recordings/{name}/report.json"):
        assert time.monotonic() < started + 60
        time.sleep(0.1)
    print(f"an untrue report removed after {time.monotonic() - started:.0f} s")

    should_stop.set()
    live.join()
    with open(f"/proc/{relay.pid}/status") as file:
        print(next(line for line in file if line.startswith("VmHWM")), end="")
    assert live.exitcode == 0

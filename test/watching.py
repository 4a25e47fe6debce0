#!/usr/bin/env python3
"""Runs the stand-in device with --watch, beside an elder who goes through every state."""
import queue, subprocess, sys, threading, time, wave

sys.dont_write_bytecode = True
import harness
from harness import device

lines = queue.Queue()


def expect_line(expected, phone=None, count=104, has_stopped=False, oldest=0):
    """Waits for the next line about the elder. Meanwhile the phone, if there is one, answers probes."""
    deadline = time.monotonic() + 30
    if phone:
        phone.update(count=count, has_stopped=has_stopped, oldest=oldest)
        phone.link.send_hello()
    while lines.empty():
        assert time.monotonic() < deadline, expected
        if phone:
            assert phone.listen(0.01) != device.PROGRESS
        else:
            time.sleep(0.01)
    line = lines.get()
    assert line == f"The elder {expected}.\n", line


def read_lines(file):
    for line in file:
        if line.startswith("The elder"):
            lines.put(line)


with wave.open("question.wav", "wb") as file:
    file.setparams((1, 2, device.RATE, 0, "NONE", ""))
    file.writeframes(bytes(2 * 5 * device.RATE))

with harness.relay():
    name, links = harness.invite()
    with open("invitation", "w") as file:
        file.write(f"interview {name}\nhistorian {links[0].key.hex()}\n")
    command = [sys.executable, device.__file__, "%s:%d" % harness.ADDRESS, "invitation", "historian",
               "--wav", "question.wav", "--watch"]
    historian = subprocess.Popen(command, stdout=subprocess.PIPE, text=True)
    try:
        threading.Thread(target=read_lines, args=(historian.stdout,), daemon=True).start()
        elder = harness.Phone(links[1], sound=None, memory=200, uplink=12_500)
        expect_line("has not joined")
        expect_line("is recording", elder, count=0)
        expect_line("needs a pause: stay quiet (about 3 s)", elder)
        expect_line("has a lost passage to retell, from 0:00.00 to 0:01.20 (frames 0 to 59)", elder, oldest=60)
        elder.link.send_frame(device.RECOVERED, 30, b"")
        expect_line("has no passage to retell", elder)
        expect_line("is catching up: leave the device on (about 1 s)", elder, has_stopped=True)
        expect_line("is out of touch: check that the device is on and connected")
        expect_line("is catching up: leave the device on (about 1 s)", elder, has_stopped=True)
        for number in range(60, 104):
            elder.link.send_frame(device.RECOVERED, number, b"")
        expect_line("has finished, with 59 frames lost: the device can be switched off", elder, has_stopped=True)
        assert historian.wait(30) == 0
    finally:
        historian.kill()

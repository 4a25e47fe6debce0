#!/usr/bin/env python3
"""Runs the stand-in device with --watch, beside an elder who goes through every state."""
import os, queue, struct, subprocess, sys, threading, time, wave

sys.dont_write_bytecode = True
sys.path.insert(0, os.path.join(os.path.dirname(os.path.realpath(__file__)), "..", "demo"))
import device, harness

lines = queue.Queue()


def expect_line(expected, link=None, count=104, has_stopped=False, oldest=0):
    """Waits for the next line about the elder. Meanwhile the link, if there is one, answers probes."""
    deadline = time.monotonic() + 30
    if link:
        link.send(device.HELLO, bytes(16))
    while lines.empty():
        assert time.monotonic() < deadline, expected
        kind, body = link.receive(0.01) if link else (time.sleep(0.01), None)
        assert kind != device.PROGRESS
        if kind == device.PROBE:
            link.send(device.REPORT, body + struct.pack(">?5I", has_stopped, count, oldest, 200, 12_500, 0))
    line = lines.get()
    assert line == f"The elder {expected}.\n", line


def read_lines(file):
    for line in file:
        if line.startswith("The elder"):
            lines.put(line)


with wave.open("question.wav", "wb") as file:
    file.setparams((1, 2, device.RATE, 0, "NONE", ""))
    file.writeframes(bytes(2 * 5 * device.RATE))

with harness.relay():
    name, links = harness.invite()
    with open("invitation", "w") as file:
        file.write(f"interview {name}\nhistorian {links[0].key.hex()}\n")
    command = [sys.executable, device.__file__, "%s:%d" % harness.ADDRESS, "invitation", "historian",
               "--wav", "question.wav", "--watch"]
    historian = subprocess.Popen(command, stdout=subprocess.PIPE, text=True)
    try:
        threading.Thread(target=read_lines, args=(historian.stdout,), daemon=True).start()
        elder = links[1]
        expect_line("has not joined")
        expect_line("is recording", elder, count=0)
        expect_line("needs a pause: stay quiet (about 3 s)", elder)
        expect_line("has a lost passage to retell, from 0:00.00 to 0:01.20 (frames 0 to 59)", elder, oldest=60)
        elder.send(device.RECOVERED, struct.pack(">I", 30))
        expect_line("has no passage to retell", elder)
        expect_line("is catching up: leave the device on (about 1 s)", elder, has_stopped=True)
        expect_line("is out of touch: check that the device is on and connected")
        expect_line("is catching up: leave the device on (about 1 s)", elder, has_stopped=True)
        for number in range(60, 104):
            elder.send(device.RECOVERED, struct.pack(">I", number))
        expect_line("has finished, with 59 frames lost: the device can be switched off", elder, has_stopped=True)
        assert historian.wait(30) == 0
    finally:
        historian.kill()

#!/usr/bin/env python3
"""Has the stand-in miss two seconds, as if it had restarted, over a link that loses others."""
import sys

sys.dont_write_bytecode = True
import harness
from harness import device

with harness.relay():
    name, (_, link) = harness.invite()
    link.loss = 0.2
    _, _, missing = device.speak(link, device.to_frames(device.humming(5, 220)), off=range(50, 150))
    report = harness.wait_for_report(name, timeout=30)

listed = [(part["first_frame"], part["last_frame"]) for part in report["elder"]["missing"]]
assert missing == 100 and listed == [(50, 149)], report

#!/usr/bin/env python3
"""Holds as many interviews at once as the relay allows, with every tenth frame lost."""
import os, struct, sys, time

sys.dont_write_bytecode = True
sys.path.insert(0, os.path.join(os.path.dirname(os.path.realpath(__file__)), "..", "demo"))
import device, harness

INTERVIEWS, FRAMES = 64, 150


class Phone:
    def __init__(self, link):
        self.link, self.count, self.heard, self.missing, self.is_probed = link, 0, [], None, False

    def frame(self, number):
        """Each device's sound is its own."""
        return struct.pack(">I", number) + (self.link.name + bytes([number]) * 160)[:160]

    def listen(self):
        while (message := self.link.receive(0)) != (None, None):
            kind, body = message
            if kind == device.PROBE:
                self.is_probed = True
                status = struct.pack(">?5I", self.count == FRAMES, self.count, 0, FRAMES, 20_000, self.count * 160)
                self.link.send(device.REPORT, body + status)
            elif kind == device.RESEND:
                for (number,) in struct.iter_unpack(">I", body):
                    self.link.send(device.RECOVERED, self.frame(number))
            elif kind == device.PLAY:
                self.heard.append(body)
            else:
                assert kind == device.RECEIPT, message
                self.missing = struct.unpack(">I", body)[0]


with harness.relay():
    interviews = {name: [Phone(link) for link in links]
                  for name, links in (harness.invite() for _ in range(INTERVIEWS))}
    phones = [phone for pair in interviews.values() for phone in pair]
    deadline = time.monotonic() + 90
    while any(phone.missing is None for phone in phones):
        assert time.monotonic() < deadline, "a device got no receipt"
        round_ends = time.monotonic() + 0.02
        have_all_joined = all(phone.is_probed for phone in phones)
        for phone in phones:
            if not phone.is_probed:
                phone.link.send(device.HELLO, bytes(16))
            elif have_all_joined and phone.count < FRAMES:
                if phone.count % 10 != 3:
                    phone.link.send(device.LIVE, phone.frame(phone.count))
                phone.count += 1
            phone.listen()
        time.sleep(max(round_ends - time.monotonic(), 0))

    for name, pair in interviews.items():
        assert harness.report(name, timeout=60)["is_complete"]
        for role, phone, listener in zip(device.ROLES, pair, reversed(pair)):
            sent_live = {phone.frame(number) for number in range(FRAMES) if number % 10 != 3}
            assert listener.heard and len(set(listener.heard)) == len(listener.heard)
            assert set(listener.heard) <= sent_live and phone.missing == 0
            samples = [device.from_mu_law(code) for number in range(FRAMES) for code in phone.frame(number)[4:]]
            assert list(device.read_wav(f"data/recordings/{name}/{role}.wav")) == samples
    print("frames heard live:", sum(len(phone.heard) for phone in phones), "of", len(phones) * FRAMES * 9 // 10)

#!/usr/bin/env python3
"""Holds as many interviews at once as the relay allows, with every tenth frame lost."""
import sys, time

sys.dont_write_bytecode = True
import harness
from harness import device

INTERVIEWS, FRAMES = 64, 150


def new_phone(link):
    """Each device's sound is its own."""
    return harness.Phone(link, lambda number: (link.name + bytes([number]) * 160)[:160], memory=FRAMES, uplink=20_000)


def make_frame(phone):
    number = phone.status.count
    if number % 10 != 3:
        phone.say(number)
    phone.update(count=number + 1, has_stopped=number + 1 == FRAMES, clock=(number + 1) * device.FRAME)


with harness.relay():
    interviews = {name: [new_phone(link) for link in links]
                  for name, links in (harness.invite() for _ in range(INTERVIEWS))}
    phones = [phone for pair in interviews.values() for phone in pair]
    deadline = time.monotonic() + 90
    while any(phone.missing is None for phone in phones):
        assert time.monotonic() < deadline, "a device got no receipt"
        round_ends = time.monotonic() + 0.02
        have_all_joined = all(phone.is_probed for phone in phones)
        for phone in phones:
            if not phone.is_probed:
                phone.link.send_hello()
            elif have_all_joined and not phone.status.has_stopped:
                make_frame(phone)
            phone.listen_for(0)
        time.sleep(max(round_ends - time.monotonic(), 0))

    for name, pair in interviews.items():
        assert harness.wait_for_report(name, timeout=60)["is_complete"]
        for role, phone, listener in zip(device.ROLES, pair, reversed(pair)):
            sent_live = {(number, phone.sound(number)) for number in range(FRAMES) if number % 10 != 3}
            assert listener.heard and len(set(listener.heard)) == len(listener.heard)
            assert set(listener.heard) <= sent_live and phone.missing == 0
            assert not phone.told and phone.erased is None
            samples = [device.from_mu_law(code) for number in range(FRAMES) for code in phone.sound(number)]
            assert list(device.read_wav(f"data/recordings/{name}/{role}.wav")) == samples
    print("frames heard live:", sum(len(phone.heard) for phone in phones), "of", len(phones) * FRAMES * 9 // 10)

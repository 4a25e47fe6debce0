#!/usr/bin/env python3
"""Times a conversation while every other seat that the relay has watches an eight-hour track of gaps."""
import multiprocessing, sys, time

sys.dont_write_bytecode = True
import harness
from harness import MAX_FRAMES, device

OLDEST = MAX_FRAMES // 2
SECONDS = 5


def new_phone(link, count=0, oldest=0):
    """It declares no room for recovery, so watching is all that it costs the relay."""
    return harness.Phone(link, lambda number: b"", count=count, oldest=oldest, memory=MAX_FRAMES, is_watching=True)


def listen_until(phones, is_done, prompt=lambda phone: None):
    deadline = time.monotonic() + 120
    while waiting := [phone for phone in phones if not is_done(phone)]:
        assert time.monotonic() < deadline, waiting[0].told[-1:]
        for phone in waiting:
            prompt(phone)
        for phone in phones:
            phone.listen_for(0)
        time.sleep(0.1)


def join(phones):
    listen_until(phones, lambda phone: phone.told, lambda phone: phone.link.send_hello())


def converse(links, delays):
    speaker, listener = phones = [new_phone(link) for link in links]
    join(phones)
    for number in range(len(delays)):
        delays[number] = harness.time_live_frame(speaker, listener, number, timeout=5)
        speaker.listen()
        time.sleep(0.02)


# Withdrawals break a track up as frames would, and take no room on disk.
BREAKS = [*range(100, MAX_FRAMES, 70_000), MAX_FRAMES - 1]


def break_up(phone):
    for number in BREAKS:
        phone.link.send_passage(device.WITHDRAW, range(number, number + 1))
    time.sleep(0.002)


with harness.relay():
    phones = [new_phone(link, MAX_FRAMES, OLDEST) for _ in range(63) for link in harness.invite()[1]]
    join(phones)
    listen_until(phones, lambda phone: phone.told[-1].withdrawn == len(BREAKS), break_up)
    settled = time.monotonic() + 3  # by when the withdrawals are usually saved
    listen_until(phones, lambda _: time.monotonic() > settled)

    delays = multiprocessing.Array("d", 50 * SECONDS)
    conversation = multiprocessing.Process(target=converse, args=(harness.invite()[1], delays), daemon=True)
    for phone in phones:
        phone.told.clear()
    started = time.monotonic()
    conversation.start()
    listen_until(phones, lambda _: not conversation.is_alive())
    rounds = 2 * (time.monotonic() - started)
    assert conversation.exitcode == 0

    early = [number for number in BREAKS if number < OLDEST]
    lost, wanted = OLDEST - len(early), MAX_FRAMES - 4 - OLDEST - (len(BREAKS) - 1 - len(early))
    expected = (MAX_FRAMES, 0, len(BREAKS), wanted, lost, 65_535, early[-1] + 1, OLDEST)
    for phone in phones:
        assert len(phone.told) >= 0.7 * rounds and all(told[1:] == expected for told in phone.told), phone.told

    delays = sorted(delays)
    harness.print_delays(delays)

    # A search through the tracks would hold up one frame in each round.
    assert sum(delay > 50 for delay in delays) < rounds / 2, delays[-20:]

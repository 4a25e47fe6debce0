# The protocol
Each message is one UDP datagram. Numbers are unsigned and big-endian.

| Bytes | Field |
|-|-|
| 1 | The version, which is 1 |
| 1 | The kind of message |
| 8 | The interview, from the invitation |
| 1 | The device's role: 0 for the historian, 1 for the elder |
| 4 | The recording: a random number that the device picks before it first joins, for the track that it numbers from 0 |
| any | The body |
| 16 | The first half of the HMAC-SHA-256 of all the above, under the role's 32-byte key |

The header names the device in both directions. A malformed or wrongly signed datagram gets no reply.

## Joining
| Kind | Name | From | Body |
|-|-|-|-|
| 0x01 | hello | device | 16 zero bytes |
| 0x81 | probe | relay | ticket (16) |
| 0x02 | report | device | ticket (16), stopped (1), count (4), oldest (4), memory (4), uplink (4), clock (4) |
| 0x82 | refused | relay | reason (1) |

A device sends a hello each second in which it has had no probe. It answers every probe at once with
a report, which repeats the ticket. That joins it to the interview, or moves it to a new address. The
relay then probes it twice a second, until it has been silent for 10 s. The other messages count only
from the address of the latest report.

- `count` is how many frames the device has made, and `stopped` is 1 once it will make no more.
- `oldest` is the first frame that it still has, and `memory` is how many it can keep, up to 1,440,000.
- `uplink` is how many bytes a second its link can carry, with the headers of UDP and IP.
- `clock` is how many samples its microphone has taken at this instant, counting from the first of
  frame 0. It can't be over 230,400,000. It's ignored while it's 0, so a device may join before it starts
  to record, and once the device has stopped.

A report is refused with 1 if the relay has no room, 2 if the seat belongs to another recording, and
3 if the final count contradicts what the device has sent. So a device that restarts has to keep its
recording number and go on counting, as if it had made frames all along.

## Talking
| Kind | Name | From | Body |
|-|-|-|-|
| 0x03 | live | device | frame |
| 0x83 | play | relay | frame |

A frame is its number (4), and then 160 samples of G.711 µ-law at 8 kHz, or nothing if it's silent.
A device makes one each 20 ms, numbered from 0, for at most 8 hours. It sends each once as `live`.
The relay passes that to the other device at once as `play`, unless it's a repeat or the device is
known to have made four frames since. Frames that were made before the device joined are recorded but
not played. The same goes when it joins again after the relay has restarted or closed the interview.

## Recovering
| Kind | Name | From | Body |
|-|-|-|-|
| 0x84 | resend | relay | 1 to 64 frame numbers (4 each) |
| 0x04 | recovered | device | frame |
| 0x08 | absent | device | start (4), end (4) |

A device answers with each frame that it still has, even one that it knows arrived, since the relay's
copy may have been damaged. If its link is busy, it sends live frames first.

Asked for frames that it hasn't got, as after a restart, a device answers with `absent`, from `start` up to
but not including `end`. The frames in that range that it's known to have made, and that are missing then,
are lost, like those before `oldest`. Other frames are unchanged, and one that arrives after all is kept.
Once the interview has been opened again, they may be asked for again.

The relay asks only as fast as `uplink` leaves room for, counting 12,382 bytes a second for a speaker
who is talking, 4,382 for one whose newest frame was silent, and 232 for one who has stopped. Each
answer counts as 243 bytes, and there are at most 25 requests a second.

## Off the record
| Kind | Name | From | Body |
|-|-|-|-|
| 0x05 | aside | device | since (4), frame |
| 0x06 | withdraw | device | start (4), end (4) |
| 0x85 | erased | relay | start (4), end (4) |

`withdraw` takes the sender's own frames off the record, from `start` up to but not including `end`.
They may be past or still to come, but `end` can't be over 1,440,000, which is 8 hours. A `withdraw` with
a larger `end` is ignored, so it withdraws nothing and gets no reply.

The device forgets the withdrawn frames, and repeats the message twice a second until it gets `erased`,
which means that they're gone from the relay's files. The relay looks at those before each `erased`, so a
repeat may go unanswered for a while, though an earlier one was confirmed.

While a speaker is talking off the record, the device sends `aside` in place of `live`. The frame is
played but never written, and all those from `since` up to it are withdrawn, in case some were lost.
Afterward the device sends a `withdraw` for the whole passage.

## Ending
| Kind | Name | From | Body |
|-|-|-|-|
| 0x86 | receipt | relay | missing (4) |

A device that has stopped goes on answering probes and requests until it gets a receipt. That comes
in reply to a report, once the relay has checked its files, and has saved every frame that it wants and
the device still has. `missing` is how many it never got or has lost, apart from withdrawn ones, so
0 means that the track is complete.
The device can then forget its frames. It can join again at any time to withdraw a passage.

## Watching
| Kind | Name | From | Body |
|-|-|-|-|
| 0x07 | watch | device | as for `report` |
| 0x87 | progress | relay | the historian (31), the elder (31) |

A device may send `watch` in place of `report`, with the same rules. While its latest accepted report was
a `watch`, the relay sends it `progress` twice a second, at that report's address, until it has been
silent for 10 s. Watching changes nothing that's played, asked for or recorded.

Each speaker's part says how things stand when it's sent:

| Bytes | Field | Meaning |
|-|-|-|
| 1 | state | See below |
| 4 | made | How many frames the device is known to have made. The next four count only among those, and no frame twice |
| 4 | safe | Frames that are saved, so that a crash can't lose them, and are neither withdrawn nor found damaged |
| 4 | withdrawn | Frames that are off the record, whether or not they're erased yet |
| 4 | wanted | Missing frames from the device's `oldest` on, unless they're absent |
| 4 | lost | Missing frames that are before its `oldest`, or absent |
| 2 | pause | The seconds of quiet that the wanted frames need |
| 4, 4 | retell | The start and end of the latest run of 50 or more lost frames, not including its end, or 0 and 0 |

Until a device stops, its newest four frames are neither wanted nor lost. A frame that's waiting for the
disk counts only as made.

`pause` allows 243 bytes a frame, over what `uplink` leaves a silent speaker, or a stopped one, and is
rounded up. It's 0 if no frame is wanted, and 65,535 if it would be more, or there's no room.

`state` is the first of these that applies:

| State | Name | When |
|-|-|-|
| 0 | not joined | The seat has never had a device. All its fields are 0 |
| 1 | finished | Its device would get a receipt, so it can be switched off |
| 2 | out of touch | It hasn't been heard for 2 s, or since the interview was last opened |
| 3 | catching up | It has stopped |
| 4 | needs a pause | The warning is on |
| 5 | recording | Otherwise |

A frame's age is `made` less its number. The warning goes on when a wanted frame's age is at least half
the device's `memory`, and stays on until every wanted frame's age is under a tenth of it. That's so
whether or not anyone is watching.

When an interview is opened again, as after a restart, its warnings are off. A device's `oldest` and
`uplink` then count as 0 until it reports.

# The protocol
Each message is one UDP datagram. Numbers are unsigned and big-endian.

| Bytes | Field |
|-|-|
| 1 | The version, which is 1 |
| 1 | The kind of message |
| 8 | The interview, from the invitation |
| 1 | The device's role: 0 for the historian, 1 for the elder |
| 4 | The recording: a random number that the device picks when it numbers its first frame |
| any | The body |
| 16 | The first half of the HMAC-SHA-256 of all the above, under the role's 32-byte key |

The header names the device in both directions. A malformed or wrongly signed datagram gets no reply.

## Joining
| Kind | Name | From | Body |
|-|-|-|-|
| 0x01 | hello | device | 16 zero bytes |
| 0x81 | probe | relay | ticket (16) |

A device sends a hello each second in which it has had no probe.

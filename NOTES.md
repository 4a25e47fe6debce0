# Notes

## Open questions about the spec
- **Does "off the record" cover both voices?** The spec says "withdrawn by the speaker", so a speaker
  withdraws only their own frames. If the historian repeats a withdrawn remark, the historian's
  device has to withdraw that too.
- **Which sound format?** The spec names none. The relay has to decode the sound to line it up, so it
  takes G.711 µ-law at 8 kHz, which is telephone quality. An archive may want more.
- **Does the link have to be private?** The spec doesn't say. Datagrams are signed but not encrypted.

## Rules that must always hold
1. I never hear a recovered frame in the live conversation, nor any frame twice.
2. What I take off the record is erased, is never asked for again, and never comes back.
3. My recording is called complete only when every frame that I didn't withdraw is there exactly
   once. Otherwise I'm told just which frames are missing.
4. Recovery uses only the capacity that the conversation leaves, and starts with the frames that my
   device will forget first.
5. The conversation never waits for the disk, and a crash never loses what the relay has confirmed.
6. Nobody without my key can speak as me, listen in my place or withdraw my words.

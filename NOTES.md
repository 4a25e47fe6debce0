# Notes

## Open questions about the spec
- **Does "off the record" cover both voices?** The spec says "withdrawn by the speaker", so a speaker
  withdraws only their own frames. If the historian repeats a withdrawn remark, the historian's
  device has to withdraw that too.
- **Which sound format?** The spec names none. The relay has to decode the sound to line it up, so it
  takes G.711 µ-law at 8 kHz, which is telephone quality. An archive may want more.
- **Does the link have to be private?** The spec doesn't say. Datagrams are signed but not encrypted.
  So someone on the path can listen, and can divert a device's sound to themselves, despite rule 6.
- **Should a withdrawal go ahead if the recordings can't be written again?** It does. So if a file in
  data/sound has been lost or cleared away, withdrawing one second removes both speakers' finished
  files, and nothing replaces them. The relay could instead silence the passage in those files.
- **What should become of a damaged sound file that has no backup?** The interview gets no report, and
  the lost frames aren't asked for. Removing the `.cut` note without mending the file gets a report that
  says complete, with loud noise in the gap, and damage that keeps the size isn't noticed at all. With
  checksums the relay could list such frames as missing, but then it could lose a frame that it held.
- **Can the relay's date be trusted across a restart?** It's taken to be. If it moves during an interview,
  as on a machine with no clock battery, the voices are lined up badly. The report then has a larger
  `uncertainty_ms`, or no `clock`. Measuring each run separately would change what's saved.
- **Is a live frame late if the link held it up?** Not unless a newer one or a report overtook it. So a
  link that stalls and then delivers in order has it all played, and the listener's device has to drop it.
- **Should a device that has lost its recording number be able to withdraw?** It can't, even with its key.

## Rules that must always hold
1. I never hear a recovered frame in the live conversation, nor any frame twice.
2. What I take off the record is erased, is never asked for again, and never comes back.
3. My recording is called complete only when every frame that I didn't withdraw is there exactly
   once. Otherwise I'm told just which frames are missing.
4. Recovery uses only the capacity that the conversation leaves, and starts with the frames that my
   device will forget first.
5. The conversation never waits for the disk, and a crash never loses what the relay has confirmed.
6. Nobody without my key can speak as me, listen in my place or withdraw my words.

## Other rules
- The recordings are written once each device has given all it can, has been silent for 5 minutes, or
  never joined. An interview is never sealed: a late frame or withdrawal has them written again.
- A withdrawal removes the finished files before it's confirmed. If they're being written just
  then, the erasure waits for that to end.
- A withdrawal that a crash interrupts before it's confirmed may be forgotten, and its frames asked for,
  until the device repeats it.
- A device that has lost its recording number needs a new invitation.
- If a sound file is cut short or removed, the relay leaves a note beside it, whose name ends in `.cut`.
  Later speech is still saved, and can be withdrawn. But there's no new receipt or report, and an
  unfinished interview stays open, until someone mends the file and removes the note.
  If that puts back withdrawn sound, it's erased again before the recordings are written.
- If two copies of a frame differ, the first is kept.
- At most 64 interviews are open at once. One closes when its recordings are written and nobody has
  been heard for 10 s. A failed write of the recordings is tried again each minute.
- A device can't join over a round trip of more than 5 s, and isn't asked for frames after 2 s of silence.
- When more than 5 minutes of a speaker's sound is waiting for the disk, new frames are played but left
  missing, and are asked for once the disk catches up.
- Each clock is taken to drift at one steady rate, of at most 1%. If either can't be measured, both
  tracks start together. If one track ended before the other began, the time between is left out.
- The answers to a pause's last requests can overlap the first round trip of the speech after it.

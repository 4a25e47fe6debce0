# Notes

## Open questions about the spec
- **Should any change to together.wav have it left, when it has sound that a cut WAV has lost?** Before a first
  withdrawal, an edit to just that sound can't be told from a copy with a new date. Such a file counts as unedited
  if the rest of that voice matches, so the loss is listed and the file is written over. That's a gap in rule 16,
  as is an edit to together.wav that keeps its size and date.

## Rules that must always hold
1. I never hear a recovered frame in the live conversation, nor any frame twice.
2. What I take off the record is erased for good, is never asked for again, and costs no other sound.
3. My recording is called complete only when every frame that I didn't withdraw is there exactly
   once, with the sound that my device sent. Otherwise I'm told just which frames are missing.
4. Recovery uses only the capacity that the conversation leaves, and starts with the frames that my
   device will forget first.
5. The conversation never waits for the disk, or for files to be checked or mended, and a crash never
   loses what the relay has confirmed.
6. Nobody without my key can speak as me or withdraw my words. Someone on the path can still listen,
   or divert my sound.
7. The relay removes or replaces only its own files.
8. I'm never told that sound is safe, or that a speaker has finished, while a crash could still lose it.
9. What I'm told gives away nothing of another interview.
10. Watching never holds up the conversation, even beside eight-hour tracks full of gaps. It changes
    nothing that's played, asked for or recorded.
11. Writing my recordings again never leaves me without them, except where rule 2 or 3 needs one to go.
12. A new report never appears before the WAVs that it describes.
13. Sound that I was told is safe survives whatever README.md says I may do.
14. I'm never told that words are erased while the relay's files have them.
15. No report says that a frame is present once the relay has found it lost.
16. The relay never writes over an edited WAV that's the only copy of sound that nobody withdrew.

## Other rules
- Damage removes a report that it has made untrue, even if that already listed other frames as missing.
- A withdrawal removes together.wav if the disk refuses three tries in a second to silence it, or the relay
  can't tell where the passage is in it.
- A speaker withdraws only their own voice, and needs their key and recording number. If the historian
  repeats a withdrawn remark, the historian's device has to withdraw that too. A device that has lost its
  recording number needs a new invitation to record again.
- The recordings are written once each device has given all it can, has been silent for 5 minutes, or
  never joined. An interview is never sealed: a late frame or withdrawal has them written again.
- Before a withdrawal is confirmed, the passage is silenced where it lies in the speaker's WAV and in
  together.wav. If they're being written just then, it waits. The old report stays, and doesn't list it.
- A withdrawal isn't confirmed while the relay can't write to one of those files, unless that's a
  together.wav that it removes, or if the finished folder has been replaced by a link out of the data folder.
- Withdrawn passages are erased again when a backup is put back, or a restart finds the interview unfinished.
  That too removes a together.wav in which they can't be found: one that has been edited, or that was
  waiting to be written again when the relay was upgraded.
- After an upgrade, each interview that has a withdrawal is searched once for its words, and is written again
  only if they're there or a WAV has been edited.
- A WAV is left if it has sound where a saved frame is intact in no other file, or if it's edited and either has
  just lost such a frame or isn't the right length. So together.wav is left too, when a speaker's WAV has been
  cut or edited.
- A changed together.wav that has the only copy of some sound is taken to be edited if its header has changed, or
  none of that speaker's sound is left to compare it with.
- Up to and at an interview's first withdrawal, a WAV that has only lost sound counts as damaged, and those
  frames are listed as missing, unless some WAV is left. Then none goes until all that sound is back or moved away.
- A WAV has only lost sound if it's cut short, or has runs of two or more zero samples. Any other change is an
  edit, even to one sample, and even if a failing disk made it. One that ends in the passage that's being withdrawn
  may be taken for edited.
- While a WAV is left, a receipt doesn't wait for withdrawn words to go from it, and late files stay. No new
  report is written. One that's still there is checked at each start, and stays only if it lists every loss.
- If a track has moved and a write has since failed, the old together.wav may be silenced in both places.
- A hung or unreadable data/recordings holds up the saving of an interview that has never been written, since
  the relay can't tell whether it has finished files.
- A finished file that's read-only, or has been replaced by a link, holds up the writing. That's logged at
  each try.
- A withdrawal that a crash interrupts before it's confirmed may be forgotten, and its frames asked for,
  until the device repeats it.
- A frame that's found damaged is missing at once, even if the disk is too full to note that.
- A report that counts that frame as present is removed at once too. The next is written by the usual rule,
  so it may wait for a device that's thought to have the frame.
- A silent frame that was lost counts as present again at a later check, since the WAV is silent there.
- A sound file is named in the log when it's first found damaged or cleared away, and not again until it
  has been found whole. A WAV is named when it lacks a frame that has just been lost. Where there's no
  withdrawal and no WAV is left, damage to a WAV alone isn't looked for, and goes when the recordings are next written.
- A read that keeps failing never counts as damage. A file with a bad sector holds back its receipt and
  report, and is logged at each try, until someone replaces or removes it.
- If two copies of a frame differ, the first is kept, unless it has been lost.
- Live frames that a link stalls and then delivers in order are played, and the listener's device has to
  drop them.
- At most 64 interviews are open at once. One closes when its recordings are written and nobody has
  been heard for 10 s. A failed write of the recordings is tried again each minute.
- A store has never heard of an interview's finished files if it hasn't begun to write any, even if it knows the
  interview. An empty file doesn't count. Such an interview closes once nobody has been heard for 10 s.
- Closed interviews whose files have changed are opened one at a time, and only if there's room.
- A device can't join over a round trip of more than 5 s, and isn't asked for frames after 2 s of silence.
- When more than 5 minutes of a speaker's sound is waiting for the disk, new frames are played but left
  missing, and are asked for once the disk catches up.
- Each clock is taken to drift at one steady rate, of at most 1%. If either can't be measured, both
  tracks start together. If one track ended before the other began, the time between is left out.
- The relay's date is trusted across a restart. If it moves during an interview, the voices are lined up
  badly, and the report has a larger `uncertainty_ms` or no `clock`.
- The answers to a pause's last requests can overlap the first round trip of the speech after it.
- A device gets `progress` just while it's probed and its latest accepted report was a `watch`. So one that
  was silent for 10 s gets it again as soon as it's heard, unless its interview has closed.
- Progress goes by the highest `oldest` that a device has reported since its interview was opened, as
  recovery does.
- A warning can't go on until its device has reported since the interview was opened, since its `memory`
  isn't known.
- A speaker isn't shown as finished while their sound is being checked again, as it is just before the
  recordings are written, since their device would get no receipt then.
- A report's `missing_frames` and `withdrawn_frames` count only frames that the device is known to have
  made. A report that's already there isn't written again just to add them.

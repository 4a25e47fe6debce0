# Notes

## Rules that must always hold
1. I never hear a recovered frame in the live conversation, nor any frame twice.
2. What I take off the record is erased for good and never asked for again, and I'm never told that it's erased
   while the relay's files have it. Erasing it costs no other sound.
3. My recording is called complete only when every frame that I didn't withdraw is there exactly once, with the
   sound that my device sent. Otherwise I'm told just which frames are missing, and no report says that a frame
   is present once the relay has found it damaged.
4. Recovery uses only the capacity that the conversation leaves, and starts with the frames that my device will
   forget first.
5. I'm told that sound is safe, that a speaker has finished or that words are erased only once that would outlast
   a crash. Sound that's safe also survives whatever README.md says I may do.
6. The conversation never waits for the disk, for files to be checked or mended, or for anyone who's watching,
   even beside eight-hour tracks full of gaps. Watching changes nothing that's played, asked for or recorded.
7. Nobody without my key can speak as me or withdraw my words, and what I'm told gives away nothing of another
   interview.
8. The relay removes or replaces only its own files, and never an edited WAV that's the only copy of sound that
   nobody withdrew.
9. Writing my recordings again never leaves me without them, except where rule 2 or 3 needs one to go. A new
   report never appears before the WAVs that it describes.

These hold within the limits in README.md. Three of those cost sound that only together.wav has, despite rules 2 and 8:
if it's read-only at a withdrawal, if it's all that remains at a first withdrawal, and if it has an edit that the relay
can't see.

## Other rules

### Talking and recording
- A device can't join over a round trip of more than 5 s. One that has lost its recording number needs a new
  invitation to record again.
- Live frames that a link stalls and then delivers in order are played, and the listener's device has to drop them.
- The answers to a pause's last requests can overlap the first round trip of the speech after it.
- When more than 5 minutes of a speaker's sound is waiting for the disk, new frames are played but count as missing,
  and are asked for once the disk catches up.
- If two copies of a frame differ, the first is kept, unless it has been damaged.
- An interview closes when its recordings are written and nobody has been heard for 10 s. So does one whose
  finished files the store has never heard of.
- A store has never heard of an interview's finished files if it hasn't begun to write any, even if it knows the
  interview. An empty file doesn't count. A hung or unreadable data/recordings holds up the saving of such an
  interview, since the relay can't tell whether it has any.

### Watching
- A device that was silent for 10 s gets `progress` again as soon as it's heard, unless its interview has closed.
- Progress and recovery go by the highest `oldest` that a device has reported since its interview was opened. Its
  warning can't go on until it has reported since then.
- A speaker isn't shown as finished while their sound is being checked again, as it is just before the recordings
  are written.

### Writing the recordings
- A device that never joined isn't waited for.
- A failed writing is logged, and tried again each minute. A finished file that's read-only, or has been replaced by
  a link, makes it fail.
- Each clock is taken to drift at one steady rate, of at most 1%. If either can't be measured, both tracks start
  together. If one track ended before the other began, the time between is left out.
- The relay's date is trusted across a restart. If it moves during an interview, the voices are lined up badly, and
  the report has a larger `uncertainty_ms` or no `clock`.
- A report's `missing_frames` and `withdrawn_frames` count only frames that the device is known to have made.

### Withdrawing
- A withdrawal needs the device's recording number as well as its key.
- One that a crash interrupts before it's confirmed may be forgotten, and its frames asked for, until the device
  repeats it.
- It isn't confirmed while the relay can't write to a file that may have the words, unless that's a together.wav that
  it removes, or if the finished folder has been replaced by a link out of the data folder.
- The disk has three tries in a second to silence together.wav, before that's removed. It's removed at once if the
  relay can't tell where the passage is in it.
- If a track has moved and a writing has since failed, the old together.wav may be silenced in both places.
- Withdrawn passages are erased again when a restart finds the interview unfinished. That, or a backup that's put
  back, removes a together.wav in which they can't be found: one that has been edited, or that was waiting to be
  written again when the relay was upgraded from before it saved where the tracks lie.
- An interview that has a withdrawal, and is from before the relay noted its WAVs' sizes and dates, is searched once
  for the words. It's written again only if they're there or a WAV has been edited.

### Damage
- A frame that's found damaged is missing at once, even if the disk is too full to note that. A report that counts it
  as present goes at once too, even if it lists other frames as missing. The next report may wait for a device that's
  thought to have the frame.
- A damaged frame that was silent counts as present again at a later check, since the WAV is silent there.
- A sound file is named in the log when it's first found damaged or cleared away, and not again until it has been
  found whole. A WAV is named when it lacks a frame that has just been found damaged.
- Where there's no withdrawal and no WAV is left, damage to a WAV alone isn't looked for, and goes when the recordings
  are next written.
- A read that keeps failing never counts as damage. A file with a bad sector holds back its receipt and report, and is
  logged at each try, until someone replaces or removes it.
- A closed interview whose files have changed is opened only if there's room.

### Leaving a WAV
- A WAV is left if it has sound where a saved frame is intact in no other file, or if it's edited and either has just
  been found to lack such a frame or isn't the right length. So together.wav is left too, when a speaker's WAV has been cut or edited.
- Up to and at an interview's first withdrawal, a WAV that has only lost sound counts as damaged instead, unless some
  WAV is left. Then none goes until all that sound is back or moved away.
- A WAV has only lost sound if it's cut short, or has runs of two or more zero samples. Any other change is an edit,
  even to one sample, and even if a failing disk made it. One that ends in the passage that's being withdrawn may be
  taken for edited.
- A changed together.wav that has the only copy of some sound is taken to be edited if its header has changed, or none
  of that speaker's sound remains to compare it with.
- While a WAV is left, a receipt doesn't wait for withdrawn words to go from it, and late files stay. A report that's
  still there is checked at each start, and stays only if it lists every damaged frame.

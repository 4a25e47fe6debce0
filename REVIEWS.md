# Reviews

## 2027-01-09, at fa0190c
I drove the built relay with scripted devices. Ranges of frames include both ends. "The disk refuses" means
a limit on the size of the relay's files (`prlimit --fsize`), so that no new WAV fits.

These went right: three interviews at once with 20% loss, drift, talk off the record, a kill and a restart,
compared sample by sample; random, empty and oversized datagrams; a relay that listens on every address;
empty tracks; a together.wav cut short; 90,000 frames of talk off the record while erasing failed, beside
a timed conversation; and slow/longest.py. I didn't try read-only files, a power cut or a real full disk.

### Bugs, worst first

**1. Clearing the sound files when README.md says it's safe loses confirmed sound for good.**
- Input: a two-hour interview has its report, with just the elder's 0 to 99 present. The elder sends 100 to
  3,099 as `recovered`, and gets a receipt that counts them. Kill the relay while it writes the files
  again, and restart it. 20 s later, with the report still there, remove data/sound.
- Right: that minute ends up in the recordings, or the owner can tell that it isn't yet safe to clear.
  README.md says "once an interview has its report, you can clear its sound files away to save space", and
  the receipt let the device forget those frames.
- Seen: five minutes later they're silent and listed as missing, with no copy anywhere. The log names the
  loss only after it has happened.
- It also happened in three other ways:
  - The disk refuses the new WAVs, and the owner clears the sound files, as one would to make room. The
    elder had just filled a gap of 100 frames and got a receipt of 0. All 100 were lost.
  - The same, but the owner follows the steps for restoring a backup, with one from before those frames.
    Step 1, "Wait until the interview has its report", was met by the old report.
  - Nothing fails. In the ticket's case 5, the sound files are cleared after the device has come back and
    100 to 299 are `safe`. It no longer has them, and all 200 were lost.

**2. A withdrawal is confirmed while its words are still in an early interview's together.wav.**
- Input: record with the relay as of affa610. The historian starts at once and makes 1,800 frames. The elder
  joins then too, reports `clock` 0 for 6 s, and makes 1,200. That relay's report has the elder's
  `starts_at` as 0:00:00.000. Upgrade, have the disk refuse, and withdraw the elder's 500 to 549. Nobody
  edits any file.
- Right: before `erased`, 0:10 to 0:11 of the right channel is silent, or the file is removed, and no other
  sound is touched (rule 2). The ticket gives earlier interviews "the same treatment".
- Seen: `erased` came with all 8,000 samples of the passage still there. 0:16 to 0:17 was silenced instead.
  Nothing was logged about it, and the file stayed so until the disk took a new one.

**3. One interview that can't be written stops backups being noticed for the others.**
- Input: A and B are finished and closed, and B's elder has withdrawn 10 to 19. Move A's together.wav out of
  the data folder, leave a link to it, and `touch` A's elder's sound file. Once A's failure is logged, copy
  a backup from before the withdrawal over B's elder's sound file.
- Right: B's withdrawn words are erased again. README.md says that the relay "looks for such changes every
  10 s". NOTES.md opens them one at a time, but has a link hold up only that interview's writing.
- Seen: the words were still in B's sound file 200 s later, and the log named only A. They went 33 s after
  I removed A's link. With A healthy, they went in 3 s.

**4. A withdrawal overwrites the owner's own file through a link, in the wrong place, and is confirmed.**
- Input: in a finished folder, mine.wav is the owner's copy of elder.wav with its first 10 frames trimmed
  off, and elder.wav is a link to it. The elder withdraws 10 to 19.
- Right: mine.wav is untouched (rule 7, and "withdrawn words in your own files … are yours to remove"), and
  there's no `erased` while elder.wav plays those words.
- Seen: frames 20 to 29 were zeroed in mine.wav, 10 to 19 stayed, and `erased` came. The link also holds up
  the writing, so nothing puts that right.

**5. A together.wav whose length has changed isn't removed, if its header hasn't.**
- Input: cut the first 3,200 bytes of samples out of together.wav, and keep its header. Have the disk
  refuse, and withdraw the elder's 10 to 19.
- Right: it's removed. README.md says so of a change to "its length or header", and that only an edit that
  keeps both goes unnoticed.
- Seen: it stayed, with 10 to 14 audible and 20 to 24 silenced, and `erased` came.

### For the owner to decide
I saw each of these. Most are deliberate, but each could hurt someone.
- **Should a withdrawal ever replace good sound with silence?** With the sound files cleared, I made
  historian.wav 10% quieter, and the elder withdrew 0.2 s. The historian's whole track became silence, in
  together.wav too. With only together.wav kept, both voices did. README.md warns against both, but the
  last copy is gone, and the owner doesn't choose when a speaker withdraws.
- **Should the relay write over recordings that its store doesn't know?** I kept data/sound and
  data/recordings without data/state.\*, as after a partial restore. It warned at its start that it had no
  store. One withdrawal then left the interview with no sound in its WAVs, and touching the intact sound
  files brought none back. README.md says never to put those state files back to mend sound, and doesn't
  say to back them up.
- **Should `erased` be sent when an edited file still has the words?** It was, with elder.wav trimmed at its
  start, and with together.wav's channels swapped, where the historian was silenced instead. That lasts
  until the files are written again.
- **Should it be sent when together.wav is a link out of the data folder?** The link is removed, and the file
  that it led to keeps the words.
- **Should a `withdraw` that ends past frame 1,440,000 count?** A device might send 4,294,967,295 to mean
  "from here on". That gets no reply and withdraws nothing, and PROTOCOL.md gives no limit for `end`.

## 2027-01-09, a second review, at 34182bb
The code is the same, so the five bugs above are still open. I looked elsewhere, with scripted devices and
the built relay. I delayed or failed its calls on files with `strace -e inject`, and tried read-only files by
starting it without root's right to override their modes. Ranges of frames include both ends.

These went right: README.md's "Try it"; IPv6; a second relay on the same data; three changes of address and
a kill, in and after talk off the record; failed writes and syncs, as from a full or faulty disk; slow syncs;
clocks 0.99% fast and 0.98% slow; the owner's files with names like the relay's temporary ones; and timed
conversations beside 63 ten-minute interviews written at once (17 ms at worst), and beside 24 withdrawals
of nearly eight hours (56 ms). I didn't try a power cut or a real full disk.

### Bugs, worst first

**6. After a device restarts, recovery sticks on the frames that it never made, and sound that it has is lost.**
- Input: the elder's device keeps its frames across a restart. It's off for frames 100 to 349, and then goes
  on counting "as if it had made frames all along", as PROTOCOL.md says. It reports `oldest` 0, `memory`
  3,000 and `uplink` 12,382, and answers with every frame that it has. The link drops 400 to 449. The elder
  is silent from 500 on, and stops at 1,500. The historian has stopped.
- Right: 400 to 449 are recovered in the quiet, as they are without the restart. The receipt then says 250,
  since PROTOCOL.md has it come once the relay has saved "every frame that it wants and the device still has".
- Seen: in over six minutes the relay asked 18,525 times for 100 to 111, and never for 400 to 449. There was
  no receipt, no recording and nothing in the log. The elder stayed "catching up", with a `pause` of 6 s,
  for which README.md says to leave the device on. Five minutes after I switched it off, the recordings
  were written with 400 to 449 missing.
- It also happened in three other ways:
  - With an `uplink` of 200,000, it asked 312,106 times, and never for a frame past 297.
  - With a `memory` of 1,000, and 350 to 449 dropped, 36 of those 100 left the device unrecovered while the
    elder was silent. Without the restart, all came back.
  - One frame that a stopped device can't give is enough to hold back its receipt and the recordings.

**7. A slow disk stops the live conversation.**
- Input: during a conversation, make one write to data/state.1 take 5 s. The relay writes to it every second.
- Right: frames are played at once. Rule 5 says "The conversation never waits for the disk", and they were
  when a write to a sound file took 5 s.
- Seen: nothing was played for 5 s, and then 249 frames came late, all together. With each write to the store
  taking 0.5 s, 438 of 628 frames were over 80 ms late.
- With each rename taking 0.5 s, writing one interview's files again made 84 frames of another's that late.
- I saw this only with injected delays. Writing 9 GB to the same fast disk held up no frame by over 3 ms.

### For the owner to decide
I saw each of these. README.md or NOTES.md allows for most of them, but each could hurt someone.
- **Should a restored finished folder be noticed by itself?** I put back one from before a withdrawal, and
  left the sound files alone. The words were back in both WAVs, and the report listed no withdrawal. A
  restart changed nothing, and repeating the withdrawal got `erased` with the words still there. README.md
  says to `touch` the sound file only as a step in restoring lost frames, while NOTES.md says that passages
  are erased again "when a backup is put back".
- **Should a store that's cut short be allowed to shorten the recordings?** After a kill, I cut data/state.1
  in half, as a broken copy might. The relay started, and logged only that it had removed 940 torn bytes.
  It then replaced a complete 500-frame elder.wav with one of 244, though the sound file had the rest, and
  touching that didn't bring them back. A confirmed withdrawal became `missing`. After a clean stop, it
  refuses such a store.
- **Should making the recordings read-only stop a withdrawal?** An archive may well do that. With elder.wav
  read-only, the words stayed in it and in a writable together.wav. With only the sound file read-only,
  they stayed in all three. That's logged, and there's no `erased`. With historian.wav and together.wav
  read-only, together.wav was removed and wasn't written again.
- **Should one jump in a clock cost all of the lining up?** The elder started 8 s after the historian, and its
  clock fell back 2 s halfway through two minutes, as it might at a restart. Its whole track was placed at
  0:00:00.000. So was that of a device that got through only once it had stopped, and that of a steady
  clock 0.998% slow, which is within NOTES.md's 1%. The only sign is that the report has no `clock`.
- **Should a failing disk turn new conversations away?** 64 interviews whose recordings couldn't be written
  kept their places after their devices had gone, and the next device was refused as if the relay were busy.
- **Should the relay watch a WAV that's the only copy?** With the sound files cleared, I cut elder.wav to a
  fifth. After a restart the report still said complete, and nothing was logged.
- **Should data/sound or data/recordings work as a link to a larger disk?** With either, no withdrawal is
  confirmed, and the relay then won't start. README.md speaks of moving data/sound, and doesn't say this.

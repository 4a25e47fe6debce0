import sim
import system { FakeDisk }
import ./state { Ledger }
import ./track_file { TrackFile }

with Fs, Disk, FileInfo, FileControl = FakeDisk.new()

const path = "together.wav"
const one_frame = Placement { count: 1 }
const whole_track: List<Span> = [Span { start: 0, end: 1 }]

// A file in which the historian is heard, and the elder is at this level.
fn contents(level: i16) -> List<u8> {
  concat([wav.header(2, 160), wav.interleave([List.filled(160, i16(7)), List.filled(160, level)])])
}

fn elders_channel(level: i16) -> TogetherFile {
  io.save(path, contents(level))
  nowhere = TrackFile { path: "nowhere", format: :wav }
  TogetherFile {
    path,
    layouts: [Layout { historian: one_frame, elder: one_frame }],
    role: :elder,
    sound: SavedSound {
      ledger: Ledger {},
      sound_file: nowhere,
      late_file: nowhere,
      wav: nowhere,
      noted_cut: none,
    },
  }
}

test "the file is removed only if the disk goes on refusing to silence it" {
  file = elders_channel(9)
  refusals = each(0..=3)
  for _ in 0..refusals { Disk.write_at.answer_next(:failed(:full)) }

  file.erase(whole_track)
  expect Fs.files.get(path) == if refusals < 3 { some(contents(0)) } else { none }
}

test "a file that doesn't have the passage stays, though the disk refuses" {
  file = elders_channel(0)
  Disk.write_at.answer_next(:failed(:full))
  expect file.erase(whole_track) fails io.Error { reason: :full, .. }
  expect Fs.files.get(path) == contents(0)
}

test "a passage whose sync failed is written again" {
  file = elders_channel(9)
  Disk.failing_syncs = 1
  expect file.erase(whole_track) fails io.Error { .. }
  file.erase(whole_track)
  Disk.restart(each(0..9))
  expect Fs.files.get(path) == contents(0)
}

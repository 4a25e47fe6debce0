fn with_frames(numbers: [FrameNumber]) -> Track {
  var track = Track()
  for number in numbers { _ = track.hold(number) }

  track
}

fn Track.wanted(self) -> List<Int> {
  List.filled_by(30, number => number).filter(number => @is_wanted(number))
}

test "a frame that's a little out of order still plays, once" {
  var track = Track()
  expect track.pass_on(0) and track.pass_on(4) and track.pass_on(1)
  expect not track.pass_on(1) and not track.pass_on(4)
  expect track.pass_on(6)
  expect not track.pass_on(2) and track.pass_on(3)
}

test "a gap is wanted once it's too old to play" {
  expect with_frames([0, 4]).wanted() == []
  expect with_frames([0, 4, 6]).wanted() == [1, 2]
}

test "the last frames are wanted once the device has stopped" {
  var track = with_frames([0, 1])
  expect track.stop(4)
  expect track.wanted() == [2, 3] and not track.pass_on(3)
  expect track.hold(3) and not track.is_complete()
  expect track.hold(2) and track.is_complete()
  expect not track.hold(2) and not track.hold(4)
}

test "a count that leaves out a frame isn't believed" {
  var track = with_frames([0, 1, 2])
  expect not track.stop(2) and not track.is_complete()
  expect track.stop(3) and track.stop(3) and not track.stop(4)
}

test "a withdrawn frame isn't wanted or kept, and doesn't make the track incomplete" {
  var track = with_frames([0, 1, 9])
  expect track.withdraw(Span { start: 1, end: 5 }) == Span { start: 1, end: 5 }
  expect track.withdraw(Span { start: 1, end: 9 }) == Span { start: 5, end: 9 }
  expect track.withdraw(Span { start: 2, end: 3 }) is none
  expect track.wanted() == [] and not track.hold(3)
  expect track.stop(10) and track.is_complete()
}

test "frames that were withdrawn in advance are heard but not kept" {
  var track = Track()
  _ = track.withdraw(Span { start: 0, end: frames.max_frames })
  expect track.pass_on(0) and not track.hold(0) and not track.pass_on(0)
  expect track.count == 1
}

test "withdrawing a frame doesn't make it playable again" {
  var track = with_frames([0])
  _ = track.withdraw(Span { start: 0, end: 1 })
  expect not track.pass_on(0)
}

test "a damaged frame is wanted again while the device has it, but a withdrawn one isn't" {
  var track = with_frames([0, 1, 2, 3])
  _ = track.withdraw(Span { start: 3, end: 4 })
  track.forget_before(1)
  expect track.stop(4)
  track.note_damage(0)
  track.note_damage(3)
  expect track.is_settled() and track.missing_count() == 1
  track.note_damage(2)
  expect track.wanted() == [2] and not track.is_settled()
  expect track.hold(2) and track.is_settled()
}

test "a frame that's damaged just after it was played isn't played again" {
  var track = Track()
  expect track.pass_on(0) and track.hold(0)
  track.note_damage(0)
  expect not track.pass_on(0)
}

test "passages are whole runs of one mark" {
  track = with_frames([2, 3, 5])
  expect track.passages(:held, 8) == [Span { start: 2, end: 4 }, Span { start: 5, end: 6 }]
  expect track.passages(:missing, 8).map(passage => passage.size()) == [2, 1, 2]
}

test "the totals follow each change, and count a frame that's withdrawn in advance once it's made" {
  var track = with_frames([0, 1, 5])
  _ = track.withdraw(Span { start: 4, end: 9 })
  expect (track.missing_count(), track.withdrawn_count()) == (2, 2)
  track.note_damage(1)
  track.reach(12)
  expect (track.missing_count(), track.withdrawn_count()) == (6, 5)

  restored = Track.restore(track.marks, 8, true)
  expect (restored.missing_count(), restored.withdrawn_count()) == (3, 4)
}

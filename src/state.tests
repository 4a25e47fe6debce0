import ./device { elder, historian, spoken }

const running = Head { recording: 22, count: 2_000, has_stopped: false }
const ended = Head { ..running, has_stopped: true }

pub fn empty_state() -> State { State {} }

fn said(numbers: [Int]) -> List<Frame> { numbers.map(number => spoken(number)) }

test "a track reads back as it was saved, across pages and the gaps between them" {
  var state = State {}
  state.hold(elder.seat, running, said([0, 499, 500]))
  state.hold(elder.seat, running, said([1, 1_700]))
  track = state.track(elder.seat)
  held = List.filled_by(3_000, number => number).filter(number => track.mark(number) is :held)
  expect held == [0, 1, 499, 500, 1_700] and track.count == 2_000
  expect state.track(historian.seat) == Track()
}

test "a frame has its checksum until it's withdrawn, even beside frames from before checksums" {
  var state = State {}
  state.pages.put((elder.seat.interview, elder.seat.role.code, 0), page_of(:held))
  state.hold(elder.seat, running, said([1_000, 1_001]))
  state.withdraw(elder.seat, running, [Span { start: 1_001, end: 1_002 }])
  var expected = List.filled(1_500, checksums.unknown)
  expected[1_000] = checksums.of_sound(spoken(1_000).sound)
  expect state.ledger(elder.seat).checksums == expected
}

test "a check marks as damaged, and finds again, only frames that were saved, and reopens the interview if it does" {
  var state = State {}
  state.hold(elder.seat, ended, said([0, 1, 1_000]))
  state.withdraw(elder.seat, ended, [Span { start: 1, end: 2 }])
  saved = state.ledger(elder.seat)
  state.finish(elder.seat.interview)
  state.note_findings(elder.seat, List.filled(1_500, Finding.intact))
  expect state.ledger(elder.seat) == saved and not state.is_unfinished(elder.seat.interview)

  state.note_findings(elder.seat, List.filled(1_500, Finding.damaged))
  expect state.track(elder.seat).missing_count() == 1_999
  expect state.is_unfinished(elder.seat.interview)
  state.note_findings(elder.seat, List.filled(1_500, Finding.intact))
  expect state.ledger(elder.seat) == saved
}

fn page_of(mark: SavedMark) -> Page { Page { marks: List.filled(page_frames, mark) } }

test "a saved mark only moves from missing to held to withdrawn, or between held and damaged, by way of newly damaged" {
  before = each(SavedMark.all)
  after = each(SavedMark.all)
  steps: List<(SavedMark, SavedMark)> = [
    (:missing, :held),
    (:damaged, :held),
    (:held, :newly_damaged),
    (:newly_damaged, :held),
    (:newly_damaged, :damaged),
  ]
  expect keeps_marks(page_of(before), page_of(after))
    == (after == before or after is :withdrawn or steps.has((before, after)))
  expect not keeps_marks(page_of(before), none)
}

// Frame 0 is held and frame 1 is withdrawn, in a track that has ended.
fn is_refused(change: fn(edit State)) -> Bool {
  var before = State {}
  before.hold(elder.seat, ended, said([0]))
  before.withdraw(elder.seat, ended, [Span { start: 1, end: 2 }])
  var after = copy before, tx = saved_state.fake_tx("", Moment.epoch())
  change(edit after)
  saved_state.run_rules(before, after, edit tx)
  tx.broken_rule is not none
}

test "a save is refused if it brings back a withdrawn frame, forgets a held one or moves the end" {
  expect is_refused(state => state.hold(elder.seat, ended, said([1])))
  expect is_refused(state => state.edit_page(elder.seat, 0, page => page.marks[0] = :missing))
  expect is_refused(state => state.hold(elder.seat, Head { ..ended, count: 1 }, []))
  expect is_refused(state => state.hold(elder.seat, running, []))
  expect not is_refused(state => state.hold(elder.seat, ended, said([2])))
  expect not is_refused(state => state.withdraw(elder.seat, ended, [Span { start: 0, end: 9 }]))
}

test "a withdrawal covers just its passage, across pages" {
  var state = State {}
  passage = Span { start: each(0, 499, 500), end: each(501, 1_000, 1_001) }
  state.hold(elder.seat, running, said([499, 1_000]))
  state.withdraw(elder.seat, running, [passage])
  expect state.track(elder.seat).passages(:withdrawn, 2_000) == [passage]
}

test "the quickest reading in each ten seconds is kept" {
  var state = State {}
  readings = [(0, 90ms), (4_000, 50ms), (8_000, 70ms), (80_000, 99ms)].map(
    ((samples, round_trip)) => Reading { samples, probed_at: Moment.epoch(), round_trip }
  )
  state.add_readings(elder.seat, readings)
  expect state.clock_readings(elder.seat) == [readings[1], readings[3]]
}

test "a saved reading from before the start isn't used" {
  var state = State {}
  state.add_readings(elder.seat, [
    Reading { samples: 0, probed_at: Moment.epoch(), round_trip: 1ms },
  ])
  expect state.clock_readings(elder.seat) == []
}

test "the layout that together.wav was written with is kept until it has been replaced" {
  id = elder.seat.interview
  var state = State {}
  state.hold(elder.seat, running, said([0]))
  state.finish(id)
  first = state.layout(id)
  expect state.written_layouts(id) == [first]

  state.hold(elder.seat, Head { ..ended, count: 3_000 }, said([2_999]))
  second = state.layout(id)
  expect second != first and state.written_layouts(id) == [first]
  for _ in 0..2 { state.begin_writing(id) }

  expect state.written_layouts(id) == [first, second]
  state.finish(id)
  expect state.written_layouts(id) == [second]
}

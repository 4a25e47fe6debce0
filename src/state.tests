import ./device { elder, historian }

const running = Head { recording: 22, count: 2_000, has_stopped: false }

test "a track reads back as it was saved, across pages and the gaps between them" {
  var state = State {}
  state.hold(elder.seat, running, [0, 499, 500])
  state.hold(elder.seat, running, [1, 1_700])
  track = state.track(elder.seat)
  held = List.filled_by(3_000, number => number).filter(number => track.mark(number) is :held)
  expect held == [0, 1, 499, 500, 1_700] and track.count == 2_000
  expect state.track(historian.seat) == Track()
}

test "the held frames end at the last one, whatever is withdrawn after it" {
  var state = State {}
  last = each(0, 499, 500)
  state.hold(elder.seat, running, [last, 700])
  state.withdraw(elder.seat, running, [Span { start: last + 1, end: 1_800 }])
  expect state.held_end(elder.seat) == last + 1 and state.held_end(historian.seat) == 0
}

fn page_of(mark: Mark) -> Page { Page { marks: List.filled(page_frames, mark) } }

test "a saved mark only moves from missing to held to withdrawn" {
  before = each(Mark.all)
  after = each(Mark.all)
  expect keeps_marks(page_of(before), page_of(after)) == (Int(before) <= Int(after))
  expect not keeps_marks(page_of(before), none)
}

test "a withdrawal covers just its passage, across pages" {
  var state = State {}
  passage = Span { start: each(0, 499, 500), end: each(501, 1_000, 1_001) }
  state.hold(elder.seat, running, [499, 1_000])
  state.withdraw(elder.seat, running, [passage])
  expect state.track(elder.seat).passages(:withdrawn, 2_000) == [passage]
}

test "the quickest reading in each ten seconds is kept" {
  var state = State {}
  readings = [(0, 90ms), (4_000, 50ms), (8_000, 70ms), (80_000, 99ms)].map(
    ((samples, round_trip)) => Reading { samples, probed_at: Moment.epoch(), round_trip }
  )
  state.add_readings(elder.seat, readings)
  expect state.clock_readings(elder.seat) == [readings[1], readings[3]]
}

import math { tau }

fn timing(count: FrameCount, start: Duration, stretch: Stretch = 1.0) -> Timing {
  Timing { count, fit: Fit { start: Moment.epoch() + start, stretch, uncertainty: 0s } }
}

fn rendered(placement: Placement, start: Int, end: Int, sample: fn(Int) -> i16) -> List<i16> {
  (first, last) = placement.samples_needed(start, end)
  samples = List.filled_by(last - first, index => sample(first + index))
  placement.render(Excerpt { start: first, samples }, start, end)
}

test "the later device is placed by when it started" {
  (early, late) = (timing(500, 1s), timing(500, 3s))
  expect place(early, late).offset == 0.0 and place(late, early).offset == 16_000.0
  expect place(late, early).end() == 96_000
}

test "a day between two recordings is left out" {
  expect place(timing(50, 24h), timing(100, 0s)).offset == 16_000.0
}

test "with an unknown clock, both tracks start together" {
  unknown = Timing { count: 5, fit: none }
  expect place(unknown, timing(5, 1s)) == Placement { count: 5 }
  expect place(timing(5, 1s), unknown) == Placement { count: 5 }
}

test "a track that isn't moved keeps every sample" (samples: List<i16>) {
  expect rendered(Placement { count: 1 }, 0, samples.size, at => samples.get(at) else 0) == samples
}

fn tone(seconds: F64) -> F64 { 10_000.0 * (tau * 440.0 * seconds).sin() }

test "a tone from a drifting device lands where it was heard, even after eight hours" {
  placement = Placement { count: frames.max_frames, offset: 123.4, stretch: each(0.9997, 1.0003) }
  start = each(200, 230_000_000)
  sound = rendered(placement, start, start + 500, at => {
    i16(tone((123.4 + F64(at) * placement.stretch) / 8_000.0).to_int() else panic("it's finite"))
  })

  for index, sample in sound {
    expect (F64(sample) - tone(F64(start + index) / 8_000.0)).abs() < 20.0
  }
}

type Eighths = Int where 0 <= it <= 4_000
type Drift = Int where -100 <= it <= 100

test "nothing of a passage is heard outside its reach" (eighths: Eighths, drift: Drift) {
  stretch = Stretch.of(1.0 + F64(drift) / 10_000.0) else panic("it's within 1%")
  placement = Placement { count: 3, offset: F64(eighths) / 8.0, stretch }
  passage = each(Span { start: 0, end: 1 }, Span { start: 1, end: 2 }, Span { start: 2, end: 9 })
  (start, end) = placement.reach(passage)
  heard = rendered(placement, 0, 1_100, at => {
    if 0 <= at < 480 and passage.has(at / 160) { 32_767 } else { 0 }
  })

  expect heard[..start].all(sample => sample == 0) and heard[end..].all(sample => sample == 0)
}

import random

const started = Moment.from_seconds(1_800_000_000)

// A reading that's taken `seconds` after the start, by a clock that's `ppm` fast.
fn reading(seconds: Int, ppm: Int, down: Duration = 40ms, up: Duration = 40ms) -> Reading {
  Reading {
    samples: seconds * 8_000 * (1_000_000 + ppm) / 1_000_000,
    probed_at: started + 1s * seconds - down,
    round_trip: down + up,
  }
}

fn fitted(readings: [Reading]) -> Fit { fit(readings) else panic("the readings are sound") }

type Ppm = Int where -500 <= it <= 500

test "an hour's drift is found although most answers wait in a queue" (ppm: Ppm, seed: u64) {
  var rng = random.new(seed)
  readings = List.filled_by(360, index => {
    queued = if index % 4 == 0 { rng.below(4) } else { rng.below(900) }
    reading(10 * index, ppm, up: 40ms + 1ms * queued)
  })

  found = fitted(readings)
  expect (found.drift_ppm() - F64(ppm)).abs() < 1.0
  expect (found.start - started).abs() < 3ms
}

test "one reading gives a start and no drift" {
  expect fitted([reading(5, 0)]) == Fit { start: started, stretch: 1.0, uncertainty: 40ms }
}

test "two close readings with a little jitter don't suggest a wild drift" {
  expect fitted([reading(9, 0), reading(10, 0, down: 38ms, up: 42ms)]).drift_ppm().abs() < 20.0
}

test "the uncertainty covers a lopsided link" {
  found = fitted([reading(5, 0, down: 10ms, up: 190ms)])
  expect (found.start - started).abs() <= found.uncertainty
}

test "a clock that jumps shows in the uncertainty" {
  readings = List.filled_by(100, index => {
    steady = reading(10 * index, 0)
    Reading { ..steady, probed_at: steady.probed_at + if index < 50 { 0s } else { 2s } }
  })

  expect fitted(readings).uncertainty > 900ms
}

test "no readings, or a clock at the wrong rate, give no fit" {
  expect fit([]) is none
  expect fit(List.filled_by(100, index => reading(10 * index, 100_000))) is none
}

import random

const started = Moment.from_seconds(1_800_000_000)

// A reading that's taken `seconds` after the start, by a clock that's `ppm` fast.
fn reading(seconds: Int, ppm: Int, down: Duration = 40ms, up: Duration = 40ms) -> Reading {
  Reading {
    samples: seconds * 8_000 * (1_000_000 + ppm) / 1_000_000,
    probed_at: started + 1s * seconds - down,
    round_trip: down + up,
  }
}

// The track ends at its last reading.
fn fitted(readings: [Reading]) -> Fit {
  samples = readings.last()?.samples else 0
  fit(readings, samples / 160) else panic("the readings are sound")
}

type Ppm = Int where -500 <= it <= 500

test "an hour's drift is found although most answers wait in a queue" (ppm: Ppm, seed: u64) {
  var rng = random.new(seed)
  readings = List.filled_by(360, index => {
    queued = if index % 4 == 0 { rng.below(4) } else { rng.below(900) }
    reading(10 * index, ppm, up: 40ms + 1ms * queued)
  })

  found = fitted(readings)
  expect (found.drift_ppm() - F64(ppm)).abs() < 1.0
  expect (found.start - started).abs() < 3ms
  expect found.uncertainty < 50ms  // Half of the quickest round trip is 40 ms.
}

test "one reading gives a start and no drift" {
  // That's half of the round trip, 1% of the five seconds back to the start, and a sample.
  uncertainty = 40ms + 50ms + 125us
  expect fitted([reading(5, 0)]) == Fit { start: started, stretch: 1.0, uncertainty }
}

test "two close readings with a little jitter don't suggest a wild drift" {
  expect fitted([reading(9, 0), reading(10, 0, down: 38ms, up: 42ms)]).drift_ppm().abs() < 20.0
}

test "the uncertainty covers a lopsided link" {
  found = fitted([reading(5, 0, down: 10ms, up: 190ms)])
  expect (found.start - started).abs() <= found.uncertainty
}

// For a while the link is down, or has this many milliseconds of queue in one direction.
type Spell = down | queued_up(Queue) | queued_down(Queue)

type Queue = Int where 0 <= it <= 2_000
type Spells = List<Spell> where 1 <= it.size <= 12
type WidePpm = Int where -5_000 <= it <= 5_000

test "whatever the link does, no part of a track is out by more than the uncertainty" (
  spells: Spells,
  ppm: WidePpm,
) {
  per_spell = each(1, 30)
  var readings = List<Reading>()
  for index in 0..spells.size * per_spell {
    seconds = 10 * index + 5
    match spells[index / per_spell] {
      :down => {}
      :queued_up(ms) => readings.push(reading(seconds, ppm, up: 10ms + 1ms * ms))
      :queued_down(ms) => readings.push(reading(seconds, ppm, down: 10ms + 1ms * ms))
    }
  }

  length = 10 * spells.size * per_spell           // in the device's seconds
  found = fit(readings, 50 * length) else return  // The report then gives no clock.
  for at in [0.0, F64(length)] {
    placed = (found.start - started).float_seconds() + at * found.stretch
    expect (placed - at / (1.0 + F64(ppm) / 1e6)).abs() <= found.uncertainty.float_seconds()
  }
}

test "a clock that jumps shows in the uncertainty" {
  readings = List.filled_by(100, index => {
    steady = reading(10 * index, 0)
    Reading { ..steady, probed_at: steady.probed_at + if index < 50 { 0s } else { 2s } }
  })

  expect fitted(readings).uncertainty > 900ms
}

test "no readings, or a clock at the wrong rate, give no fit" {
  expect fit([], 0) is none
  expect fit(List.filled_by(100, index => reading(10 * index, 100_000)), 50_000) is none
}

// Works out how a device's clock runs against the relay's.
import ./frames { FrameCount, sample_rate }

const window_samples = 10 * sample_rate
const sample_length = 1.0 / F64(sample_rate)
const timing_noise = 0.002  // in seconds, even on an idle link
const typical_drift = 0.0002
const max_drift = 0.01

// A device's clock is the number of samples that its microphone has taken.
pub type SampleCount = Int where 0 <= it <= frames.max_frames * frames.frame_samples

// The device read its clock at some time in the round trip that began at `probed_at`.
pub data Reading { samples: SampleCount, probed_at: Moment, round_trip: Duration }

// A clock reads 0 for as long as its device waits to start, so that says nothing of when it did.
pub fn Reading.has_started(self) -> Bool { @samples > 0 }

// Only the best reading in each window is kept.
pub fn Reading.window(self) -> Int { @samples / window_samples }

pub fn Reading.is_better_than(self, other: Reading?) -> Bool {
  rival = other else return true
  @round_trip < rival.round_trip
}

// How many of the relay's seconds pass in one of the device's.
pub type Stretch = F64 where 1.0 - max_drift <= it <= 1.0 + max_drift

pub data Fit {
  start: Moment,  // when the device took its first sample
  stretch: Stretch,
  uncertainty: Duration,  // how far out the fit may be, anywhere in the track
}

// Positive if the device's clock is fast.
pub fn Fit.drift_ppm(self) -> F64 { (1.0 / @stretch - 1.0) * 1e6 }

// A reading in seconds. `lag` is how far the device's clock is behind the relay's.
data Point { time: F64, lag: F64, margin: F64, weight: F64 }

fn point(reading: Reading, best: Reading) -> Point {
  time = F64(reading.samples) / F64(sample_rate)
  margin = reading.round_trip.float_seconds() / 2.0

  // Any time beyond the quickest round trip was spent in a queue, in one direction or the other.
  noise = timing_noise + (reading.round_trip - best.round_trip).float_seconds() / 2.0
  lag = (reading.probed_at - best.probed_at).float_seconds() + margin - time
  Point { time, lag, margin, weight: 1.0 / (noise * noise) }
}

// At `time`, the fitted line is at most `error` from the true one. Both are in seconds.
data Bound { time: F64, error: F64 }

// The most that the fit can be out at any `time`. Its error is a straight line too, so that's
// limited by any two bounds, or by one bound and how far out the slope can be.
fn error_at(time: F64, bounds: [Bound], slope_error: F64) -> F64 {
  tightest = bounds.min_by(bound => bound.error) else panic("a fit has a reading")
  var error = tightest.error + slope_error * (time - tightest.time).abs()
  for other in bounds {
    if other.time == tightest.time { continue }
    share = (time - tightest.time) / (other.time - tightest.time)
    error = min(error, share.abs() * other.error + (1.0 - share).abs() * tightest.error)
  }

  error
}

// Fits a line by weighted least squares, for a track of `count` frames. Returns none if there are
// no readings, or if no working clock could have given them.
pub fn fit(readings: [Reading], count: FrameCount) -> Fit? {
  best = try readings.min_by(reading => reading.round_trip)
  points = readings.map(reading => point(reading, best))
  weight = points.sum(point => point.weight)
  mean_time = points.sum(point => point.weight * point.time) / weight
  mean_lag = points.sum(point => point.weight * point.lag) / weight
  spread = points.sum(point => point.weight * (point.time - mean_time).powi(2))
  trend = points.sum(point => point.weight * (point.time - mean_time) * (point.lag - mean_lag))

  // The second term keeps a few readings that are close together from suggesting a wild drift.
  slope = trend / (spread + 1.0 / (typical_drift * typical_drift))
  first_lag = mean_lag - slope * mean_time
  var worst_miss = 0.0, bounds = List<Bound>()
  for point in points {
    distance = (first_lag + slope * point.time - point.lag).abs()
    worst_miss = max(worst_miss, distance - point.margin)
    bounds.push(Bound { time: point.time, error: distance + point.margin + sample_length })
  }

  // A straight line is furthest out at one of its ends. A miss shows a clock that wasn't steady.
  end = (frames.frame_length * count).float_seconds()
  slope_error = max_drift + slope.abs()
  error = max(error_at(0.0, bounds, slope_error), error_at(end, bounds, slope_error)) + worst_miss

  Fit {
    start: best.probed_at + try Duration.from_float_seconds(first_lag),
    stretch: try Stretch.of(1.0 + slope),
    uncertainty: try Duration.from_float_seconds(error),
  }
}

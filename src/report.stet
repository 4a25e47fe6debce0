// The report that comes with a recording. README.md describes its fields.
import json { Json }
import ./clocks { Fit }
import ./frames { FrameCount, FrameNumber, Span }
import ./seats { InterviewId, Role }
import ./timeline { Placement }
import ./track { Finding, Mark, Track }

// All that's known of one speaker's recording, apart from its sound.
pub data Side { role: Role, track: Track, fit: Fit?, placement: Placement }

data Passage { first_frame: Int, last_frame: Int, from: Text, to: Text }

data ClockReport { started: Moment, drift_ppm: F64, uncertainty_ms: Int }

data SpeakerReport {
  is_complete: Bool,
  has_ended: Bool,
  frames: FrameCount,
  missing_frames: FrameCount,
  withdrawn_frames: FrameCount,
  starts_at: Text,
  clock: ClockReport?,
  missing: List<Passage>,
  withdrawn: List<Passage>,
}

pub data Report {
  interview: Text,
  is_complete: Bool,
  historian: SpeakerReport,
  elder: SpeakerReport,
}

pub Report is Json

// When a frame begins on the timeline, as in 1:02:03.040.
fn time_of(placement: Placement, frame: FrameCount) -> Text {
  seconds = placement.position_of(frame) / F64(frames.sample_rate)
  ms = (seconds * 1_000.0).round().to_int() else panic("positions are finite")
  minutes_and_seconds = "{(ms / 60_000 % 60).zero_pad(2)}:{(ms / 1_000 % 60).zero_pad(2)}"
  "{ms / 3_600_000}:{minutes_and_seconds}.{(ms % 1_000).zero_pad(3)}"
}

fn describe(placement: Placement, span: Span) -> Passage {
  Passage {
    first_frame: span.start,
    last_frame: span.end - 1,
    from: time_of(placement, span.start),
    to: time_of(placement, span.end),
  }
}

fn Side.passages(self, mark: Mark) -> List<Passage> {
  claim every number: FrameNumber {
    lists(result, number) == (number < @track.count and @track.mark(number) == mark)
  }

  @track.passages(mark, @track.count).map(span => describe(@placement, span))
}

spec fn lists(passages: [Passage], number: Int) -> Bool {
  passages.any(passage => passage.first_frame <= number <= passage.last_frame)
}

// Whether it lists and counts just the frames that are missing from this track, and just those that
// are withdrawn.
spec fn SpeakerReport.describes(self, track: Track) -> Bool {
  @frames == track.count
    and @has_ended == track.has_stopped
    and @is_complete == track.is_complete()
    and @missing_frames
      == range_list(0, track.count).count(number => track.mark(number) is :missing)
    and @withdrawn_frames
      == range_list(0, track.count).count(number => track.mark(number) is :withdrawn)
    and every number: FrameNumber {
      lists(@missing, number) == (number < track.count and track.mark(number) is :missing)
        and lists(@withdrawn, number) == (number < track.count and track.mark(number) is :withdrawn)
    }
}

fn Side.report(self) -> SpeakerReport {
  claim result.describes(@track)

  SpeakerReport {
    is_complete: @track.is_complete(),
    has_ended: @track.has_stopped,
    frames: @track.count,
    missing_frames: @track.missing_count(),
    withdrawn_frames: @track.withdrawn_count(),
    starts_at: time_of(@placement, 0),
    clock: @fit.map(fit => ClockReport {
      started: fit.start,
      drift_ppm: (fit.drift_ppm() * 10.0).round() / 10.0,
      uncertainty_ms: fit.uncertainty.round_up(1ms).ms(),
    }),
    missing: @passages(:missing),
    withdrawn: @passages(:withdrawn),
  }
}

pub fn new(id: InterviewId, historian: Side, elder: Side) -> Report {
  claim result.historian.describes(historian.track) and result.elder.describes(elder.track)
  claim result.is_complete == [historian.track, elder.track].all(track => {
    track.has_stopped and every number in 0..track.count { track.mark(number) is not :missing }
  })

  Report {
    interview: seats.interview_name(id),
    is_complete: historian.track.is_complete() and elder.track.is_complete(),
    historian: historian.report(),
    elder: elder.report(),
  }
}

// ## Reading a report back

// The fields that say which frames are missing. Every version of the relay has written them.
data Gap { first_frame: FrameNumber, last_frame: FrameNumber }
data Listing { frames: FrameCount, missing: List<Gap> }
data Listings is Json { historian: Listing, elder: Listing }

spec fn Gap.has(self, number: Int) -> Bool { @first_frame <= number <= @last_frame }

fn Listing.omits_damage(self, findings: [Finding]) -> Bool {
  claim result == any number in 0..min(@frames, findings.size) {
    findings[number] is :damaged and not @missing.any(gap => gap.has(number))
  }

  var is_listed = List.filled(@frames, false)
  for index, gap in @missing {
    invariant every number in 0..@frames {
      is_listed[number] == @missing[..index].any(earlier => earlier.has(number))
    }

    for next in gap.first_frame..min(gap.last_frame + 1, @frames) { is_listed[next] = true }
  }

  any number in 0..min(@frames, findings.size) {
    findings[number] is :damaged and not is_listed[number]
  }
}

// Whether this report counts a frame as present that a check has found damaged. If it isn't a
// report any more, it's taken to.
pub fn omits_damage(text: [u8], role: Role, findings: [Finding]) -> Bool {
  listings = json.decode<Listings>(text) catch _ { return true }
  match role {
    :historian => listings.historian.omits_damage(findings)
    :elder => listings.elder.omits_damage(findings)
  }
}

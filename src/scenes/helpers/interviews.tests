// The interviews that many scenes begin with.
import server/scenarios { wait }
import /src/device { elder, historian }
import /src/seats { Device, InterviewId, Seat }
import ./folder { reported, usual_id }
import ./phones { Phone, all_but, join, made, range, stopped_at }

// What the two devices do. Unless their clocks are read, together.wav has their very samples.
pub data Script {
  frames: Int,                 // how many each makes
  dropped: List<Int> = [],     // those of the elder's that don't arrive
  is_live: Bool = false,       // whether the rest come as `live`, and not as `recovered`
  has_clocks: Bool = false,    // whether each reports its clock after its last frame
  keeps_frames: Bool = false,  // whether they still have their frames when they stop
  interview: InterviewId = usual_id,
}

pub const short_interview = Script { frames: 3, is_live: true, keeps_frames: true }
pub const long_interview = Script { frames: 300 }

pub const gapped_interview = Script { ..long_interview, dropped: range(100, 200) }

// Its clocks are read at different times, so together.wav has to move one of the tracks.
pub const clocked_interview = Script { frames: 100, is_live: true, has_clocks: true }

// The generated scenes have this many frames, so that their steps often pick the same one.
pub const track_length = 5

pub type Position = Int where 0 <= it < track_length

// The status of a device that has made those, and kept none.
pub const ended = stopped_at(track_length, oldest: track_length)

pub fn Script.without(self, dropped: [Int]) -> Script { Script { ..self, dropped } }

// Each comes after those before it.
pub type Stage =
  | sent     // The frames have arrived, and are saved too if the clocks were read.
  | stopped  // Both devices have just said so.
  | written  // There's a report.
  | closed   // Nobody has been heard for long enough.

fn Script.join(self, name: Str, device: Device) -> Phone {
  seat = Seat { ..device.seat, interview: @interview }
  join("{name}{@interview}", Device { ..device, seat })
}

// Holds the interview up to this stage, and returns the historian's phone and the elder's.
pub fn Script.until(self, stage: Stage) -> (Phone, Phone) {
  (ann, eli) = (@join("ann", historian), @join("eli", elder))
  for (speaker, numbers) in [(ann, range(0, @frames)), (eli, all_but(@frames, @dropped))] {
    if @is_live { speaker.say(numbers) } else { speaker.upload(numbers) }
    if @has_clocks { _ = speaker.report(made(numbers[numbers.size - 1] + 1)) }
  }

  if @has_clocks { wait(2s) }
  if stage is :sent { return (ann, eli) }
  for speaker in [ann, eli] {
    _ = speaker.report(stopped_at(@frames, oldest: if @keeps_frames { 0 } else { @frames }))
  }

  if stage is :stopped { return (ann, eli) }
  expect reported("is_complete", @interview) == "{@dropped.is_empty()}"
  expect reported("historian.is_complete", @interview) == "true"
  expect reported("elder.missing_frames", @interview) == "{@dropped.size}"
  if stage is :closed { wait(15s) }
  (ann, eli)
}

// Sends the first frame that `gapped_interview` lacks.
pub fn send_late_frame(eli: Phone) {
  _ = eli.report(stopped_at(300, oldest: 300))
  eli.upload([100])
}

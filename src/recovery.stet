// Decides when to ask a device for missing frames, and for which.
must only panic explicitly

import ./frames { FrameCount, FrameNumber }
import ./track { Track }

pub const round_length = 40ms
const rounds_per_second = 25
pub const max_frames_per_request = 64

// What each datagram takes of a device's uplink, in bytes, with the headers of UDP and IPv6.
const sound_cost = 243
const silence_cost = 83
const report_cost = 116
const reports_per_second = 2

pub type Activity = talking | quiet | stopped

// The bytes per second that a device sends without being asked for frames.
fn live_rate(activity: Activity) -> Int {
  frame_cost = match activity {
    :talking => sound_cost
    :quiet => silence_cost
    :stopped => 0
  }

  frame_cost * frames.frames_per_second + report_cost * reports_per_second
}

// The bytes that the conversation leaves free in one round.
fn spare_bytes(uplink: u32, activity: Activity) -> Size {
  max(Int(uplink) - live_rate(activity), 0) / rounds_per_second
}

// The seconds that this many frames take to recover while their speaker is silent. It's the largest
// u16 if they'd take longer, or never come.
pub fn pause_for(wanted: FrameCount, uplink: u32, has_stopped: Bool) -> u16 {
  spec spare = spare_rate(uplink, if has_stopped { :stopped } else { :quiet })
  claim (result == 0) == (wanted == 0)
  claim result == 65_535 or result * spare >= wanted * 243
  claim result == 0 or (result - 1) * spare < wanted * 243

  if wanted == 0 { return 0 }
  room = Int(uplink) - live_rate(if has_stopped { :stopped } else { :quiet })
  if room <= 0 { return u16.max_value() }
  u16.of((wanted * sound_cost).ceil_div(room)) else u16.max_value()
}

// What's known of a device from its latest report.
pub data Conditions {
  uplink: u32 = 0,         // the bytes per second that it can send
  memory: FrameCount = 0,  // how many frames it can keep
  round_trip: Duration = 0s,
}

// A device's memory moves on while a request travels. Without allowing for that, a relay that had
// fallen behind would always ask for frames that had just gone, and would recover none.
fn first_in_reach(track: Track, conditions: Conditions) -> Int {
  if track.has_stopped { return 0 }
  frames_meanwhile = (conditions.round_trip + round_length).ms() / frames.frame_length.ms()
  track.count + frames_meanwhile - conditions.memory
}

// Oldest first, with none twice.
pub spec fn is_rising(numbers: [FrameNumber]) -> Bool {
  every index in 1..numbers.size { numbers[index - 1] < numbers[index] }
}

// Returns the oldest wanted frames from `start` on, apart from those that are on their way.
fn oldest_wanted(
  track: Track,
  start: Int,
  awaited: Map<FrameNumber, Moment>,
  limit: Size,
) -> List<FrameNumber> {
  claim result.size <= limit
  claim is_rising(result)
  claim every number in result { track.is_wanted(number) and not awaited.has(number) }

  // A frame is passed over only if the request is full of older ones.
  claim every number: FrameNumber {
    if number >= start and track.is_wanted(number) and not awaited.has(number) {
      result.has(number) or (result.size == limit and every chosen in result { chosen < number })
    }
  }

  var chosen = List<FrameNumber>()
  for number in max(start, track.first_gap)..track.live_start() {
    if chosen.size >= limit { break }
    if track.is_wanted(number) and not awaited.has(number) { chosen.push(number) }
  }

  chosen
}

// Spare bytes that are too few to pay for a frame.
type Credit = Int where 0 <= it < sound_cost

pub type Recovery {
  pub readonly credit: Credit = 0,
  awaited: Map<FrameNumber, Moment> = Map(),  // the frames asked for, and when to give up on each
}

pub fn Recovery.new() -> Recovery { Recovery {} }

// The bytes per second that the conversation leaves. The claims take their numbers from
// PROTOCOL.md, so that a slip in the constants above can't change them too.
pub spec fn spare_rate(uplink: u32, activity: Activity) -> Int {
  used = match activity {
    :talking => 12_382
    :quiet => 4_382
    :stopped => 232
  }

  max(Int(uplink) - used, 0)
}

// How many answers there's room for in this round.
pub spec fn Recovery.allowance(self, spare: Int) -> Int { min((@credit + spare / 25) / 243, 64) }

// Whether a frame is wanted, isn't on its way, and should still be there when a request arrives.
pub spec fn Recovery.is_due(
  self,
  number: FrameNumber,
  track: Track,
  conditions: Conditions,
  now: Moment,
) -> Bool {
  track.is_wanted(number)
    and not (@awaited.get(number) is some(deadline) and now < deadline)
    and number >= first_in_reach(track, conditions)
}

// Returns the frames to ask for in this round. Spare capacity isn't saved up beyond one frame,
// since a burst of answers would queue ahead of live speech.
pub fn Recovery.next_request(
  edit self,
  track: Track,
  conditions: Conditions,
  activity: Activity,
  now: Moment,
) -> List<FrameNumber> {
  spec spare = spare_rate(conditions.uplink, activity)
  spec allowance = (old self).allowance(spare)
  claim result.size <= allowance and is_rising(result)
  claim every number in result { (old self).is_due(number, track, conditions, now) }

  // A frame that's due is left out only if older ones have taken all the room.
  claim every due: FrameNumber {
    if (old self).is_due(due, track, conditions, now) {
      result.has(due) or (result.size == allowance and every number in result { number < due })
    }
  }

  // A frame is taken to be on its way only because it was asked for.
  claim every number, deadline in @awaited {
    result.has(number) or (old @awaited).get(number) == deadline
  }

  // The answers and the conversation fit in the uplink together.
  claim (result.size * 243 + @credit - old @credit) * 25 <= spare

  // Room that's too small for an answer carries over, or a narrow link would never be used.
  claim @credit == (old @credit + spare / 25) % 243

  budget = @credit + spare_bytes(conditions.uplink, activity)
  @credit = budget % sound_cost
  @awaited.retain((_, deadline) => now < deadline)
  limit = min(budget / sound_cost, max_frames_per_request)
  request = oldest_wanted(track, first_in_reach(track, conditions), @awaited, limit)
  deadline = now + conditions.round_trip * 3 / 2 + 200ms
  for number in request { @awaited[number] = deadline }

  request
}

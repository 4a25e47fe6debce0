// Compares what's told of the elder with a plain list of frames, which follows PROTOCOL.md's words.
import random
import ./device { elder, spoken }
import ./frames { Span }
import ./interview { Interview }
import ./messages { Aside, Status, Update }
import ./speaker { Speaker }
import ./track { Finding, Mark, Track }

const length = 400

type Fate = missing | unsaved | safe | withdrawn

data Model {
  fates: List<Fate> = List.filled(length, Fate.missing),
  // the frames that have been missing since the device said it lacks them
  absent: Set<Int> = Set(),
  made: Int = 0,
  has_stopped: Bool = false,
  oldest: Int = 0,
  uplink: Int = 0,
  memory: Int? = none,
  heard_at: Moment? = none,
  is_warned: Bool = false,
}

fn range(start: Int, end: Int) -> List<Int> {
  List.filled_by(max(end - start, 0), index => start + index)
}

fn Model.is_overdue(self, number: Int) -> Bool {
  @fates[number] is :missing and (@has_stopped or number < @made - 4)
}

fn Model.is_lost(self, number: Int) -> Bool { number < @oldest or @absent.has(number) }

fn Model.wanted(self) -> List<Int> {
  range(0, @made).filter(number => @is_overdue(number) and not @is_lost(number))
}

fn Model.lost(self) -> List<Int> {
  range(0, @made).filter(number => @is_overdue(number) and @is_lost(number))
}

fn Model.pause(self) -> Int {
  room = max(@uplink - if @has_stopped { 232 } else { 4_382 }, 0)
  bytes = @wanted().size * 243
  if bytes == 0 { 0 } else if room == 0 { 65_535 } else { min((bytes + room - 1) / room, 65_535) }
}

fn Model.retell(self) -> Span? {
  var runs = List<Span>()
  for number in @lost() {
    if edit runs.last() is some(run) and run.end == number {
      run = Span { start: run.start, end: number + 1 }
    } else {
      runs.push(Span { start: number, end: number + 1 })
    }
  }

  runs.last_where(run => run.end - run.start >= 50)
}

fn Model.update_warning(edit self) {
  memory = F64(@memory else return)
  ages = @wanted().map(number => F64(@made - number))
  if ages.any(age => age >= memory / 2.0) { @is_warned = true }
  if ages.all(age => age < memory / 10.0) { @is_warned = false }
}

fn Model.progress(self, would_get_receipt: Bool, now: Moment) -> Progress {
  standing: Standing = if would_get_receipt {
    :finished
  } else if not (@heard_at is some(heard_at) and now - heard_at < 2s) {
    :out_of_touch
  } else if @has_stopped {
    :catching_up
  } else if @is_warned {
    :needs_a_pause
  } else {
    :recording
  }

  Progress {
    standing,
    made: @made,
    safe: @fates[..@made].count(fate => fate is :safe),
    withdrawn: @fates[..@made].count(fate => fate is :withdrawn),
    wanted: @wanted().size,
    lost: @lost().size,
    pause: u16(@pause()),
    retell: @retell(),
  }
}

// The relay's side and the model, which are given the same events.
type Pair {
  interview: Interview = Interview { id: 0xabc, historian: Speaker(), elder: Speaker() },
  model: Model = Model {},
  now: Moment = Moment.epoch(),
}

fn Pair.compare(edit self) {
  fates = @model.fates
  @model.absent.retain(number => fates[number] is :missing)
  @model.update_warning()
  speaker = @interview.elder
  expect speaker.progress(@now) == @model.progress(speaker.receipt() is not none, @now)
}

fn Pair.report(edit self, status: Status) {
  @now += 1ms
  _ = @interview.elder.report(elder.recording, status, @now, @now) catch _ { return @compare() }
  if not @model.has_stopped { @model.made = max(@model.made, status.count) }
  if status.has_stopped { @model.has_stopped = true }
  @model.oldest = max(@model.oldest, status.oldest)
  @model.uplink = status.uplink
  @model.memory = status.memory
  @model.heard_at = @now
  @compare()
}

fn Pair.send(edit self, update: Update) {
  if @model.heard_at is none { return }  // Only a report gives a device its address.
  _ = @interview.receive(elder, update, @now)
  (withdrawn, arrived): (List<Int>, Int?) = match update {
    :live(frame) | :recovered(frame) => (range(0, 0), some(frame.number))
    :aside(aside) => (range(aside.since, aside.frame.number + 1), some(aside.frame.number))
    :withdraw(passage) => (range(passage.start, passage.end), none)
    :absent(passage) => {
      @model.absent.extend(range(passage.start, min(passage.end, @model.made)))
      (range(0, 0), none)
    }
  }

  for number in withdrawn { @model.fates[number] = :withdrawn }

  if arrived is some(number) {
    if not @model.has_stopped { @model.made = max(@model.made, number + 1) }
    if number < @model.made and @model.fates[number] is :missing { @model.fates[number] = :unsaved }
  }

  @model.heard_at = @now
  @compare()
}

fn Pair.save(edit self) {
  edit speaker = @interview.elder
  speaker.note_erased(speaker.unerased.size)
  if speaker.unsaved() is some(batch) { speaker.note_saved(batch) }
  @model.fates = @model.fates.map(fate => if fate is :unsaved { :safe } else { fate })
  @compare()
}

// A check finds the same of each frame in this passage.
fn Pair.check(edit self, passage: Span, finding: Finding) {
  findings = range(0, length).map(number => if passage.has(number) { finding } else { :not_saved })
  @interview.elder.note_damage(findings)
  @interview.elder.note_checked(findings)
  for number in passage.start..min(passage.end, @model.made) {
    if finding is :damaged and @model.fates[number] is :safe { @model.fates[number] = :missing }
    if finding is :intact and @model.fates[number] is :missing { @model.fates[number] = :safe }
  }

  @compare()
}

fn Pair.restart(edit self) {
  @save()
  head = @interview.elder.head() else panic("it has joined")
  track = Track.restore(@interview.elder.track.marks, head.count, head.has_stopped)
  @interview.elder = Speaker.restore(head, track)
  @interview.elder.resume(@now)
  @model = Model { fates: @model.fates, made: @model.made, has_stopped: @model.has_stopped }
  @compare()
}

fn pick(edit rng: random.Rng, choices: [Int]) -> Int { choices[rng.below(choices.size)] }

// Most steps are near the newest frame, so that a track grows slowly and has runs of every length.
fn Pair.take_a_step(edit self, edit rng: random.Rng) {
  ahead = min(@model.made + pick(edit rng, [0, 0, 0, 1, 3, 4, 5, 49, 50, 51]), length - 1)
  start = rng.below(min(ahead + 10, length))
  passage = Span { start, end: min(start + pick(edit rng, [1, 1, 2, 10, 60]), length) }
  match rng.below(23) {
    0..=4 => @send(:live(spoken(ahead)))
    5..=7 => for number in passage.start..passage.end { @send(:recovered(spoken(number))) }
    8 => @send(:withdraw(passage))
    9 => @send(:aside(Aside { since: min(@model.made, ahead), frame: spoken(ahead) }))
    10..=13 => @report(Status {
      count: ahead,
      has_stopped: rng.below(20) == 0,
      oldest: max(ahead - pick(edit rng, [0, 3, 30, 200, length, length]), 0),
      memory: pick(edit rng, [0, 9, 101, 101, 200, 200]),
      uplink: u32(pick(edit rng, [0, 232, 233, 4_382, 4_383, 12_500])),
      clock: 0,
    })
    14..=15 => @save()
    16..=17 => @check(passage, if rng.below(3) == 0 { :intact } else { :damaged })
    18 => @now += 1ms * pick(edit rng, [1, 1_999, 2_000])
    19..=21 => @send(:absent(passage))
    else => if rng.below(3) == 0 { @restart() }
  }

  @compare()
}

const joining = Status { count: 0, has_stopped: false, oldest: 0, memory: 100, uplink: 0, clock: 0 }

test "progress agrees with a plain list after every event" (seed: u64) {
  var pair = Pair {}, rng = random.new(seed)
  pair.report(joining)
  for _ in 0..60 { pair.take_a_step(edit rng) }
}

test "a seat that has never had a device is all zeros" {
  expect Speaker().progress(Moment.epoch()) == Progress {}
}

test "a speaker who was waited for after a restart is out of touch until their device reports" {
  var pair = Pair {}
  pair.report(joining)
  pair.restart()
  expect pair.interview.elder.progress(pair.now).standing is :out_of_touch
  pair.report(joining)
  expect pair.interview.elder.progress(pair.now).standing is :recording
}

fn Pair.standing(self) -> Standing { @interview.elder.progress(@now).standing }

// The device can keep 100 frames, and these are missing from those that it has made.
fn with_gaps(made: Int, gaps: [Int]) -> Pair {
  var pair = Pair {}
  pair.report(joining)
  for number in range(0, made).filter(number => not gaps.has(number)) {
    pair.send(:live(spoken(number)))
  }

  pair
}

test "half and a tenth of a memory aren't rounded down" {
  var pair = with_gaps(49, [0, 41])
  pair.report(Status { ..joining, count: 50, memory: 101 })
  expect pair.standing() is :recording
  pair.send(:live(spoken(50)))
  expect pair.standing() is :needs_a_pause
  pair.send(:recovered(spoken(0)))
  expect pair.standing() is :recording
}

test "a check before the device's first report doesn't take its memory for 0" {
  var pair = with_gaps(60, [0, 40])
  pair.send(:recovered(spoken(0)))
  expect pair.standing() is :needs_a_pause
  pair.restart()
  pair.check(Span { start: 41, end: 42 }, :damaged)
  pair.report(joining)
  expect pair.standing() is :recording
}

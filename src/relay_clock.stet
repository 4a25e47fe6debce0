// The clock that both devices are measured against. It's close to the date, so that times from
// before a restart still count, but it doesn't jump when the date is set.

pub type RelayClock { started: Moment, started_steady: MonotonicTime }

pub fn RelayClock.new() -> RelayClock {
  RelayClock { started: Clock.now(), started_steady: Clock.monotonic() }
}

pub fn RelayClock.now(self) -> Moment { @started + (Clock.monotonic() - @started_steady) }

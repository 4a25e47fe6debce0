// Lining up the two devices' clocks in together.wav.
import server/scenarios { checkpoint, send_sigterm, start, wait }
import /src/device { elder, historian }
import /src/messages { Status }
import /src/seats { Role }
import /src/frames { Frame }
import ./helpers/folder { reported, samples_in }
import ./helpers/phones { Phone, join, made, phone, stopped_at }
import ./helpers/running { with_relay }

with scenarios

// What a device that runs `ppm` fast reads, in samples, if it started at `started_ms`.
fn clock_now(started_ms: Int, ppm: Int) -> Int {
  (checkpoint().at - started_ms) * 8 * (1_000_000 + ppm) / 1_000_000
}

// The elder's microphone is wired the other way round, so that the two claps can be told apart.
fn Phone.clap(self, sample: Int) {
  var samples = [u8(0xff); 160]
  samples[sample % 160] = if @device == historian { 0x80 } else { 0x00 }
  _ = @send(:update(:live(Frame { number: sample / 160, sound: :samples(samples) })))
}

// Where the loudest sample with this sign is, in one channel of a stereo file.
fn loudest(samples: [u8], channel: Int, sign: Int) -> Int {
  var loudest_at = 0, peak = 0
  for at in 0..samples.size / 4 {
    level = sign * Int(i16.wrap(samples.le16(4 * at + 2 * channel) else panic("it's in the file")))
    if level > peak { (loudest_at, peak) = (at, level) }
  }

  expect peak > 16_000
  loudest_at
}

// Without the drift's correction, the claps would be 36 ms apart.
test "a clap that both devices hear lines up, despite late starts, drift and a restart" {
  with_relay(() => {
    phones = [phone("ann", historian), phone("eli", elder)]
    started = [checkpoint().at - 1_500, checkpoint().at]
    drifts = [200, -200]
    for round in 0..10 {
      for index, each_phone in phones {
        // Each round trip takes 300 ms, and the clock is read halfway through it.
        ticket = each_phone.new_ticket()
        wait(1ms * (Int(ticket.issued_micros) / 1_000 + 300 - checkpoint().at))
        clock = clock_now(started[index], drifts[index]) - 8 * 150
        _ = each_phone.send(:report(ticket, Status { ..made(clock / 160), clock }))
      }

      wait(9s)
      if round == 4 {
        send_sigterm()
        start([])
      }
    }

    claps = List.filled_by(2, index => clock_now(started[index], drifts[index]))
    for index, each_phone in phones {
      each_phone.clap(claps[index])
      count = claps[index] / 160 + 1
      _ = each_phone.report(stopped_at(count, oldest: count))
    }

    expect reported("elder.starts_at").starts_with(`"0:00:01.50`)
    together = samples_in(:together)
    expect (loudest(together, 0, 1) - loudest(together, 1, -1)).abs() <= 16

    // A speaker's own file isn't moved or stretched.
    expect samples_in(:elder).le16(2 * claps[1]) == u16.wrap(-32_124)
  })
}

// Answers a probe after this delay, with what a clock that's `ppm` fast then reads.
fn Phone.read_clock(self, started_ms: Int, ppm: Int, delay: Duration) {
  ticket = @new_ticket()
  wait(delay)
  clock = clock_now(started_ms, ppm)
  _ = @send(:report(ticket, Status { ..made(clock / 160), clock }))
}

// Claps now, and ends the track.
fn Phone.end_with_clap(self, started_ms: Int, ppm: Int, now_ms: Int) {
  sample = (now_ms - started_ms) * 8 * (1_000_000 + ppm) / 1_000_000
  @clap(sample)
  count = sample / 160 + 1
  _ = @report(stopped_at(count, oldest: count))
}

fn ms_between_claps() -> Int {
  _ = reported("is_complete")
  together = samples_in(:together)
  (loudest(together, 0, 1) - loudest(together, 1, -1)).abs() / 8
}

test "a device that joins before it starts recording is placed by when it started" {
  with_relay(() => {
    phones = [phone("ann", historian), join("eli", elder)]
    wait(6s)
    started = checkpoint().at
    for each_phone in phones { each_phone.read_clock(started, 0, 20ms) }

    now = checkpoint().at
    for each_phone in phones { each_phone.end_with_clap(started, 0, now) }

    expect ms_between_claps() <= 30
  })
}

test "the report's uncertainty covers the drift of a long outage" {
  with_relay(() => {
    phones = [phone("ann", historian), phone("eli", elder)]
    started = checkpoint().at - 1_000
    drifts = [1_000, -1_000]
    for index, each_phone in phones { each_phone.read_clock(started, drifts[index], 20ms) }

    wait(1m)
    now = checkpoint().at
    for index, each_phone in phones { each_phone.end_with_clap(started, drifts[index], now) }

    uncertainty = Role.all.sum(role => {
      reported("{role.name}.clock.uncertainty_ms").to_int() else panic("it's a number")
    })

    expect ms_between_claps() <= uncertainty
  })
}

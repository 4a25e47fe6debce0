fn side(role: Role, held: [Int], count: Int, has_stopped: Bool = true) -> Side {
  var track = Track()
  for number in held { _ = track.hold(number) }

  if has_stopped { _ = track.stop(count) }
  Side { role, track, fit: none, placement: Placement { count, offset: 8_000.0 } }
}

expect time_of(Placement { count: 0, offset: 8.0 }, 186_152) == "1:02:03.041"

test "a report is complete only if both speakers ended with nothing missing" {
  whole = side(:historian, [0, 1], 2)
  expect new(1, whole, side(:elder, [0], 1)).is_complete
  expect not new(1, whole, side(:elder, [0], 2)).is_complete
  expect not new(1, whole, side(:elder, [0], 1, has_stopped: false)).is_complete
  expect not new(1, side(:historian, [1], 2), side(:elder, [0], 1)).is_complete
}

test "passages are listed by frame and by time, up to the last frame that was made" {
  var elder = side(:elder, [0, 3], 5)
  _ = elder.track.withdraw(Span { start: 4, end: 99 })
  report = elder.report()
  expect report.missing
    == [Passage { first_frame: 1, last_frame: 2, from: "0:00:01.020", to: "0:00:01.060" }]
  expect report.withdrawn
    == [Passage { first_frame: 4, last_frame: 4, from: "0:00:01.080", to: "0:00:01.100" }]
  expect report.missing_frames == 2 and report.withdrawn_frames == 1
}

test "a fast clock has a positive drift, and its uncertainty is rounded up" {
  started = Moment.from_seconds(1_800_000_000)
  fit = Fit { start: started, stretch: 0.9998, uncertainty: 40_100us }
  expect Side { ..side(:elder, [0], 1), fit }.report().clock
    == ClockReport { started, drift_ppm: 200.0, uncertainty_ms: 41 }
}

test "a report omits a loss just if it counts that speaker's frame as present" {
  text = json.encode(new(1, side(:historian, [0, 1], 2), side(:elder, [0, 3], 5)))
  (role, present) = each<(Role, List<Int>)>((:historian, [0, 1]), (:elder, [0, 3]))
  damaged = each(0..7)
  findings = List.filled_by(7, number => if number == damaged { Finding.damaged } else { :intact })
  expect omits_damage(text, role, findings) == present.has(damaged)
}

expect omits_damage("not a report", :elder, [:damaged])

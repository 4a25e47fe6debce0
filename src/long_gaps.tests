fn span(start: Int, end: Int) -> Span { Span { start, end } }

test "a gap counts from 50 frames, and only as far as it's lost" {
  var gaps = LongGaps([])
  for filled in [span(50, 60), span(109, 110), span(200, 201)] { gaps.fill(filled) }

  expect [49, 50, 159, 160, 250, 251].map(end => gaps.latest_before(end))
    == [none, span(0, 50), span(0, 50), span(110, 160), span(110, 200), span(201, 251)]
}

test "one passage can shorten two gaps and take away those between" {
  var gaps = LongGaps([])
  for number in [100, 200, 300] { gaps.fill(span(number, number + 1)) }

  gaps.fill(span(60, 250))
  expect gaps.gaps == [span(0, 60), span(250, 300), span(301, frames.max_frames)]
  gaps.fill(span(0, frames.max_frames))
  expect gaps.latest_before(frames.max_frames) is none
}

test "filling any passage leaves the gaps that a fresh look finds" {
  var marks = List.filled(200, Mark.missing)
  for number in [51, 101, 152] { marks[number] = :held }

  gaps = LongGaps(marks)
  expect gaps.gaps == [span(0, 51), span(102, 152), span(153, frames.max_frames)]
  for start in 0..200 {
    for end in start + 1..=200 {
      var filled = copy gaps, changed = copy marks
      filled.fill(span(start, end))
      for number in start..end { changed[number] = :withdrawn }

      expect filled.gaps == LongGaps(changed).gaps
    }
  }
}

fn span(start: Int, end: Int) -> Span { Span { start, end } }

// Every frame is lost but those in these passages.
fn gaps_between(present: [Span]) -> LongGaps {
  var gaps = LongGaps { gaps: [span(0, frames.max_frames)] }
  for index, passage in present {
    gaps.update(
      passage.start,
      passage.end,
      number => not present[..index + 1].any(earlier => earlier.has(number)),
    )
  }

  gaps
}

test "a gap counts from 50 frames, and only as far as it's lost" {
  gaps = gaps_between([span(50, 60), span(109, 110), span(200, 201)])
  expect [49, 50, 159, 160, 250, 251].map(end => gaps.latest_before(end))
    == [none, span(0, 50), span(0, 50), span(110, 160), span(110, 200), span(201, 251)]
}

test "one passage can shorten two gaps and take away those between" {
  present = [span(100, 101), span(200, 201), span(300, 301), span(60, 250)]
  expect gaps_between(present).gaps == [span(0, 60), span(250, 300), span(301, frames.max_frames)]
  expect gaps_between(present + [span(0, frames.max_frames)]).gaps == []
}

fn fresh_look(is_lost: [Bool]) -> LongGaps {
  var gaps = LongGaps()
  gaps.update(0, is_lost.size, number => is_lost.get(number) == true)
  gaps
}

test "filling or losing any passage leaves the gaps that a fresh look finds" {
  is_lost = List.filled_by(210, number => number is not 51 | 101 | 152)
  gaps = fresh_look(is_lost)
  expect gaps.gaps == [span(0, 51), span(102, 152), span(153, 210)]
  becomes_lost = each(false, true)
  for start in 0..210 {
    for end in start + 1..=210 {
      var updated = copy gaps, changed = copy is_lost
      for number in start..end { changed[number] = becomes_lost }

      updated.update(start, end, number => changed.get(number) == true)
      expect updated.gaps == fresh_look(changed).gaps
    }
  }
}

import ./device { elder, spoken }
import ./frames { Span }
import ./state { Head, empty_state }

const id = elder.seat.interview
const head = Head { recording: 22, count: 2, has_stopped: true }
const noted = Stamp { size: 684, seconds: 1, nanos: 0 }

// What a review finds in the elder's WAV, if the other two aren't there.
table Found   | has_only_copy: Bool | has_other_sound: Bool {
  as_written  | false               | false
  edited      | false               | true
  cut_copy    | true                | false
  edited_copy | true                | true
}

type Withdrawal = not_yet | first | earlier

// Returns whether the elder's WAV is left, and how it's mended, once someone has changed it.
fn judged(found: Found, withdrawal: Withdrawal) -> (Bool, Mending?) {
  var saved = empty_state()
  saved.hold(elder.seat, head, [spoken(0), spoken(1)])
  saved.note_wav_file(id, :elder, WavFile { stamp: noted })
  if withdrawal is not :not_yet {
    saved.withdraw(elder.seat, head, [Span { start: 0, end: 1 }])
  }

  seen = Sighting { wav: :elder, stamp: Stamp { ..noted, seconds: 2 } }
  contents = Contents { has_only_copy: found.has_only_copy, has_other_sound: found.has_other_sound }
  evidence = Evidence { seen, has_new_damage: found.has_only_copy, contents }
  survey = Survey { id, saved: Frozen.of(saved), sightings: [seen] }
  verdict = survey.judge([evidence], is_first_withdrawal: withdrawal is :first)[0]
  (verdict.is_left, verdict.mending)
}

test judged {
  :as_written, :earlier  => (false, none)
  :edited, :not_yet      => (false, none)
  :edited, :first        => (false, some(:replace))
  :edited, :earlier      => (false, some(:replace))
  :cut_copy, :not_yet    => (false, none)
  :cut_copy, :first      => (false, none)
  :cut_copy, :earlier    => (true, none)
  :edited_copy, :not_yet => (true, none)
  :edited_copy, :first   => (true, none)
  :edited_copy, :earlier => (true, none)
}

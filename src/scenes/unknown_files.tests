// Finished files that the store has never heard of.
import server/scenarios {
  becomes_true, checkpoint, consistently, kill, remove_file, send_sigterm, start, wait,
}
import /src/device { elder, historian, spoken }
import /src/messages { Aside, ToDevice }
import /src/seats { Device, Role, Seat }
import /src/frames { Span }
import ./helpers/folder {
  FinishedFile, files_at, path_of, put_back, recordings, reported, times_logged,
}
import ./helpers/interviews { Position, long_interview, track_length }
import ./helpers/phones { Phone, are_all_closed, join, made, phone, range, stopped_at, watching }
import ./helpers/running { with_relay }

with scenarios

fn restart_with_store(backup: Map<Text, List<u8>>) {
  send_sigterm()
  put_back("data/state.", backup)
  start([])
}

fn interview_files() -> List<Map<Text, List<u8>>> {
  [files_at("data/sound/0000000000000abc"), files_at(recordings)]
}

test "without its store, an interview is left as it is, and another is recorded as usual" {
  with_relay(() => {
    (_, eli) = long_interview.until(:written)
    before = interview_files()
    expect before.map(files => files.size) == [2, 4]
    restart_with_store(Map())
    for _ in 0..2 {
      since = checkpoint()
      expect consistently(
        5s,
        () => eli.report(stopped_at(300, oldest: 300)) == [] and not eli.withdraw(10, 20),
      )
      expect times_logged(since, "0000000000000abc") == 1 and interview_files() == before
      send_sigterm()
      start([])
    }

    other = phone("other", Device { ..elder, seat: Seat { interview: 0xdef, role: :elder } })
    _ = other.report(stopped_at(1))
    other.upload([0])
    expect becomes_true(3s, () => other.report(stopped_at(1)) == [:receipt(0)])
    expect files_at("data/recordings/0000000000000def").size == 4 and interview_files() == before
  })
}

type Attempt =
  | send(Role, Position)
  | say_aside(Role, Position)
  | withdraw(Role, Position)
  | stop(Role)
  | let_save
  | vanish
  | restart
  | crash

type Attempts = List<Attempt> where it.size <= 8

// Returns what the relay says meanwhile.
fn make_attempt(phones: [Phone], attempt: Attempt) -> List<ToDevice> {
  var replies = phones.flat_map(speaker => speaker.report(made(0)))
  match attempt {
    :send(role, number) => phones[Int(role)].upload([number])
    :say_aside(role, number) =>
      _ = phones[Int(role)].send(:update(:aside(Aside { since: number, frame: spoken(number) })))
    :withdraw(role, number) => for _ in 0..2 {
      passage = Span { start: number, end: number + 1 }
      replies.append(phones[Int(role)].send(:update(:withdraw(passage))))
      wait(2s)
    }
    :stop(role) => for _ in 0..2 {
      replies.append(phones[Int(role)].report(stopped_at(track_length, oldest: track_length)))
      wait(2s)
    }
    :let_save => wait(2s)
    :vanish => wait(6m, jumps: 20)
    :restart => {
      send_sigterm()
      start([])
    }
    :crash => {
      kill()
      start([])
    }
  }

  replies
}

test "whatever devices do, files that the store never heard of stay, and nothing is confirmed" (
  attempts: Attempts,
  is_store_older: Bool,
  kept: FinishedFile,
  are_all_kept: Bool,
) {
  with_relay(() => {
    (ann, eli) = (join("ann", historian), join("eli", elder))
    phones = [ann, eli]
    eli.upload([0])
    wait(2s)
    older = files_at("data/state.")
    for speaker in phones {
      _ = speaker.report(stopped_at(track_length))
      speaker.upload(range(0, track_length))
    }

    expect reported("is_complete") == "true"
    for file in FinishedFile.all {
      if file != kept and not are_all_kept { remove_file(path_of(file)) }
    }

    before = interview_files()
    restart_with_store(if is_store_older { older } else { Map() })
    for attempt in attempts {
      expect not make_attempt(phones, attempt).any(reply => reply is :erased(_) | :receipt(_))
    }

    wait(6m, jumps: 20)
    expect interview_files() == before
  })
}

test "such an interview can talk, gives up its place afterward, and is whole once its store is back" {
  with_relay(() => {
    (ann, eli) = long_interview.until(:written)
    store = files_at("data/state.")
    restart_with_store(Map())
    for speaker in [ann, eli] { _ = speaker.report(watching(300)) }

    eli.say([300])
    expect ann.receive().has(:play(spoken(300)))
    wait(2s)
    expect ann.next_progress().1.safe == 0
    wait(12s)
    expect are_all_closed()

    restart_with_store(store)
    _ = eli.report(stopped_at(300, oldest: 300))
    eli.erase(10, 20)
    expect reported("is_complete") == "true" and eli.is_recorded_without(range(10, 20))
  })
}

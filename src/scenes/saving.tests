// What outlasts a shutdown or a power cut, and when a device gets its receipt.
import server/scenarios {
  becomes_true, consistently, power_loss, read_file_bytes, send_sigterm, set_disk_fault, start,
  wait,
}
import /src/device { elder }
import ./helpers/folder { elder_sound, has_report, in_report, reported, samples_in, samples_of }
import ./helpers/interviews { short_interview }
import ./helpers/phones { join, stopped_at }
import ./helpers/running { with_relay }

with scenarios

test "after a power cut, the relay asks for just what it hadn't saved" {
  with_relay(() => {
    eli = join("eli", elder)
    eli.say([0, 1, 3])
    wait(1s)
    eli.say([4])
    power_loss()
    start([])
    expect eli.frames_asked_for(stopped_at(5)) == [2, 4]
    sound = read_file_bytes(elder_sound) else []
    expect sound[160..320] == device.words_of(1) and sound[480..640] == device.words_of(3)
  })
}

test "a shutdown saves what has arrived" {
  with_relay(() => {
    eli = join("eli", elder)
    eli.say([0, 2])
    send_sigterm()
    start([])
    expect eli.frames_asked_for(stopped_at(3)) == [1]
  })
}

test "a device gets its receipt only once all that it can give is saved" {
  with_relay(() => {
    eli = join("eli", elder)
    eli.say([0, 3])
    expect consistently(3s, () => eli.report(stopped_at(4, oldest: 2)) == [])

    set_disk_fault(:full)
    eli.upload([2])
    expect consistently(3s, () => eli.report(stopped_at(4)) == [])
    set_disk_fault(:ok)
    expect becomes_true(5s, () => eli.report(stopped_at(4)) == [:receipt(1)])
  })
}

test "whatever fails, a receipt is kept, and a report that says complete is true" {
  set_time_limit(120s)
  with_relay(() => {
    (_, eli) = short_interview.until(:stopped)
    has_receipt = simulate(() => {
      wait(1200ms)
      eli.try_report(stopped_at(3)).has(:receipt(0))
    })

    power_loss()
    if has_report() and in_report("elder.is_complete") == "true" {
      expect samples_in(:elder) == samples_of([0, 1, 2])
    }

    start([])
    asked = eli.frames_asked_for(stopped_at(3))
    expect asked == [] or not has_receipt
    for number in asked { eli.upload([number]) }

    wait(302s)
    expect reported("elder.is_complete") == "true" and samples_in(:elder) == samples_of([0, 1, 2])
  })
}

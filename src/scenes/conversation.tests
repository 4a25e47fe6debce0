// The live conversation, which hears each frame at most once and never waits for the disk.
import tasks
import server/scenarios { DiskFault, kill, power_loss, set_disk_fault, start, wait, write_file }
import /src/device { elder, historian }
import /src/seats { Device, Role, Seat }
import ./helpers/folder { elder_sound, sound_of }
import ./helpers/phones { join, made, stopped_at, watching }
import ./helpers/running { with_relay }
import ./helpers/watchers { progress_after_a_power_cut }

with scenarios

test "each speaker hears the other at once, despite gaps, and hears nothing twice or late" {
  with_relay(() => {
    ann = join("ann", historian)
    eli = join("eli", elder)
    eli.say([0, 2, 1, 1, 9, 3])
    expect ann.receive() == eli.as_played([0, 2, 1, 9])
    ann.say([0])
    expect eli.receive() == ann.as_played([0])
  })
}

test "a frame isn't heard twice, even if its copy comes just after a restart" {
  with_relay(() => {
    ann = join("ann", historian)
    eli = join("eli", elder)
    eli.say([0])
    wait(2s)
    eli.say([1])
    expect ann.receive() == eli.as_played([0, 1])
    power_loss()
    start([])
    expect ann.report(made(0)) == [] and eli.report(made(2)) == []
    eli.say([0, 1, 2])
    expect ann.receive() == eli.as_played([2])
  })
}

test "a frame isn't heard twice, even if the relay crashes before it has saved anything" {
  with_relay(() => {
    ann = join("ann", historian)
    eli = join("eli", elder)
    eli.say([0])
    expect ann.receive() == eli.as_played([0])
    power_loss()
    start([])
    expect ann.report(made(0)) == [] and eli.report(made(1)) == []
    eli.say([0, 1])
    expect ann.receive() == eli.as_played([1])
  })
}

test "interviews that talk at the same time stay apart" {
  with_relay(() => {
    pairs = List.filled_by(3, index => Role.all.map(role => {
      join("{role.name}{index}", Device {
        seat: Seat { interview: u64(index), role },
        recording: 1,
      })
    }))

    simulate(only: [], () => tasks.each_index(3, index => pairs[index][0].say([index, index + 3])))
    for index, pair in pairs {
      expect pair[1].receive() == pair[0].as_played([index, index + 3])
    }
  })
}

test "the conversation goes on while the disk is slow, hung or full, and is saved afterward" {
  with_relay(() => {
    ann = join("ann", historian)
    eli = join("eli", elder)
    set_disk_fault(each(DiskFault.full, :slow(3s), :stalled("data/sound")))
    for number in 0..3 {
      eli.say([number])
      expect ann.receive() == eli.as_played([number])
      wait(1s)
    }

    set_disk_fault(:ok)
    wait(20s)
    power_loss()
    start([])
    expect eli.frames_asked_for(stopped_at(4)) == [3]
  })
}

test "the conversation goes on while a check waits for the disk" {
  with_relay(() => {
    ann = join("ann", historian)
    eli = join("eli", elder)
    eli.say([0, 1])
    _ = ann.receive()
    wait(2s)
    write_file(elder_sound, sound_of([0]))
    set_disk_fault(:stalled(elder_sound))
    wait(2s)
    ann.say([0])
    expect eli.receive() == ann.as_played([0])
    set_disk_fault(:ok)
    wait(2s)
    expect eli.frames_asked_for(stopped_at(2)) == [1]
  })
}

test "while each save takes 0.5 s and then 5 s, frames are played at once and aren't safe early" {
  with_relay(() => {
    (ann, eli) = (join("ann", historian, watching(0)), join("eli", elder))
    var safe = 0
    for number in 0..each(30, 60, 90) {
      set_disk_fault(:slow(if number < 40 { 500ms } else { 5s }), optional: true)
      ann.say([number])
      eli.say([number])
      replies = ann.receive()
      expect replies.filter(reply => reply is :play(_)) == eli.as_played([number])
      for reply in replies {
        if reply is :progress(_, of_elder) { safe = of_elder.safe }
      }

      wait(80ms)
    }

    kill()
    set_disk_fault(:ok)
    expect safe <= progress_after_a_power_cut().safe
  })
}

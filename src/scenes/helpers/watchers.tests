// Devices that go on watching an interview, for scenes that look at its progress.
import server/scenarios { power_loss, start, wait }
import /src/device { elder, historian }
import /src/messages { Status }
import /src/progress { Progress }
import ./phones { Phone, join, watching }

// Two devices that watch, and answer no requests. One whose status is none is switched off.
pub data Watchers {
  ann: Phone,
  eli: Phone,
  of_ann: Status? = watching(0),
  of_eli: Status? = watching(0),
}

pub fn watchers() -> Watchers {
  Watchers { ann: join("ann", historian, watching(0)), eli: join("eli", elder, watching(0)) }
}

// Reports twice a second for this long, and returns what both devices are then told of the elder.
pub fn Watchers.settle(self, time: Duration = 1500ms) -> Progress {
  var told = List<Progress>()
  for _ in 0..time.ms() / 500 {
    told.clear()
    present = [(@ann, @of_ann), (@eli, @of_eli)].filter(((_, status)) => status is not none)
    for (speaker, status) in present { _ = speaker.report(status else panic("it's present")) }

    wait(500ms)
    for (speaker, _) in present {
      for reply in speaker.receive() {
        if reply is :progress(_, of_elder) { told.push(of_elder) }
      }
    }
  }

  expect told.all(progress => progress == told[0])
  told[0]
}

// Cuts the power, and returns the elder's progress once the files have been checked.
pub fn progress_after_a_power_cut() -> Progress {
  power_loss()
  start([])
  ann = join("ann", historian, watching(0))
  wait(2s)
  ann.next_progress().1
}

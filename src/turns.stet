// Lets other tasks have a turn during long work on the disk, and ends that work at a shutdown.
import error
import tasks

fn stopping() -> error.Error { error.other("the relay is stopping") }

pub fn give_way() {
  if not tasks.yield_now() { fail stopping() }
}

pub fn pause(time: Duration) {
  if tasks.sleep(time) is not :woke { fail stopping() }
}

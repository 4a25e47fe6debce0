// Each `erased` waits here for a look at the files as they are now, which the conversation's core
// can't take itself.
must only panic explicitly

import tasks
import ./frames { Span }
import ./relay { Link }

// A device repeats its withdrawal, so any more than this can be dropped while the disk is slow.
const max_waiting_per_device = 64

pub const confirmation_moved = tasks.Notify.new()

pub locked port Confirmations = Waiting { add, next_to_verify, approve, reject, next_to_send }

pub data Confirmation { to: Link, passage: Span }

type Stage = added | being_verified | approved

pub type Waiting { queue: List<(Confirmation, Stage)> = [] }
  claim every method except [approve] {
    every entry in @queue {
      if entry.1 is :approved { (old @queue).has(entry) }
    }
  }

pub fn Waiting.new() -> Waiting { Waiting {} }

pub fn Waiting.add(edit self, confirmation: Confirmation) {
  seat = confirmation.to.device.seat
  if @queue.count(((other, _)) => other.to.device.seat == seat) >= max_waiting_per_device { return }
  if @queue.any(((other, _)) => other == confirmation) { return }
  @queue.push((confirmation, :added))
  confirmation_moved.wake_all()
}

pub fn Waiting.next_to_verify(edit self) -> Confirmation? {
  index = try @queue.find_where(((_, stage)) => stage is :added)
  @queue[index].1 = :being_verified
  @queue[index].0
}

pub fn Waiting.approve(edit self, confirmation: Confirmation) {
  claim every entry in @queue { entry.0 == confirmation or (old @queue).has(entry) }

  for edit entry in @queue {
    if entry.0 == confirmation { entry.1 = :approved }
  }

  confirmation_moved.wake_all()
}

pub fn Waiting.reject(edit self, confirmation: Confirmation) {
  @queue.retain(((other, _)) => other != confirmation)
}

pub fn Waiting.next_to_send(edit self) -> Confirmation? {
  // Each approval is good for one answer.
  claim if result is some(confirmation) {
    (old @queue).has((confirmation, :approved)) and @queue.size == (old @queue).size - 1
  }

  index = try @queue.find_where(((_, stage)) => stage is :approved)
  @queue.remove(index).0
}

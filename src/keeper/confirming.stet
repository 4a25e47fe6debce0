// Looks at the files before each `erased` is sent.
part of keeper

const max_verifications = 16

// Whether an erased passage is still in none of the files. If it's in one that nobody seems to have
// changed, it's erased again. Any other is left for a review.
fn Keeper.is_still_erased(self, seat: Seat, passage: Span) -> Bool {
  claim if succeeds and result {
    Recordings.are_silent_in(_, seat, passage, _) returned true
      and Keeper.is_unsafe_to_erase(_, seat.interview) returned false
  }

  is_silent = @recordings.are_silent_in(seat, passage, database.state())
  if @is_unsafe_to_erase(seat.interview) { return false }
  if not is_silent { Relay.erase_again(seat, passage) }
  is_silent
}

// This runs beside the interview's own task, so that it needn't wait for a writing of the files.
fn Keeper.verify(self, confirmation: Confirmation) {
  spec own_seat = confirmation.to.device.seat
  claim before Confirmations.approve(approved) {
    approved == confirmation
      and Keeper.is_still_erased(_, own_seat, confirmation.passage) returned true
  }

  seat = confirmation.to.device.seat
  is_erased = tasks.isolated(() => @is_still_erased(seat, confirmation.passage)) catch e {
    log(seat.interview, "{e}")
    false
  }

  if is_erased { Confirmations.approve(confirmation) } else { Confirmations.reject(confirmation) }
}

fn Keeper.keep_verifying(self) {
  tasks.workers<Confirmation>(
    max_tasks: max_verifications,
    () => confirmation_moved.wait_for_item(() => Confirmations.next_to_verify()),
    confirmation => @verify(confirmation),
  )
}

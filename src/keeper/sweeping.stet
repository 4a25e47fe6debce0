// Notices changes to the files of closed interviews, and opens those again.
part of keeper

const sweep_interval = 10s

fn Keeper.has_replaced_sound(self, seat: Seat) -> Bool {
  stamp = @sounds.stamp(seat)
  if Relay.is_open(seat.interview) or database.state().head(seat) is none { return false }
  known = database.state().sound_file(seat) else {
    // This is from before sound stamps, and its recordings aren't written again just for that.
    change(state => {
      if state.sound_file(seat) is none { state.note_sound_file(seat, SoundFile { stamp }) }
    })

    return false
  }

  known.is_replaced_by(stamp)
}

// Opens a closed interview, and waits for it to close, so that these never take more than one of
// the relay's places.
fn Keeper.visit(self, id: InterviewId) {
  if Relay.is_open(id) or not Relay.open(id, @clock.now()) { return }
  while Relay.is_open(id) and tasks.sleep(save_interval) is :woke {}
}

fn Keeper.reopen_if_replaced(self, id: InterviewId) {
  if Relay.is_open(id) or not has_begun_writing(id) { return }
  is_replaced =
    seats.both(id).any(seat => @has_replaced_sound(seat)) or @survey(id).has_urgent_change()
  if is_replaced { @visit(id) }
}

fn Keeper.watch_closed_interviews(self) {
  for id in database.state().interviews() { @log_left_wavs(id) }

  // Data from before newly damaged marks may have an untrue report beside a left WAV.
  for id in database.state().interviews().filter(id => has_left_wavs(id)) {
    attempt(id, () => if @recordings.has_report(id) { @visit(id) })
  }

  loop {
    for id in database.state().interviews() {
      if tasks.is_canceled() { return }
      attempt(id, () => @reopen_if_replaced(id))
    }

    if tasks.sleep(sweep_interval) is not :woke { return }
  }
}

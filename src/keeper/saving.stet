// Saves the frames that have arrived.
part of keeper

fn Keeper.save(self, seat: Seat) {
  // A frame is marked only once its sound is written, and counts as saved only once it's marked.
  claim before saved_state.Database.change(_, _, _) {
    last Relay.unsaved returned some(waiting)
      and SoundFiles.write(@sounds, seat, waiting.frames) returned _
      and (SoundFiles.write(@recordings.late, seat, waiting.frames) returned _
        or last has_begun_writing(seat.interview) returned false)
  }

  claim before Relay.note_saved(noted_seat, noted) {
    noted_seat == seat
      and last Relay.unsaved returned waiting
      and waiting == noted
      and saved_state.Database.change returned _
  }

  batch = Relay.unsaved(seat) else return
  before = @sounds.stamp(seat)
  @sounds.write(seat, batch.frames)
  after = @sounds.stamp(seat)
  if has_begun_writing(seat.interview) { @recordings.late.write(seat, batch.frames) }

  change(state => {
    state.hold(seat, batch.head, batch.frames)
    state.add_readings(seat, batch.readings)
    state.note_write(seat, before, after)
  })

  Relay.note_saved(seat, batch)
}

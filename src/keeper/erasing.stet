// Erases withdrawn passages from every file.
part of keeper

// Takes passages that are saved as withdrawn out of the finished files. While some WAV is left,
// the review silences them only where that costs nothing.
fn Keeper.erase_from_finished(self, seat: Seat, passages: [Span], is_first_withdrawal: Bool) {
  claim if succeeds {
    Recordings.erase(_, seat, passages, _) returned _
      or last has_left_wavs(seat.interview) returned true
  }

  id = seat.interview
  if @is_unsafe_to_erase(id) { @review(id, is_first_withdrawal) }
  if has_left_wavs(id) { return }
  @recordings.erase(seat, passages, database.state())
  sightings = @recordings.sightings(id)
  change_even_if_full(state => {
    for seen in sightings.filter(seen => seen.wav.roles().has(seat.role)) {
      state.note_wav_file(id, seen.wav, WavFile { stamp: seen.stamp })
    }
  })
}

// The marks are saved first, or a crash could leave an erased frame that counts as held.
fn Keeper.erase(self, seat: Seat) {
  // A store that's too full for new frames still takes a withdrawal.
  claim before state.State.withdraw(_, _, _, _) { saved_state.Tx.allow_when_full called }
  claim before SoundFiles.erase(_, _, _) { saved_state.Database.change returned _ }

  // Passages count as erased only once they're out of the sound file, the late file and the
  // finished files.
  claim before Relay.note_erased(noted_seat, count) {
    noted_seat == seat
      and [@sounds, @recordings.late].all(files => {
        any SoundFiles.erase(erased_files, erased_seat, erased) returned _ {
          erased_files == files and erased_seat == seat and erased.size == count
        }
      })
      and any Keeper.erase_from_finished(_, erased_seat, erased, _) returned _ {
        erased_seat == seat and erased.size == count
      }
  }

  (head, passages) = Relay.unerased(seat) else return
  is_first_withdrawal = not database.state().has_withdrawal(seat.interview)
  change_even_if_full(state => state.withdraw(seat, head, passages))

  before = @sounds.stamp(seat)
  @sounds.erase(seat, passages)
  after = @sounds.stamp(seat)
  @recordings.late.erase(seat, passages)
  @erase_from_finished(seat, passages, is_first_withdrawal)
  Relay.note_erased(seat, passages.size)
  change_even_if_full(state => state.note_write(seat, before, after))
}

// Finds the finished WAVs that have to be left because they may be the only copy of some sound, and
// takes any withdrawn words out of the rest.
part of recordings

// What a review did, and how it left each of the three WAVs.
pub data Review { files: List<WavFile>, has_mended: Bool }

// A WAV, what's in it, and the layouts that it may have.
data Inspected {
  wav: Wav,
  contents: Contents = Contents {},
  layouts: List<Layout> = [],
  may_hide_edit: Bool = false,  // whether one voice could have been edited with nothing to show it
}

// The sound of both tracks, as a check has just found it.
data Checked { id: InterviewId, tracks: List<Expected> }

fn Recordings.check_both(self, id: InterviewId, saved: State) -> Checked {
  tracks = Role.all.map(role => {
    seat = Seat { interview: id, role }
    sound = @sound(saved, seat)
    findings = cores.without_blocking(() => sound.check()).findings
    placement = Placement { count: saved.timing(seat).count }
    Expected { sound: sound.with_found(findings), findings, placement }
  })

  Checked { id, tracks }
}

// Whether a held frame that belongs in this WAV is intact nowhere.
fn Checked.lacks_sound_for(self, wav: Wav) -> Bool {
  wav.roles().any(role => {
    track = @tracks[Int(role)]
    track.sound.has_new_damage(0, track.findings)
  })
}

// Whether it may have the sound of such a frame anywhere, and in any form.
fn Checked.may_be_edited_copy(self, file: Inspected) -> Bool {
  file.may_hide_edit
    or (file.contents.is_edited and (file.contents.has_only_copy or @lacks_sound_for(file.wav)))
}

fn Recordings.inspect(
  self,
  checked: Checked,
  wav: Wav,
  saved: State,
  is_suspect: Bool,
) -> Inspected {
  path = @path_of(checked.id, wav)
  if wav.roles() is [role] {
    track = checked.tracks[Int(role)]
    contents = cores.without_blocking(() => wav_contents.inspect(path, [track]))
    return Inspected { wav, contents }
  }

  var inspected = Inspected { wav, contents: Contents { is_edited: true } }
  for layout in saved.written_layouts(checked.id) {
    channels = Role.all.map(role => {
      Expected { ..checked.tracks[Int(role)], placement: layout.placement(role) }
    })

    inspected.contents = cores.without_blocking(() => wav_contents.inspect(path, channels))

    // An only copy can't be compared with anything. So the rest of the file has to show that
    // nothing has moved, or else nobody may have touched it.
    Contents { has_only_copy, has_match, has_unmatched_voice, .. } = inspected.contents
    if has_only_copy {
      has_shape =
        cores.without_blocking(() => together_file.has_shape(path, layout, may_be_cut: has_match))
      if not has_shape or (is_suspect and not has_match) { inspected.contents.is_edited = true }
    }

    if not inspected.contents.is_edited {
      return Inspected {
        ..inspected,
        layouts: [layout],
        may_hide_edit: is_suspect and has_unmatched_voice,
      }
    }
  }

  inspected
}

// A passage can't be found in an edited WAV, so a speaker's is replaced, and together.wav removed.
fn Recordings.mend(self, checked: Checked, file: Inspected, saved: State) {
  if file.contents.is_edited and file.wav.roles() is [role] {
    Expected { sound, placement, .. } = checked.tracks[Int(role)]
    channels = [Channel { sound, placement }]
    _ = cores.without_blocking(() => @write_wav(checked.id, file.wav, channels))
    return
  }

  for role in file.wav.roles() {
    seat = Seat { interview: checked.id, role }
    passages = saved.withdrawn(seat)
    if passages.is_empty() { continue }
    if file.wav is :together {
      @erase_from_together(checked.tracks[Int(role)].sound, file.layouts, seat, passages)
    } else {
      own = @wav_of(seat)
      cores.without_blocking(() => own.erase(passages))
    }
  }
}

// Sound that a WAV has merely lost counts as damage, unless a change is noticed after a withdrawal,
// or some WAV has to be left anyway. `note` is told of each track's findings first.
pub fn Recordings.review(
  self,
  id: InterviewId,
  saved: State,
  is_first_withdrawal: Bool,
  note: fn(Seat, [Finding]),
) -> Review {
  stamps = @stamps(id)
  checked = @check_both(id, saved)
  for role in Role.all {
    note(Seat { interview: id, role }, checked.tracks[Int(role)].findings)
  }

  inspected = Wav.all.map(wav => {
    is_own = saved.is_own(id, wav, stamps[Int(wav)])
    if stamps[Int(wav)] is none or (is_own and not checked.lacks_sound_for(:together)) {
      return Inspected { wav }
    }

    file = @inspect(checked, wav, saved, saved.is_suspect(id, wav, stamps[Int(wav)]))
    if not is_own { return file }

    // An edit can keep a file's size and date, but only a speaker's WAV has checksums to prove it.
    is_edited = wav is not :together and file.contents.is_edited and file.contents.has_only_copy
    Inspected {
      wav,
      contents: Contents { ..file.contents, is_edited },
      layouts: saved.written_layouts(id),
    }
  })

  if @stamps(id) != stamps { fail error.other("a WAV is being changed") }
  has_withdrawal = saved.has_withdrawal(id)
  is_noticed = has_withdrawal
    and not is_first_withdrawal
    and Wav.all.any(wav => saved.is_changed(id, wav, stamps[Int(wav)]))
  is_damage = not is_noticed
    and not saved.has_left_wavs(id)
    and not inspected.any(file => checked.may_be_edited_copy(file))
  var files = inspected.map(file => {
    is_needed = file.contents.has_only_copy or checked.may_be_edited_copy(file)
    WavFile {
      stamp: stamps[Int(file.wav)],
      is_left: is_needed and not is_damage,
      is_edited: file.contents.is_edited,
    }
  })

  var to_mend = inspected.filter(file => {
    if file.contents.is_edited {
      has_withdrawal and not files[Int(file.wav)].is_left
    } else {
      file.contents.has_withdrawn_words
    }
  })

  // A replacement comes last, since only that needs room on the disk.
  to_mend.sort_by(file => file.contents.is_edited and file.wav is not :together)
  @clear_half_written(id)
  for file in to_mend {
    @mend(checked, file, saved)
    stamp = @stamp_of(id, file.wav)
    files[Int(file.wav)] = WavFile { ..files[Int(file.wav)], stamp, is_edited: false }
  }

  Review { files, has_mended: not to_mend.is_empty() }
}

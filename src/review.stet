// Reviews an interview's finished WAVs: checks the sound, reads the WAVs, has leaving.stet judge
// them, and takes the withdrawn words out of those that it says to.
part of recordings

// How a review left each of the three WAVs, and whether it wrote to any.
pub data Review { files: Map<Wav, WavFile>, has_mended: Bool }

// Each speaker's sound as a check has just found it, placed as in their own WAV.
type Tracks = Map<Role, CheckedChannel>

fn Recordings.check_track(self, saved: State, seat: Seat) -> CheckedChannel {
  sound = @sound(saved, seat)
  findings = cores.without_blocking(() => sound.check()).findings
  placement = Placement { count: saved.timing(seat).count }
  CheckedChannel { channel: Channel { sound: sound.with_found(findings), placement }, findings }
}

// Reads together.wav by each layout that it may have, until one fits.
fn Recordings.read_together(
  self,
  survey: Survey,
  seen: Sighting,
  tracks: Tracks,
) -> (Contents, Layout?) {
  path = @path_of(survey.id, :together)
  var contents = Contents {}
  for layout in survey.saved.written_layouts(survey.id) {
    channels = Role.all.map(role => tracks[role].placed_at(layout.placement(role)))
    contents = cores.without_blocking(() => wav_contents.inspect(path, channels))
    has_shape = contents.has_only_copy and cores.without_blocking(() => {
      together_file.has_shape(path, layout, may_be_cut: contents.has_match)
    })

    if survey.fits_layout(seen, contents, has_shape) { return (contents, layout) }
  }

  (contents, none)
}

fn Recordings.gather_evidence(self, survey: Survey, tracks: Tracks) -> List<Evidence> {
  newly_damaged = Role.all.filter(role => tracks[role].has_new_damage())
  survey.sightings.map(seen => {
    roles = seen.wav.roles()
    unread = Evidence { seen, has_new_damage: roles.any(role => newly_damaged.has(role)) }
    if not survey.needs_reading(seen, not newly_damaged.is_empty()) { return unread }
    if roles is [role] {
      path = @path_of(survey.id, seen.wav)
      contents = cores.without_blocking(() => wav_contents.inspect(path, [tracks[role]]))
      return Evidence { ..unread, contents }
    }

    (contents, layout) = @read_together(survey, seen, tracks)
    Evidence { ..unread, contents, layout }
  })
}

fn Recordings.mend(self, survey: Survey, file: Wav, mending: Mending, tracks: Tracks) {
  for role in file.roles() {
    seat = Seat { interview: survey.id, role }
    channel = tracks[role].channel
    match mending {
      :replace => _ = cores.without_blocking(() => @write_wav(survey.id, file, [channel]))
      :erase_in_place(layouts) => {
        passages = survey.saved.withdrawn(seat)
        if passages.is_empty() { continue }
        if file is :together {
          @erase_from_together(channel.sound, layouts, seat, passages)
        } else {
          @erase_from_own_wav(seat, passages)
        }
      }
    }
  }
}

fn Recordings.carry_out(
  self,
  survey: Survey,
  take verdicts: List<Verdict>,
  tracks: Tracks,
) -> Review {
  @clear_half_written(survey.id)

  // A replacement comes last, since only that needs room on the disk.
  verdicts.sort_by(verdict => verdict.mending is some(:replace))
  var files = Map<Wav, WavFile>()
  for verdict in verdicts {
    Verdict { seen, is_edited, is_left, .. } = verdict
    files[seen.wav] = if verdict.mending is some(mending) {
      @mend(survey, seen.wav, mending, tracks)
      WavFile { stamp: @stamp_of(survey.id, seen.wav), is_left }
    } else {
      WavFile { stamp: seen.stamp, is_left, is_edited }
    }
  }

  Review { files, has_mended: verdicts.any(verdict => verdict.mending is not none) }
}

// `note` is told of each track's findings before any WAV is read.
pub fn Recordings.review(
  self,
  id: InterviewId,
  saved: Frozen<State>,
  is_first_withdrawal: Bool,
  note: fn(Seat, [Finding]),
) -> Review {
  survey = Survey { id, saved, sightings: @sightings(id) }
  tracks = Map.of(Role.all, role => (role, @check_track(saved, Seat { interview: id, role })))
  for role, track in tracks { note(Seat { interview: id, role }, track.findings) }

  evidence = @gather_evidence(survey, tracks)
  if @sightings(id) != survey.sightings { fail wav_contents.being_changed() }
  @carry_out(survey, survey.judge(evidence, is_first_withdrawal), tracks)
}

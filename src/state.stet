// The saved account of each track. The sound itself is in files (sound_files.stet), and a frame is
// marked as held here only once its sound is on disk.
import bytes { Bytes }
import server/saved_state
import server/store
import ./checksums { Checksum }
import ./clocks { Reading }
import ./frames { Frame, FrameCount, FrameNumber, Span }
import ./seats { InterviewId, RecordingId, Role, Seat }
import ./stamps { Stamp }
import ./timeline { Layout, Timing }
import ./track { Finding, Mark, Track }

const page_frames = 500

// All that's saved of a track, apart from its marks.
pub data Head { recording: RecordingId, count: FrameCount, has_stopped: Bool }

// A damaged frame was held, until a check found it intact in none of its files. It counts as
// missing, but its checksum is kept, so that its sound is known again if a backup is put back. It
// stays newly damaged until a review finds no WAV to leave, since one may have it in another form.
pub table SavedMark | mark: Mark {
  missing           | :missing
  held              | :held
  withdrawn         | :withdrawn
  damaged           | :missing
  newly_damaged     | :missing
}

pub SavedMark is Bytes { damaged as "lost", newly_damaged as "in_doubt" }

// Marks are saved in pages, so that a save writes little however long the interview is.
// One from before checksums has none.
data Page { marks: List<SavedMark>, checksums: List<Checksum> = [] } where marks.size == page_frames

// The mark and the checksum of each frame of a track, or of a page of it.
pub data Ledger { marks: List<SavedMark> = [], checksums: List<Checksum> = [] }

fn Ledger.grow_to(edit self, size: Int) {
  @marks.grow_to(size, :missing)
  @checksums.grow_to(size, checksums.unknown)
}

fn Ledger.add(edit self, page: Page) {
  @marks.extend(page.marks)
  @checksums.extend(page.checksums)
  @grow_to(@marks.size)
}

// How a track's sound file was when the relay last checked it or wrote to it.
pub data SoundFile { stamp: Stamp?, is_damaged: Bool = false }

// Whether someone else has written to the file, as by putting back a backup. Clearing it away
// doesn't count.
pub fn SoundFile.is_replaced_by(self, stamp: Stamp?) -> Bool {
  stamp is not none and stamp != @stamp
}

// The finished WAVs, by their files' names.
pub type Wav = historian | elder | together

pub fn Wav.of_speaker(role: Role) -> Wav {
  match role {
    :historian => :historian
    :elder => :elder
  }
}

pub fn Wav.roles(self) -> List<Role> {
  match self {
    :historian => [:historian]
    :elder => [:elder]
    :together => [:historian, :elder]
  }
}

// How a finished WAV was when the relay last wrote to it or reviewed it. leaving.stet says when one
// is left or edited. It stays edited until it's replaced, which may not be soon with no withdrawal.
pub data WavFile { stamp: Stamp?, is_left: Bool = false, is_edited: Bool = false }

// An interview has this row while there may be more to do to its files. Its together.wav then has
// one of these layouts, unless the row is from before layouts and has none.
data Unfinished {
  layouts: List<Layout> = [],
  is_new: Bool = false,  // whether no finished file has ever been begun
}

// These are the interview and the role's code, and for a page or a reading its position in the
// track.
type SeatKey = (InterviewId, u8)

type PartKey = (InterviewId, u8, Int)

type WavKey = (InterviewId, u8)

pub type State {
  heads: store.Table<SeatKey, Head> = store.Table(),
  pages: store.Table<PartKey, Page> = store.Table(),
  readings: store.Table<PartKey, Reading> = store.Table(),
  sound_files: store.Table<SeatKey, SoundFile> = store.Table(),
  wav_files: store.Table<WavKey, WavFile> = store.Table(),
  unfinished: store.Table<InterviewId, Unfinished> = store.Table(),
}

pub State is store.Tables

pub const database = saved_state.Database<State>.new()

table may_become(before: SavedMark, after: SavedMark) -> Bool {
  _              | :withdrawn                          => true
  :missing       | :missing or :held                   => true
  :held          | :held or :newly_damaged             => true
  :newly_damaged | :held or :newly_damaged or :damaged => true
  :damaged       | :held or :damaged                   => true
  _              | _                                   => false
}

fn keeps_marks(before: Page?, after: Page?) -> Bool {
  earlier = before else return true
  later = after else return false
  every index in 0..page_frames { may_become(earlier.marks[index], later.marks[index]) }
}

pub State is saved_state.Stored {
  fn rules(before: State, after: State, edit tx: saved_state.Tx) {
    marks_are_kept = after.pages.all_changes(before.pages, (_, was, now) => keeps_marks(was, now))
    tx.guard_rule("a withdrawal is final, and no saved frame is forgotten", marks_are_kept)

    ends_are_kept = after.heads.all_old_rows(before.heads, head => not head.has_stopped)
    tx.guard_rule("a track's final count never changes", ends_are_kept)
  }
}

fn key_of(seat: Seat) -> SeatKey { (seat.interview, seat.role.code) }

fn wav_key(id: InterviewId, wav: Wav) -> WavKey { (id, u8(Int(wav))) }

pub fn State.head(self, seat: Seat) -> Head? { @heads.get(key_of(seat)) }

pub fn State.track(self, seat: Seat) -> Track {
  head = @head(seat) else return Track()
  var marks = List<Mark>()
  for row in @pages.all().under(key_of(seat)) {
    marks.grow_to(row.key().2 * page_frames, :missing)
    marks.append(row.value().marks.map(saved => saved.mark))
  }

  Track.restore(marks, head.count, head.has_stopped)
}

pub fn State.withdrawn(self, seat: Seat) -> List<Span> {
  track = @track(seat)
  track.passages(:withdrawn, track.marks.size)
}

pub fn State.has_withdrawal(self, id: InterviewId) -> Bool { @has_mark(id, :withdrawn) }

pub fn State.has_damaged_frames(self, id: InterviewId) -> Bool {
  @has_mark(id, :damaged) or @has_mark(id, :newly_damaged)
}

fn State.has_mark(self, id: InterviewId, mark: SavedMark) -> Bool {
  for role in Role.all {
    for row in @pages.all().under(key_of(Seat { interview: id, role })) {
      if row.value().marks.has(mark) { return true }
    }
  }

  false
}

pub fn State.ledger(self, seat: Seat) -> Ledger {
  var ledger = Ledger {}
  for row in @pages.all().under(key_of(seat)) {
    ledger.grow_to(row.key().2 * page_frames)
    ledger.add(row.value())
  }

  ledger
}

pub fn State.sound_file(self, seat: Seat) -> SoundFile? { @sound_files.get(key_of(seat)) }

// Data from before WAV stamps has no such rows.
pub fn State.wav_file(self, id: InterviewId, wav: Wav) -> WavFile? {
  @wav_files.get(wav_key(id, wav))
}

pub fn State.left_wavs(self, id: InterviewId) -> List<Wav> {
  Wav.all.filter(wav => @wav_file(id, wav)?.is_left == true)
}

pub fn State.has_left_wavs(self, id: InterviewId) -> Bool { not @left_wavs(id).is_empty() }

// Data from before clock starts also has readings that were taken before the device began to
// record.
pub fn State.clock_readings(self, seat: Seat) -> List<Reading> {
  @readings.all().under(key_of(seat)).values().filter(reading => reading.has_started())
}

pub fn State.timing(self, seat: Seat) -> Timing {
  count = @head(seat)?.count else 0
  Timing { count, fit: clocks.fit(@clock_readings(seat), count) }
}

// The layout that together.wav would have if it were written now.
pub fn State.layout(self, id: InterviewId) -> Layout {
  historian = @timing(Seat { interview: id, role: :historian })
  elder = @timing(Seat { interview: id, role: :elder })
  Layout { historian: timeline.place(historian, elder), elder: timeline.place(elder, historian) }
}

// The layouts that the together.wav on disk may have.
pub fn State.written_layouts(self, id: InterviewId) -> List<Layout> {
  @unfinished.get(id)?.layouts else [@layout(id)]
}

pub fn State.interviews(self) -> List<InterviewId> {
  var ids = @heads.all().keys().map(((interview, _)) => interview)
  ids.dedup()
  ids
}

pub fn State.is_unfinished(self, id: InterviewId) -> Bool { @unfinished.has(id) }

pub fn State.unfinished_interviews(self) -> List<InterviewId> { @unfinished.all().keys() }

// Whether the relay may have written finished files for this interview.
pub fn State.has_begun_writing(self, id: InterviewId) -> Bool {
  if @unfinished.get(id) is some(row) { return not row.is_new }
  Role.all.any(role => @head(Seat { interview: id, role }) is not none)
}

// This comes before any change to a count or a clock, which could move the tracks.
pub fn State.reopen(edit self, id: InterviewId) {
  if @is_unfinished(id) { return }
  @unfinished.put(id, Unfinished { layouts: [@layout(id)], is_new: not @has_begun_writing(id) })
}

// Notes that together.wav is about to be replaced. That may fail, so it may have either layout.
pub fn State.begin_writing(edit self, id: InterviewId) {
  var layouts = @written_layouts(id)
  layouts.push_unique(@layout(id))
  row = Unfinished { layouts, is_new: false }
  if @unfinished.get(id) != row { @unfinished.put(id, row) }
}

fn State.begin_change(edit self, seat: Seat, head: Head) {
  @reopen(seat.interview)
  if @head(seat) != head { @heads.put(key_of(seat), head) }
}

fn State.edit_page(edit self, seat: Seat, position: Int, change: fn(edit Ledger)) {
  key: PartKey = (seat.interview, seat.role.code, position)
  var ledger = Ledger {}
  if @pages.get(key) is some(page) { ledger.add(page) }
  ledger.grow_to(page_frames)
  change(edit ledger)
  @pages.put(key, Page { marks: ledger.marks, checksums: ledger.checksums })
}

// Notes that the sound of these frames is on disk.
pub fn State.hold(edit self, seat: Seat, head: Head, batch: [Frame]) {
  @begin_change(seat, head)
  for group in batch.chunks_by(frame => frame.number / page_frames) {
    @edit_page(
      seat,
      group[0].number / page_frames,
      page => for frame in group {
        page.marks[frame.number % page_frames] = :held
        page.checksums[frame.number % page_frames] = checksums.of_sound(frame.sound)
      },
    )
  }
}

// `head` is used only if the track has none yet. Its end is left for `hold` to save, along with its
// last frames.
pub fn State.withdraw(edit self, seat: Seat, head: Head, passages: [Span]) {
  @begin_change(seat, @head(seat) else head)
  for passage in passages {
    for position in passage.start / page_frames..passage.end.ceil_div(page_frames) {
      @edit_page(
        seat,
        position,
        page => for index in 0..page_frames {
          if not passage.has(position * page_frames + index) { continue }
          page.marks[index] = :withdrawn
          page.checksums[index] = checksums.unknown
        },
      )
    }
  }
}

// Gives each of a track's marks, and its frame's number, to `change`.
fn State.change_marks(edit self, seat: Seat, change: fn(SavedMark, Int) -> SavedMark) {
  for key in @pages.all().under(key_of(seat)).keys() {
    before = @pages.get(key)?.marks else panic("it was just listed")
    after = List.filled_by(page_frames, index => change(before[index], key.2 * page_frames + index))
    if after == before { continue }
    @edit_page(seat, key.2, page => page.marks = after)
    @reopen(seat.interview)
  }
}

table after_check(mark: SavedMark, finding: Finding) -> SavedMark {
  :held                      | :damaged => :newly_damaged
  :damaged or :newly_damaged | :intact  => :held
  _                          | _        => mark
}

// Marks held frames that are intact nowhere as newly damaged, and those that are back as held.
pub fn State.note_findings(edit self, seat: Seat, findings: [Finding]) {
  @change_marks(seat, (mark, number) => after_check(mark, findings.get(number) else :not_saved))
}

// Notes that no WAV has to be left for the newly damaged frames.
pub fn State.settle_damage(edit self, id: InterviewId) {
  for role in Role.all {
    @change_marks(Seat { interview: id, role }, (mark, _) => if mark is :newly_damaged {
      :damaged
    } else {
      mark
    })
  }
}

pub fn State.note_sound_file(edit self, seat: Seat, file: SoundFile) {
  if @sound_file(seat) != file { @sound_files.put(key_of(seat), file) }
}

// Notes a write of the relay's own, so that it isn't taken for someone else's. If there had been
// one of those before it, the stamp is left as it was, and so the file will still be checked.
pub fn State.note_write(edit self, seat: Seat, before: Stamp?, after: Stamp?) {
  known = @sound_file(seat) else SoundFile { stamp: none }
  if known.stamp == before { @note_sound_file(seat, SoundFile { ..known, stamp: after }) }
}

pub fn State.note_wav_file(edit self, id: InterviewId, wav: Wav, file: WavFile) {
  if @wav_file(id, wav) != file { @wav_files.put(wav_key(id, wav), file) }
}

pub fn State.add_readings(edit self, seat: Seat, readings: [Reading]) {
  for reading in readings {
    key: PartKey = (seat.interview, seat.role.code, reading.window())
    if reading.is_better_than(@readings.get(key)) { @readings.put(key, reading) }
  }
}

// Notes that the interview's files show all that's saved, or else that they're left as they are.
pub fn State.finish(edit self, id: InterviewId) { @unfinished.remove(id) }

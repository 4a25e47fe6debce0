// Erases passages from together.wav where they lie, so that the file stays in its folder until it's
// written again. These calls block their thread.
import io
import ./frames { Span }
import ./saved_sound { SavedSound }
import ./seats { Role }
import ./timeline { Layout, Placement }
import ./turns
import ./wav

const channel_count = 2
const pair_size = channel_count * wav.sample_size

// Other tasks get a turn after this many pairs of samples.
const piece_size = 4 * frames.sample_rate

// How far into a passage's reach its neighbours can be heard.
const edge_size = 6

// A fault has to last through these before it costs the file.
const max_tries = 3
const retry_interval = 500ms

// One speaker's channel of the file. Their sound already has the withdrawn frames as silence.
pub data TogetherFile { path: Path, layouts: List<Layout>, role: Role, sound: SavedSound }

pub fn has_shape(path: Path, layout: Layout, may_be_cut: Bool) -> Bool {
  file = io.open(path)
  file.read_exact(0, wav.header_size) == wav.header(channel_count, layout.length())
    and (may_be_cut or file.size() == wav.header_size + layout.length() * pair_size)
}

// Where a speaker's track may be. There's no telling if the file has been edited or swapped.
fn placements_in(file: io.File, layouts: [Layout], role: Role) -> List<Placement> {
  header = file.read_exact(0, wav.header_size)
  layouts
    .filter(layout => header == wav.header(channel_count, layout.length()))
    .map(layout => layout.placement(role))
}

// This leaves out the samples at the passage's edges, which are mixed with its neighbours'.
fn is_silent_at(file: io.File, role: Role, placement: Placement, passage: Span) -> Bool {
  (first, end) = placement.reach(passage)
  for start in first + edge_size..end - edge_size by piece_size {
    var pairs = List.filled(min(piece_size, end - edge_size - start) * pair_size, u8(0))
    count = file.read_at(wav.header_size + start * pair_size, edit pairs) / pair_size
    if any at in 0..count { wav.sample_at(pairs, at * channel_count + Int(role)) != 0 } {
      return false
    }
  }

  true
}

// Whether a speaker's passage can be found in the file, and is silent. It is if there's no file.
pub fn is_silent_in(path: Path, layouts: [Layout], role: Role, passage: Span) -> Bool {
  file = io.open(path) catch io.Error { reason: :missing, .. } { return true }
  placements_in(file, layouts, role).any(placement => is_silent_at(file, role, placement, passage))
}

// Returns these pairs, which begin at `start`, with the speaker's channel made again. The samples
// at a passage's edges are mixed from both sides of it, so it isn't enough to write zeros.
fn TogetherFile.remade(self, placement: Placement, start: Int, pairs: [u8]) -> List<u8> {
  end = start + pairs.size / pair_size
  (first, last) = placement.samples_needed(start, end)
  var bytes = copy pairs
  for index, sample in placement.render(@sound.read(first, last, allows_damage: true), start, end) {
    at = index * pair_size + Int(@role) * wav.sample_size
    bytes[at..at + wav.sample_size].copy_from(u16.wrap(sample).le_bytes())
  }

  bytes
}

// Gives `visit` each piece of these passages: its place, its bytes, and what they should be.
// Returns false if the passages can't be found.
fn TogetherFile.visit_pieces(
  self,
  file: io.File,
  passages: [Span],
  visit: fn(Int, [u8], [u8]) fails io.Error,
) -> Bool {
  placements = placements_in(file, @layouts, @role)
  for placement in placements {
    for passage in passages {
      (first, end) = placement.reach(passage)
      for start in first..end by piece_size {
        at = wav.header_size + start * pair_size
        var pairs = List.filled(min(piece_size, end - start) * pair_size, u8(0))
        pairs.truncate(file.read_at(at, edit pairs))
        visit(at, pairs, @remade(placement, start, pairs))
        turns.give_way()
      }
    }
  }

  not placements.is_empty()
}

// Returns true once the passages are silent on disk. It writes even what already looks silent,
// since a sync may have failed.
fn TogetherFile.silence(self, passages: [Span]) -> Bool {
  claim if succeeds {
    after io.File.write_at(_, _, _) returned _ { io.File.sync returned _ }
  }

  file = io.open_to_write(@path, create: false)
  was_found = @visit_pieces(file, passages, (at, _, remade) => file.write_at(at, remade))
  file.sync()
  io.sync_parent(@path)  // After a crash, a power cut could still bring back the file before it.
  was_found
}

// Whether it can be seen that the file has none of these passages.
fn TogetherFile.is_free_of(self, passages: [Span]) -> Bool {
  var is_free = true
  was_found = @visit_pieces(io.open(@path), passages, (_, pairs, remade) => {
    if pairs != remade { is_free = false }
  }) catch io.Error(_) {
    false
  }

  was_found and is_free
}

// Withdrawn words can't wait for a new file, so this one goes if they can't be silenced in it.
pub fn TogetherFile.erase(self, passages: [Span]) {
  claim if succeeds {
    TogetherFile.silence returned true or io.remove(@path) returned _
  }

  claim before io.remove(_, _) {
    TogetherFile.silence returned false or TogetherFile.is_free_of returned false
  }

  for tries in 0..max_tries {
    if tries > 0 { turns.pause(retry_interval) }
    was_found = @silence(passages) catch io.Error(failure) {
      if @is_free_of(passages) { fail failure }
      continue
    }

    if was_found { return }
    break
  }

  io.remove(@path)
  Log.line("{@path.display()} is removed, since a withdrawn passage couldn't be silenced in it")
}

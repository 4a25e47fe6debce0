// Tells whether someone else has written to a file, without reading it.
import cores
import io

// A file's size and the time that it was last written.
pub data Stamp { size: Int, seconds: Int, nanos: Int }

// Returns none if there's no file.
pub fn of_file(path: Path) -> Stamp? {
  stat = try cores.without_blocking(() => io.stat(path))
  Stamp { size: stat.size, seconds: stat.modified.seconds, nanos: stat.modified.subsecond_nanos }
}

// Keeps the owners' lists up to date with their file, as more trailers arrive.
import io
import settings
import system { Stat }
import ./animal { Animal }
import ./roster

const max_file_size = 4 << 20
const max_animals = 10_000
const reload_interval = 1s

// The animals that the file held, its text, and its size and time just before it was read.
pub type Snapshot { pub readonly animals: List<Animal>, text: Text, stat: Stat? }

pub type Latest { snapshot: Frozen<Snapshot> }

pub fn Latest.new(path: Path) -> Latest { Latest { snapshot: load(path) } }
pub fn Latest.get(self) -> Frozen<Snapshot> { @snapshot }
pub fn Latest.set(edit self, take snapshot: Frozen<Snapshot>) { @snapshot = snapshot }

pub shared port Lists = Latest { get, set }

fn load(path: Path) -> Frozen<Snapshot> {
  stat = io.stat(path) catch e { fail settings.invalid("--animals", "{e}") }
  text = io.read_text(path, max_file_size) catch e { fail settings.invalid("--animals", "{e}") }
  loaded = roster.parse(text) catch e { fail settings.invalid("--animals", "{e}") }
  if loaded.animals.size > max_animals {
    fail settings.invalid("--animals", "it lists more than {max_animals} animals")
  }

  for warning in loaded.warnings { Log.line(warning.text()) }
  Log.line("{loaded.animals.size} animals are listed")
  Frozen.of(Snapshot { animals: loaded.animals, text, stat })
}

// Runs until it's canceled. If the file can't be read, the last good lists stay in use.
pub fn follow(path: Path) {
  settings.on_reload([path], reload_interval, _ => load(path), snapshot => Lists.set(snapshot))
}

// If this is false, the file may list animals that the snapshot doesn't have.
pub fn Snapshot.is_current(self, path: Path) -> Bool {
  stat = (io.stat(path) catch _ { return false }) else return false
  if stat != @stat { return false }
  if stat.kind is not :file { return true }  // A pipe can only be read once.

  // An edit may keep both the size and the time.
  bytes = io.read(path, max_file_size) catch _ { return false }
  bytes[..] == @text.bytes
}

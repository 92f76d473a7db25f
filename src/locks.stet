// Hidden files that windows lock to take turns. A save replaces a house's own file, so that can't
// be the lock. A lock file can also hold a note for the other windows.
import io { Folder }
import ./seal { sealed, unsealed }

// Another window only holds a lock while it saves.
const time_for_lock = 1s

// The lock is held until the file is dropped.
pub fn lock(folder: Folder, name: Str) -> io.File {
  claim before Folder.open_to_write(path: opened) { opened == ".{name}.lock" }

  file = folder.open_to_write(lock_name(name), durable: false)
  file.lock(wait: time_for_lock)
  file
}

pub fn try_lock(folder: Folder, name: Str) -> io.File? {
  some(lock(folder, name)) catch _ { none }
}

fn lock_name(name: Str) -> Text { ".{name}.lock" }

// A note is for the windows that are open, so it needn't outlast a power cut.
pub fn write_note(held: io.File, note: [u8]) {
  contents = sealed(note)
  held.write_at(0, contents)
  held.resize(contents.size)
}

// Returns none if there's no note, or it's damaged.
pub fn read_note(held: io.File) -> List<u8>? {
  contents = held.read_all()
  copy try unsealed(contents)
}

// Reads a note without holding its lock.
pub fn peek_at_note(folder: Folder, name: Str) -> List<u8>? {
  contents = folder.read(lock_name(name)) catch io.Error { reason: :missing, .. } { return none }
  copy try unsealed(contents)
}

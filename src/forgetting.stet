// A house's lock file notes when it was last forgotten, so that a window with an unsaved change
// doesn't bring it back.
import bytes { Bytes }
import io { Folder }
import ./address { Address }
import ./locks
import ./stamp { Stamp }

// `first_kept` says which file was forgotten, unless that was damaged.
pub data Forgetting { at: Stamp, first_kept: Stamp? }

Forgetting is Bytes { is_saved = true }

// `held` is the house's lock.
pub fn note(held: io.File, first_kept: Stamp?) {
  locks.write_note(held, bytes.encode(Forgetting { at: Stamp.now(), first_kept }))
}

pub fn latest(folder: Folder, address: Address) -> Forgetting? {
  bytes.try_decode<Forgetting>(try locks.peek_at_note(folder, address.file_name()))
}

// The kept houses on disk. Each has a file of its own, and there's no index, so that nothing which
// happens to one house can touch another. They only share a note of the book's highest rank.
import io { Folder }
import settings
import ./address { Address }
import ./builder { Puzzle }
import ./forgetting { Forgetting }
import ./game { Game }
import ./house_file { Found, History }
import ./locks
import ./order { Entry, Rank }
import ./stamp { Stamp }
import ./stay { Stay }

pub data NowhereToSave {}

fn folder_path() -> Path {
  settings.path("XDG_STATE_HOME/odometer-house")
    else settings.path("HOME/.local/state/odometer-house")
    else fail NowhereToSave {}
}

// A new change wins over another window's visit. One that's being tried again gives way.
pub type Attempt = first | again

// Replaces what's kept of this house. If the best that was there is lower, the game takes it on.
// Setting a visit aside sets `has_lost_visit`, even if the save then fails.
pub fn save(
  puzzle: Puzzle,
  edit played: Game,
  edit stay: Stay,
  edit has_lost_visit: Bool,
  attempt: Attempt,
  top_rank: Rank,
) {
  claim before Folder.save(path: name) { name == Address.of(puzzle).file_name() }
  claim before Folder.rename_new(from: name) { name == Address.of(puzzle).file_name() }
  claim Folder.remove never called

  if attempt is :first { stay.unsaved.push(Stamp.now()) }
  made = stay.unsaved.last() else return
  path = folder_path()
  io.make_private_folders(path)
  (folder, address) = (Folder.open_to_edit(path), Address.of(puzzle))
  held = locks.try_lock(folder, address.file_name())
  found = house_file.look(folder, puzzle)
  now = Stamp.now()
  if attempt is :again {
    give_way(edit played, edit stay, found, forgetting.latest(folder, address), now)
  }

  changed = stay.unsaved.last() else return
  if held is none { fail folder.error(address.file_name(), :busy) }

  // This comes first, so that a house keeps its place even if its visit is set aside.
  entry = match attempt {
    :first => order.latest_entry(folder, address, made, top_rank)
    :again => order.late_entry(folder, address, made, top_rank)
  }

  var history = History { first_kept: now, changed }
  match found {
    :nothing => {}
    :damaged => house_file.set_aside(folder, address)
    :kept(earlier, kept) => {
      played.take_best_of(earlier)
      if stay.may_replace(kept, now) {
        history.first_kept = kept.first_kept
      } else {
        house_file.set_aside(folder, address)
        has_lost_visit = true
      }
    }
  }

  house_file.write(folder, entry, played.visit(), history)
  stay = Stay { looked: now, seen: history }
}

// Drops the unsaved changes if another window has forgotten or changed the house. After a change,
// what's left to save is that window's visit, with the lower best.
fn give_way(edit played: Game, edit stay: Stay, found: Found, latest: Forgetting?, now: Stamp) {
  if latest is some(forgotten) and stay.is_ended_by(forgotten, found.history(), now) {
    stay.unsaved.clear()
  } else if found is :kept(theirs, history) and stay.is_overtaken(history, now) {
    mine = replace(edit played, theirs)
    played.take_best_of(mine)
    (stay.seen, stay.unsaved) = (history, [history.changed])
  }
}

// `has_failed` says that the disk couldn't be brought up to date.
pub data Opening { found: Found, has_failed: Bool }

// Returns what's kept of this house. That's marked as the latest opened, or set aside if it can't
// be read. A disk that can't be written still gives up its houses.
pub fn open(puzzle: Puzzle, top_rank: Rank) -> Opening {
  claim before Folder.save(path: name) { name == Address.of(puzzle).file_name() }
  claim before Folder.rename_new(from: name) { name == Address.of(puzzle).file_name() }
  claim Folder.remove never called

  var found = Found.nothing
  address = Address.of(puzzle)
  {
    folder = folder_with(address) else return Opening { found, has_failed: false }
    held = locks.try_lock(folder, address.file_name())
    found = house_file.look(folder, puzzle) catch _ { Found.damaged }
    if held is none { return Opening { found, has_failed: true } }
    match found {
      :nothing => {}
      :damaged => house_file.set_aside(folder, address)
      :kept(earlier, history) => {
        entry = order.latest_entry(folder, address, Stamp.now(), top_rank)
        house_file.write(folder, entry, earlier.visit(), history)
      }
    }
  } catch _ {
    return Opening { found, has_failed: true }
  }

  Opening { found, has_failed: false }
}

// Fails if the folder is missing, since it may only be out of reach.
pub fn forget(puzzle: Puzzle) {
  claim before Folder.remove(path: name) { name == Address.of(puzzle).file_name() }
  claim before Folder.rename_new(from: name) { name == Address.of(puzzle).file_name() }
  claim Folder.save never called

  (folder, address) = (Folder.open_to_edit(folder_path()), Address.of(puzzle))
  if not folder.exists(address.file_name()) { return }
  held = locks.lock(folder, address.file_name())
  found = house_file.look(folder, puzzle)
  match found {
    :nothing => return
    :damaged => house_file.set_aside(folder, address)
    :kept(_, _) => folder.remove(address.file_name())
  }

  // The house is forgotten even if this can't be noted.
  forgetting.note(held, found.history()?.first_kept) catch _ {}
}

// Passes over whatever is damaged or can't be read. It takes `peek` to tell whether a house fits.
pub fn latest_first() -> List<Entry> {
  folder = Folder.open_to_read(folder_path()) catch _ { return [] }
  order.entries_in(folder)
}

// Returns a kept house without opening it, or none if it can't be played.
pub fn peek(address: Address) -> Game? {
  puzzle = builder.build(address.plan, address.number)
  found = house_file.look(Folder.open_to_read(folder_path()), puzzle) catch _ { return none }
  if found is :kept(played, _) { some(played) } else { none }
}

// A damaged file counts too.
pub fn has_file(address: Address) -> Bool {
  (folder_with(address) catch _ { none }) is not none
}

// Returns the folder if this house has a file in it.
fn folder_with(address: Address) -> Folder? {
  folder = Folder.open_to_edit(folder_path()) catch io.Error { reason: :missing, .. } {
    return none
  }

  if folder.exists(address.file_name()) { some(folder) } else { none }
}

// The folder of kept houses, and what it takes to save, open or forget one. Each has a file of its
// own, so that nothing which happens to one house can touch another.
import io { Folder }
import settings
import ./address { Address }
import ./builder { Puzzle }
import ./forgetting
import ./game { Game }
import ./house_file { Found, History }
import ./locks
import ./order { Entry, Rank }
import ./stamp { Stamp }
import ./stay { Stay }

fn folder_path() -> Path {
  path = path_from_environment() catch _ { none }
  path else fail io.Error { path: "XDG_STATE_HOME and HOME give no folder", reason: :invalid }
}

fn path_from_environment() -> Path? {
  settings.path("XDG_STATE_HOME/odometer-house")
    else settings.path("HOME/.local/state/odometer-house")
}

fn made_folder() -> Folder {
  path = folder_path()
  io.make_private_folders(path)
  Folder.open_to_edit(path)
}

// What came of a save. It may have set aside a visit that this window hadn't read, even if it then
// failed.
pub data Saving { has_lost_visit: Bool = false, failure: io.Error? = none }

// Saves a change that has just been made, which wins over any other window's. If the best that was
// kept is lower, the game takes it on.
pub fn save(puzzle: Puzzle, edit played: Game, edit stay: Stay, top_rank: Rank) -> Saving {
  claim before Folder.save(path: name) { name == Address.of(puzzle).file_name() }
  claim before Folder.rename_new(from: name) { name == Address.of(puzzle).file_name() }
  claim Folder.remove never called

  made = Stamp.now()
  stay.unsaved.push(made)
  {
    (folder, address) = (made_folder(), Address.of(puzzle))
    _held = locks.lock(folder, address.file_name())
    target = Target(folder, puzzle)
    target.store(order.latest_entry(folder, address, made, top_rank), edit played, edit stay)
  } catch failure {
    Saving { failure }
  }
}

// Tries any unsaved change again. That isn't a new change, so it gives way to another window's.
pub fn save_again(puzzle: Puzzle, edit played: Game, edit stay: Stay, top_rank: Rank) -> Saving {
  claim before Folder.save(path: name) { name == Address.of(puzzle).file_name() }
  claim before Folder.rename_new(from: name) { name == Address.of(puzzle).file_name() }
  claim Folder.remove never called

  // This window's own change sets the rank, even if it gives way and another's visit is stored.
  made = stay.unsaved.last() else return Saving {}
  {
    (folder, address) = (made_folder(), Address.of(puzzle))

    // Giving way writes nothing, so it goes ahead without the lock. The player then gets the other
    // window's later play, or its forgetting, even if nothing can be saved.
    held = locks.try_lock(folder, address.file_name())
    target = Target(folder, puzzle)
    stay.give_way(edit played, target.found, forgetting.latest(folder, address), target.read_at)
    if stay.unsaved.is_empty() { return Saving {} }
    if held is none { fail folder.error(address.file_name(), :busy) }
    target.store(order.late_entry(folder, address, made, top_rank), edit played, edit stay)
  } catch failure {
    Saving { failure }
  }
}

// The file that a save is about to replace, as the save found it.
type Target { folder: read Folder, found: Found, read_at: Stamp }

fn Target.new(folder: Folder, puzzle: Puzzle) -> Target {
  found = house_file.look(folder, puzzle)
  Target { folder, found, read_at: Stamp.now() }
}

// Call this with the house's lock held. The entry is worked out first, so that a house keeps its
// rank even if its visit is set aside here.
fn Target.store(self, entry: Entry, edit played: Game, edit stay: Stay) -> Saving {
  changed = stay.unsaved.last() else panic("a save has a change to store")
  var history = History { first_kept: @read_at, changed }, has_lost_visit = false
  match @found {
    :nothing => {}
    :damaged => house_file.set_aside(@folder, entry.address)
    :kept(earlier, kept) => {
      played.take_best_of(earlier)
      if stay.may_replace(kept, @read_at) {
        history.first_kept = kept.first_kept
      } else {
        house_file.set_aside(@folder, entry.address)
        has_lost_visit = true
      }
    }
  }

  house_file.write(@folder, entry, played.visit(), history) catch failure {
    return Saving { has_lost_visit, failure }
  }

  stay = Stay { synced_at: @read_at, known_history: history }
  Saving { has_lost_visit }
}

// `has_failed` says that the disk couldn't be brought up to date.
pub data Opening { found: Found, has_failed: Bool }

// Returns what's kept of this house. That's marked as the latest opened, or set aside if it can't
// be read. A disk that can't be written still gives up its houses.
pub fn open(puzzle: Puzzle, top_rank: Rank) -> Opening {
  claim before Folder.save(path: name) { name == Address.of(puzzle).file_name() }
  claim before Folder.rename_new(from: name) { name == Address.of(puzzle).file_name() }
  claim Folder.remove never called

  var found = Found.nothing
  address = Address.of(puzzle)
  {
    folder = folder_with(address) else return Opening { found, has_failed: false }
    held = locks.try_lock(folder, address.file_name())
    found = house_file.look(folder, puzzle) catch _ { Found.damaged }
    if held is none { return Opening { found, has_failed: true } }
    match found {
      :nothing => {}
      :damaged => house_file.set_aside(folder, address)
      :kept(earlier, history) => {
        entry = order.latest_entry(folder, address, Stamp.now(), top_rank)
        house_file.write(folder, entry, earlier.visit(), history)
      }
    }
  } catch _ {
    return Opening { found, has_failed: true }
  }

  Opening { found, has_failed: false }
}

// Fails if the folder is missing, since it may only be out of reach.
pub fn forget(puzzle: Puzzle) {
  claim before Folder.remove(path: name) { name == Address.of(puzzle).file_name() }
  claim before Folder.rename_new(from: name) { name == Address.of(puzzle).file_name() }
  claim Folder.save never called

  (folder, address) = (Folder.open_to_edit(folder_path()), Address.of(puzzle))
  if not folder.exists(address.file_name()) { return }
  held = locks.lock(folder, address.file_name())
  found = house_file.look(folder, puzzle)
  match found {
    :nothing => return
    :damaged => house_file.set_aside(folder, address)
    :kept(_, _) => folder.remove(address.file_name())
  }

  // The house is forgotten even if this can't be noted.
  forgetting.note(held, found.history()?.first_kept) catch _ {}
}

// Passes over whatever is damaged or can't be read. It takes `peek` to tell whether a house fits.
pub fn latest_first() -> List<Entry> {
  folder = Folder.open_to_read(folder_path()) catch _ { return [] }
  order.entries_in(folder)
}

// Returns a kept house without opening it, or none if it can't be played.
pub fn peek(address: Address) -> Game? {
  puzzle = builder.build(address.plan, address.number)
  found = house_file.look(Folder.open_to_read(folder_path()), puzzle) catch _ { return none }
  if found is :kept(played, _) { some(played) } else { none }
}

// A damaged file counts too.
pub fn has_file(address: Address) -> Bool {
  (folder_with(address) catch _ { none }) is not none
}

// Returns the folder if this house has a file in it.
fn folder_with(address: Address) -> Folder? {
  folder = Folder.open_to_edit(folder_path()) catch io.Error { reason: :missing, .. } {
    return none
  }

  if folder.exists(address.file_name()) { some(folder) } else { none }
}

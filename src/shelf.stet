// The kept houses on disk. Each has a file of its own, and there's no index, so that nothing which
// happens to one house can touch another.
import bytes { Bytes }
import crc
import io { Folder }
import settings
import ./builder { Plan, Puzzle }
import ./game { Game, Visit }
import ./stamp { Stamp }
import ./stay { History, Stay }

pub data Address { plan: Plan, number: Int }

pub fn Address.title(self) -> Text { "{@plan.name} {@number}" }

pub fn Address.of(puzzle: Puzzle) -> Address {
  Address { plan: puzzle.plan, number: puzzle.number }
}

fn Address.file_name(self) -> Text { "{@plan.name}-{@number}" }

fn Address.of_file(name: Str) -> Address? {
  (size, some(number)) = name.cut('-') else return none
  address = Address { plan: try Plan.from_name(size), number: try number.to_int() }
  if address.file_name() == name { some(address) } else { none }
}

// A file has one of these, after its checksum. `touched` is when it was last opened or changed.
data Record { address: Address, touched: Moment, visit: Visit, history: History? = none }

Record is Bytes { is_saved = true }

// A file from before there were histories gets one that's its own, and is never after anything.
fn history_of(record: Record) -> History {
  record.history else History { first_kept: Stamp { started: record.touched } }
}

pub type Found = nothing | damaged | kept(Game, History)

pub data NowhereToSave {}

// Another window only holds a house's lock while it saves.
const time_for_lock = 1s

fn folder_path() -> Path {
  settings.path("XDG_STATE_HOME/odometer-house")
    else settings.path("HOME/.local/state/odometer-house")
    else fail NowhereToSave {}
}

// Replaces what's kept of this house. If the best that was there is lower, the game takes it on.
// Setting a visit aside sets `has_lost_visit`, even if the save then fails.
pub fn save(
  puzzle: Puzzle,
  edit played: Game,
  edit stay: Stay,
  edit has_lost_visit: Bool,
  touched: Moment,
) {
  claim before Folder.save(path: name) { name == Address.of(puzzle).file_name() }
  claim before Folder.rename_new(from: name) { name == Address.of(puzzle).file_name() }
  claim Folder.remove never called

  path = folder_path()
  io.make_private_folders(path)
  (folder, address) = (Folder.open_to_edit(path), Address.of(puzzle))
  _lock = lock(folder, address)
  now = Stamp.now()
  var history = History { first_kept: now }
  match look(folder, puzzle) {
    :nothing => {}
    :damaged => set_aside(folder, address)
    :kept(earlier, kept) => {
      played.take_best_of(earlier)
      if stay.may_replace(kept, now) {
        history.first_kept = kept.first_kept
      } else {
        set_aside(folder, address)
        has_lost_visit = true
      }
    }
  }

  write(folder, Record { address, touched, visit: played.visit(), history })
  stay = Stay { looked: now, seen: history }
}

// `has_failed` says that the disk couldn't be brought up to date.
pub data Opening { found: Found, has_failed: Bool }

// Returns what's kept of this house. That's marked as the latest opened, or set aside if it can't
// be read. A disk that can't be written still gives up its houses.
pub fn open(puzzle: Puzzle, now: Moment) -> Opening {
  claim before Folder.save(path: name) { name == Address.of(puzzle).file_name() }
  claim before Folder.rename_new(from: name) { name == Address.of(puzzle).file_name() }
  claim Folder.remove never called

  var found = Found.nothing
  address = Address.of(puzzle)
  {
    folder = folder_with(address) else return Opening { found, has_failed: false }
    held = some(lock(folder, address)) catch _ { none }
    found = look(folder, puzzle) catch _ { Found.damaged }
    if held is none { return Opening { found, has_failed: true } }
    match found {
      :nothing => {}
      :damaged => set_aside(folder, address)
      :kept(earlier, history) =>
        write(folder, Record { address, touched: now, visit: earlier.visit(), history })
    }
  } catch _ {
    return Opening { found, has_failed: true }
  }

  Opening { found, has_failed: false }
}

pub fn forget(puzzle: Puzzle) {
  claim before Folder.remove(path: name) { name == Address.of(puzzle).file_name() }
  claim before Folder.rename_new(from: name) { name == Address.of(puzzle).file_name() }
  claim Folder.save never called

  address = Address.of(puzzle)
  folder = folder_with(address) else return
  _lock = lock(folder, address)
  match look(folder, puzzle) {
    :nothing => {}
    :damaged => set_aside(folder, address)
    :kept(_, _) => folder.remove(address.file_name())
  }
}

pub data Entry { address: Address, touched: Moment }

// Passes over whatever is damaged or can't be read. It takes `peek` to tell whether a house fits.
pub fn latest_first() -> List<Entry> {
  folder = Folder.open_to_read(folder_path()) catch _ { return [] }
  names = folder.list_names() catch _ { return [] }
  var entries = names.filter_map(name => {
    address = try Address.of_file(name)
    record = try decode(folder.read(name) catch _ { return none }, address)
    Entry { address, touched: record.touched }
  })

  entries.sort_with((a, b) => a.touched > b.touched)
  entries
}

// Returns a kept house without opening it, or none if it can't be played.
pub fn peek(address: Address) -> Game? {
  puzzle = builder.build(address.plan, address.number)
  found = look(Folder.open_to_read(folder_path()), puzzle) catch _ { return none }
  if found is :kept(played, _) { some(played) } else { none }
}

// A damaged file counts too.
pub fn has_file(address: Address) -> Bool {
  (folder_with(address) catch _ { none }) is not none
}

// Returns the folder if this house has a file in it.
fn folder_with(address: Address) -> Folder? {
  folder = Folder.open_to_edit(folder_path()) catch io.Error { reason: :missing, .. } {
    return none
  }

  if folder.exists(address.file_name()) { some(folder) } else { none }
}

// Windows in one house take turns, so that neither loses the other's best. A save replaces the
// house's own file, so that can't be the lock.
fn lock(folder: Folder, address: Address) -> io.File {
  file = folder.open_to_write(".{address.file_name()}.lock", durable: false)
  file.lock(wait: time_for_lock)
  file
}

fn look(folder: Folder, puzzle: Puzzle) -> Found {
  address = Address.of(puzzle)
  contents = folder.read(address.file_name()) catch io.Error { reason: :missing, .. } {
    return :nothing
  }

  record = decode(contents, address) else return :damaged
  history = history_of(record)
  :kept(game.resume(puzzle.start, record.visit) else return :damaged, history)
}

fn decode(contents: [u8], address: Address) -> Record? {
  checksum = try contents.le32(0)
  if checksum != crc.crc32(0, contents[4..]) { return none }
  record = try bytes.try_decode<Record>(contents[4..])
  if record.address == address { some(record) } else { none }
}

fn encode(record: Record) -> List<u8> {
  body = bytes.encode(record)
  concat([crc.crc32(0, body).le_bytes(), body])
}

fn write(folder: Folder, record: Record) { folder.save(record.address.file_name(), encode(record)) }

// Moves a house's file to a name that's free, and that no house can have.
fn set_aside(folder: Folder, address: Address) {
  name = address.file_name()
  var count = 1
  while folder.exists("{name}.damaged-{count}") { count += 1 }
  folder.rename_new(name, "{name}.damaged-{count}")
}

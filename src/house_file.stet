// The file that a house is kept in: its format, and how it's read, written and set aside.
import bytes { Bytes }
import io { Folder }
import ./address { Address }
import ./builder { Puzzle }
import ./game { Game, Visit }
import ./order { Entry, Rank }
import ./seal { sealed, unsealed }
import ./stamp { Stamp }

// `first_kept` is when the house got its file, and a save that replaces the visit carries it over.
// `changed` is when the visit's latest change was made, which may be long before it was saved.
pub data History { first_kept: Stamp, changed: Stamp }

// A file has one of these, after its checksum. `touched_at` is when the house was last opened or
// changed.
pub data Record {
  address: Address,
  rank: Rank,
  visit: Visit,
  history: History? = none,
  touched_at: Stamp = Stamp {},
}

Record is Bytes {
  is_saved = true
  rank as "touched"
}

// A file from before there were histories gets one that's its own, and is never after anything.
fn history_of(record: Record) -> History {
  unknown = Stamp { started: record.rank }
  record.history else History { first_kept: unknown, changed: unknown }
}

fn encode(record: Record) -> List<u8> { sealed(bytes.encode(record)) }

// Returns none if the contents are damaged, or are another house's.
pub fn decode(contents: [u8], address: Address) -> Record? {
  record = try bytes.try_decode<Record>(try unsealed(contents))
  if record.address == address { some(record) } else { none }
}

pub type Found = nothing | damaged | kept(Game, History)

pub fn Found.history(self) -> History? {
  if self is :kept(_, history) { some(history) } else { none }
}

// A visit that doesn't fit its house counts as damaged, and so does anything but a plain file.
pub fn look(folder: Folder, puzzle: Puzzle) -> Found {
  address = Address.of(puzzle)
  contents = folder.read(address.file_name()) catch e {
    return match e.reason {
      :missing => :nothing
      :link | :is_folder | :not_file => :damaged
      else => fail e
    }
  }

  record = decode(contents, address) else return :damaged
  history = history_of(record)
  :kept(game.resume(puzzle.start, record.visit) else return :damaged, history)
}

pub fn write(folder: Folder, entry: Entry, take visit: Visit, history: History) {
  Entry { address, rank, touched_at } = entry
  folder.save(address.file_name(), encode(Record { address, rank, touched_at, visit, history }))
}

// Moves a house's file to a name that's free, and that no house can have.
pub fn set_aside(folder: Folder, address: Address) {
  name = address.file_name()
  var count = 1
  while folder.exists("{name}.damaged-{count}") { count += 1 }
  folder.rename_new(name, "{name}.damaged-{count}")
}

// The order of the visitors' book. There's no index, so each house's file has its own rank.
import bytes { Bytes }
import io { Folder }
import ./address { Address }
import ./house_file
import ./locks
import ./stamp { Stamp }

// A house's place in the book, where the highest comes first. It's drawn from the clock, but it
// doesn't say when anything happened, since it goes on rising if the clock is set back.
pub type Rank = Moment

pub const lowest_rank: Rank = Moment.epoch()

// `touched_at` is when the house was last opened or changed.
pub data Entry { address: Address, rank: Rank, touched_at: Stamp }

// Returns the latest first. It passes over whatever is damaged or can't be read.
pub fn entries_in(folder: Folder) -> List<Entry> {
  names = folder.list_names() catch _ { return [] }
  var entries = names.filter_map(name => {
    address = try Address.of_file(name)
    record = try house_file.decode(folder.read(name) catch _ { return none }, address)
    Entry { address, rank: record.rank, touched_at: record.touched_at }
  })

  entries.sort_with((a, b) => (a.rank, a.touched_at.uptime) > (b.rank, b.touched_at.uptime))
  entries
}

// Reading every house would be too slow for each step, so the windows note the highest rank that
// they've given out, in a lock file of its own.
data Latest { rank: Rank }

Latest is Bytes {
  is_saved = true
  rank as "touched"
}

// Puts a house at the head of the book. `top_rank` is the highest that this window has read from
// the houses' files, which covers a note that's out of date after a power cut.
pub fn latest_entry(folder: Folder, address: Address, touched_at: Stamp, top_rank: Rank) -> Entry {
  held = locks.try_lock(folder, "latest")
  noted = if held is some(file) { noted_rank(file) } else { none }
  highest = noted else entries_in(folder).first()?.rank else top_rank
  rank = max(Clock.now(), max(highest, top_rank) + 1us)

  // The order isn't worth failing a save for.
  if held is some(file) {
    locks.write_note(file, bytes.encode(Latest { rank })) catch _ {}
  }

  Entry { address, rank, touched_at }
}

fn noted_rank(held: io.File) -> Rank? {
  note = locks.read_note(held) catch _ { none }
  bytes.try_decode<Latest>(try note)?.rank
}

// Puts a change that's saved late behind every house that has been opened or changed since it was
// made. It shares a rank with the last of those, and its stamp breaks the tie.
pub fn late_entry(folder: Folder, address: Address, made: Stamp, top_rank: Rank) -> Entry {
  entries = entries_in(folder)
  now = Stamp.now()
  since = entries.filter(entry => entry.touched_at.is_between(made, now))
  if since.first_where(entry => entry.address == address) is some(own) { return own }
  next = since.last() else return latest_entry(folder, address, made, top_rank)
  Entry { address, rank: next.rank, touched_at: made }
}

// One window's stay in a house, and how that's settled with what other windows have done there.
import ./forgetting { Forgetting }
import ./game { Game }
import ./house_file { Found, History }
import ./stamp { Stamp }

pub data Stay {
  // When the window last opened or saved the house.
  synced_at: Stamp = Stamp {},
  // The history of the kept visit that the window's game comes from, if it comes from one.
  known_history: History? = none,
  // When it made each change since. Any of them may be on the disk, as a save can fail at its end.
  unsaved: List<Stamp> = [],
}

// A window may only replace a file that it has read, or one that wasn't yet there to be read.
pub fn Stay.may_replace(self, kept: History, now: Stamp) -> Bool {
  @known_history?.first_kept == kept.first_kept or kept.first_kept.is_between(@synced_at, now)
}

// Drops the unsaved changes if another window has forgotten or changed the house. After a change,
// what's left to save is that window's visit, with the lower best.
pub fn Stay.give_way(edit self, edit played: Game, found: Found, latest: Forgetting?, now: Stamp) {
  if latest is some(forgotten) and @is_ended_by(forgotten, found.history(), now) {
    @unsaved.clear()
  } else if found is :kept(theirs, history) and @is_overtaken(history, now) {
    mine = replace(edit played, theirs)
    played.take_best_of(mine)
    (@known_history, @unsaved) = (history, [history.changed])
  }
}

// Returns whether another window has changed the house since this one synced. If that can't be
// told, the answer is the one that spares the kept visit: it wins, or else it will be set aside.
fn Stay.is_overtaken(self, kept: History, now: Stamp) -> Bool {
  if @known_history == kept or @unsaved.has(kept.changed) { return false }
  if @may_replace(kept, now) {
    not kept.changed.is_before(@synced_at)
  } else {
    kept.changed.is_between(@synced_at, now)
  }
}

// Returns whether this forgetting came after the window synced. `kept` is what's there now.
fn Stay.is_ended_by(self, forgetting: Forgetting, kept: History?, now: Stamp) -> Bool {
  if forgetting.at.is_between(@synced_at, now) { return true }
  known = @known_history else return false
  forgetting.first_kept == known.first_kept and kept?.first_kept != known.first_kept
}

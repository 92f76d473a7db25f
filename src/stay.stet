// One window's stay in a house, and what that lets it do to the house's file.
import ./forgetting { Forgetting }
import ./house_file { History }
import ./stamp { Stamp }

pub data Stay {
  // When the window last opened or saved the house, and what was kept then.
  looked: Stamp = Stamp {},
  seen: History? = none,
  // When it made each change since. Any of them may be on the disk, as a save can fail at its end.
  unsaved: List<Stamp> = [],
}

// A window may only replace a file that it has read, or one that wasn't yet there to be read.
pub fn Stay.may_replace(self, kept: History, now: Stamp) -> Bool {
  @seen?.first_kept == kept.first_kept or kept.first_kept.is_between(@looked, now)
}

// Returns whether another window has changed the house since this one looked. If that can't be
// told, the answer is the one that spares the kept visit: it wins, or else it will be set aside.
pub fn Stay.is_overtaken(self, kept: History, now: Stamp) -> Bool {
  if @seen == kept or @unsaved.has(kept.changed) { return false }
  if @may_replace(kept, now) {
    not kept.changed.is_before(@looked)
  } else {
    kept.changed.is_between(@looked, now)
  }
}

// Returns whether this forgetting came after the window looked. `kept` is what's there now.
pub fn Stay.is_ended_by(self, forgetting: Forgetting, kept: History?, now: Stamp) -> Bool {
  if forgetting.at.is_between(@looked, now) { return true }
  seen = @seen else return false
  forgetting.first_kept == seen.first_kept and kept?.first_kept != seen.first_kept
}

// One window's stay in a house, and what that lets it do to the house's file.
import ./stamp { Stamp }

// `first_kept` is when the house got its file. A save that replaces the visit carries it over.
pub data History { first_kept: Stamp }

// `looked` is when the window last opened or saved the house, and `seen` is what was kept then.
pub data Stay { looked: Stamp = Stamp {}, seen: History? = none }

// A window may only replace a file that it has read, or one that wasn't yet there to be read.
pub fn Stay.may_replace(self, kept: History, now: Stamp) -> Bool {
  @seen?.first_kept == kept.first_kept or kept.first_kept.is_between(@looked, now)
}

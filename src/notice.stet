// When the words under the map begin with "Your last visit couldn't be read.".

// Whether the notice shows, and if so, whether opening or saving set the visit aside.
pub type Notice = hidden | from_opening | from_saving

pub type Event =
  // Opening a house set its damaged file aside.
  | opened_damaged
  // A save set aside a visit that this window hadn't read.
  | saved_over_unread
  // The player asked for a step, a redo, a restart or a tip, whatever came of it.
  | played
  // The player asked to wind back, even with no step on the trail.
  | wound_back
  // The player is leaving the house, or has forgotten it.
  | left

// Sheets, and entering a house, aren't events. So a notice from the save on leaving one house shows
// in the next.
table after(notice: Notice, event: Event) -> Notice {
  _             | :opened_damaged                 => :from_opening
  _             | :saved_over_unread              => :from_saving
  :from_opening | :wound_back                     => :from_opening
  _             | :played or :wound_back or :left => :hidden
}

pub fn Notice.follow(edit self, event: Event) { self = after(self, event) }

pub fn Notice.put_before(self, take words: Text) -> Text {
  if self is :hidden { words } else { "Your last visit couldn't be read. {words}" }
}

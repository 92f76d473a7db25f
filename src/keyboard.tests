// What a terminal sends for each key, written out apart from the view's own table.
import ./room { Side }

pub const page_up = "\x1b[5~"
pub const page_down = "\x1b[6~"

pub table key_for(side: Side) -> Str {
  :north => "k"
  :east  => "l"
  :south => "j"
  :west  => "h"
}

pub table arrow_for(side: Side) -> Str {
  :north => "\x1b[A"
  :east  => "\x1b[C"
  :south => "\x1b[B"
  :west  => "\x1b[D"
}

pub fn sides_of(keys: Str) -> List<Side> {
  keys.char_list().map(key => {
    Side.all.first_where(side => key_for(side) == "{key}") else panic("{key} doesn't walk")
  })
}

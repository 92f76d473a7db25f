// Draws the map. Each room comes from its tile, and not from the house as it really is.
import extra/tui { Frame, Style }
import ./game { Game }
import ./house { House }
import ./odometer { Dial }
import ./room { Room, Side }
import ./tile { Standing, Tile }

const room_width = 11
pub const room_height = 5

pub const player_style = Style { color: :yellow, bold: true }
pub const notebook_style = Style { color: :magenta, bold: true }
pub const faded_style = Style { dim: true }
pub const link_style = Style { color: :cyan }
pub const suspect_style = Style { color: :yellow }
const open_style = Style { color: :green, bold: true }
const shut_style = Style { color: :red }
const rumble_style = Style { color: :yellow, reverse: true }
const roof_style = Style { color: :red, dim: true }

type Drawing = [Str; room_height]

const plain_walls: Drawing = [
  "╭─────────╮", "│         │", "│         │", "│         │", "╰─────────╯",
]

const unseen_walls: Drawing = [
  "· · · · · ·", "           ", "·         ·", "           ", "· · · · · ·",
]

// The middle of a side's wall, as a column and a row of the room.
table doorway(side: Side) -> (Int, Int) {
  :north => (5, 0)
  :east  => (10, 2)
  :south => (5, 4)
  :west  => (0, 2)
}

table arrow(side: Side) -> Str {
  :north => "↑"
  :east  => "→"
  :south => "↓"
  :west  => "←"
}

// The columns and rows that the whole map takes.
pub fn size(house: House) -> (Size, Size) {
  var columns = 0, rows = 0
  for each in house.rooms {
    columns = max(columns, (each.place.column + 1) * room_width)
    rows = max(rows, (each.place.row + 1) * room_height)
  }

  (columns, rows)
}

// If the map doesn't fit, it scrolls to keep the player in view. `rumbling` is a room that's
// turning, and every room that might be that one lights up.
pub fn draw(edit frame: Frame, game: Game, rumbling: Size? = none) {
  var map = Frame.new(size(game.house))
  draw_roof(edit map)
  for index, each in game.house.rooms {
    (column, row) = (each.place.column * room_width, each.place.row * room_height)
    is_lit = rumbling is some(turned) and game.chart.sounds_like(game.house, turned, index)
    var picture = room_picture(Tile(game, index), is_lit)
    if index == game.house.player { draw_player(edit picture, game.house) }
    map.put_frame(column, row, picture)
  }

  here = game.house.rooms[game.house.player].place
  left = scroll(here.column * room_width + room_width / 2, map.columns, frame.columns)
  top = scroll(here.row * room_height + room_height / 2, map.rows, frame.rows)
  for row, runs in map.runs() {
    // `put_row` would drop the blanks at the end of a row, which show in a room that's lit.
    var column = -left
    for run in runs {
      frame.put(column, row - top, run.text, run.style)
      column += tui.display_width(run.text)
    }
  }
}

fn scroll(focus: Int, content: Size, window: Size) -> Int {
  (focus - window / 2).clamp(0, max(content - window, 0))
}

fn draw_roof(edit map: Frame) {
  for inset in 0..3 {
    tiles = "/" + "░".repeat(map.columns - 2 * inset - 2) + `\`
    map.put(inset, room_height - 1 - inset, tiles, roof_style)
  }
}

fn room_picture(shown: Tile, is_lit: Bool) -> Frame {
  style = if is_lit { rumble_style } else { room_style(shown.standing) }
  var picture = Frame.new((room_width, room_height))
  if shown.interior is some(interior) {
    draw_walls(edit picture, interior.room, interior.dial, style)
    if shown.name is not :attic { picture.put(2, 3, pips(interior.dial), style) }
    if interior.has_notebook { picture.put(5, 2, "■", notebook_style) }
  } else {
    for row, line in unseen_walls { picture.put(0, row, line, style) }
  }

  picture.put((room_width - shown.name.title.size) / 2, 1, shown.name.title, style)
  draw_clues(edit picture, shown)
  picture
}

table room_style(standing: Standing) -> Style {
  :here                  => player_style
  :traced                => link_style
  :in_sight              => Style {}
  :unseen or :remembered => faded_style
}

fn pips(dial: Dial) -> Text { "●".repeat(dial) + "○".repeat(3 - dial) }

fn draw_walls(edit picture: Frame, shown: Room, dial: Dial, style: Style) {
  for row, line in plain_walls { picture.put(0, row, line, style) }
  for side in Side.all {
    if not shown.has_door(side, dial) { continue }
    (column, row) = doorway(side)
    if side is :north | :south {
      picture.put(column - 2, row, "┤   ├", style)
    } else {
      for offset, jamb in ["┴", " ", "┬"] { picture.put(column, row - 1 + offset, jamb, style) }
    }
  }
}

fn draw_clues(edit picture: Frame, shown: Tile) {
  if shown.is_suspect { picture.put(7, 2, "?", suspect_style) }
  match shown.shaft {
    :unheard => {}
    :no_shaft => picture.put(6, 3, "→×", faded_style)
    :drives(name) => picture.put(6, 3, "→{name.short()}", link_style)
    :in_doubt => picture.put(6, 3, "→?", suspect_style)
  }
}

// The player can try each door of their own room, so these marks are never out of date.
fn draw_player(edit picture: Frame, house: House) {
  picture.put(5, 2, "@", player_style)
  if house.is_won() { return }
  for side in Side.all {
    (column, row) = doorway(side)
    match house.way(side) {
      :open(_) => picture.put(column, row, arrow(side), open_style)
      :shut(:no_door) => {}
      :shut(:outside | :blocked | :locked) => picture.put(column, row, "×", shut_style)
    }
  }
}

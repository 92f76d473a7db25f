// Three windows play three houses at random, while the folder comes and goes, the clock is set and
// the machine is restarted. A diary says what should then be kept. It knows the true order of
// events, and has to stay apart from the code that works that out from the clocks.
import io
import random
import system { FakeDisk }
import ./address { Address }
import ./game { Game, Visit }
import ./keyboard { key_for, sides_of }
import ./room { Side }
import ./shelf
import ./sittings {
  Machine, StandIn, Window, at_home, block, home, mend, names_set_aside, sitting, unread,
}

with Env = at_home(), Clock = Machine {}, Fs, Disk, FileInfo, FileControl = FakeDisk.new()

// Times count the acts so far, and a house is a cottage's number. A change that's tried again is
// written later than it was made.
data Kept { visit: Visit, since: Int, changed: Int, written: Int }

// `looked` is when the window last opened or saved the house.
data Stay { house: Int, opened: Int, is_new: Bool, looked: Int, unsaved: Int? = none }

data Seat { window: Window, stay: Stay }

data Diary {
  time: Int = 0,
  kept: Map<Int, Kept> = Map(),
  forgotten: Map<Int, Int> = Map(),
  // When each house was last opened or changed.
  touched: Map<Int, Int> = Map(),
  set_aside: List<List<u8>> = [],
  is_blocked: Bool = false,
  // The clock is set at most once between restarts, since after that the order can't be told.
  clock_set: Int? = none,
}

fn with_lower_best(take visit: Visit, other: Visit) -> Visit {
  bests = [visit.best, other.best].filter_map(best => best)
  Visit { ..visit, best: bests.min_by(best => best.size) }
}

fn Diary.open(edit self, house: Int) -> Stay {
  is_new = @is_blocked or not @kept.has(house)
  if not is_new { @touch(house, @time) }
  Stay { house, opened: @time, is_new, looked: @time }
}

fn Diary.touch(edit self, house: Int, time: Int) {
  @touched[house] = max(@touched.get(house) else 0, time)
}

fn has_not_read(stay: Stay, kept: Kept) -> Bool { stay.is_new and kept.since < stay.opened }

// Returns whether a visit is set aside.
fn Diary.save(edit self, edit stay: Stay, visit: Visit, changed: Int) -> Bool {
  stay.unsaved = changed
  if @is_blocked { return false }
  var kept = Kept { visit, since: @time, changed, written: @time }, is_unread = false
  if @kept.get(stay.house) is some(earlier) {
    kept.visit = with_lower_best(visit, earlier.visit)
    is_unread = has_not_read(stay, earlier)
    if is_unread {
      @set_aside.push(io.read("{home}/cottage-{stay.house}"))
    } else {
      kept.since = earlier.since
    }
  }

  @kept[stay.house] = kept
  @touch(stay.house, changed)
  (stay.looked, stay.unsaved) = (@time, none)
  is_unread
}

fn Diary.was_forgotten(self, stay: Stay) -> Bool {
  @forgotten.get(stay.house) is some(time) and time > stay.looked
}

// Returns whether a visit is set aside.
fn Diary.try_again(edit self, edit stay: Stay, visit: Visit) -> Bool {
  changed = stay.unsaved else return false
  if @is_blocked or @was_forgotten(stay) { return false }
  if edit @kept.get(stay.house) is some(kept) {
    // A change that was written late can't be placed if the clock has been set since it was made.
    is_in_doubt = @clock_set is some(set) and kept.changed < set < stay.looked < kept.written
    if kept.changed > stay.looked or (is_in_doubt and not has_not_read(stay, kept)) {
      kept.visit = with_lower_best(kept.visit, visit)
      @touch(stay.house, changed)
      return false
    }
  }

  @save(edit stay, visit, changed)
}

fn Diary.expect_on_disk(self) {
  if @is_blocked { return }
  for house in 1..=3 {
    expect shelf.peek(Address { plan: :cottage, number: house })?.visit() == @kept.get(house)?.visit
  }

  expect shelf.latest_first().map(entry => entry.address.number)
    == @kept.keys().sorted_by(house => -(@touched.get(house) else 0))

  expect names_set_aside().map(name => io.read("{home}/{name}")).sorted() == @set_aside.sorted()
}

fn expect_told(window: Window, is_unread: Bool) { expect window.shows(unread) == is_unread }

// Takes a step, or winds one back if there's no way on.
fn move(edit diary: Diary, edit seat: Seat, sides: [Side]) {
  var played = copy seat.window.state.game
  side = sides.first_where(side => not played.house.is_won() and played.house.way(side) is :open(_))
  if side is some(way) { played.walk(way) } else { played.wind_back() }
  is_unread = diary.save(edit seat.stay, played.visit(), diary.time)
  seat.window.play(if side is some(way) { key_for(way) } else { "u" })
  expect_told(seat.window, is_unread)
  expect seat.window.shows("Not saved") == diary.is_blocked
}

// The first cottage has ways up of 8, 10 and 14 steps. Only the last step is a key, to save time.
fn win(edit diary: Diary, edit seat: Seat, edit rng: random.Rng) {
  keys = ["lhlhhklk", "lkjhlhhklk", "lkjhlkjkjhhklk"][rng.below(3)]
  way = if seat.stay.house == 1 { sides_of(keys) } else { copy seat.window.state.puzzle.tour }

  seat.window.state.game.restart()
  for side in way[..way.size - 1] { seat.window.state.game.walk(side) }
  move(edit diary, edit seat, way.last_items(1))
}

// Opens the book at this house, or returns false if it isn't listed.
fn select(edit window: Window, house: Int) -> Bool {
  window.press("v")
  at = window.state.book.houses.find(Address { plan: :cottage, number: house })
  window.press(if at is some(row) { "j".repeat(row) } else { " " })
  at is not none
}

fn leave(edit diary: Diary, edit seat: Seat, keys: Str) {
  (visit, stay) = (seat.window.state.game.visit(), seat.stay)
  is_unread = diary.try_again(edit seat.stay, visit)
  seat.window.press(keys)
  if not seat.window.session.has_quit() { expect_told(seat.window, is_unread) }

  // Whatever else the diary says, a best that I had is only lost by forgetting its house.
  if visit.best is some(best) and not diary.is_blocked and not diary.was_forgotten(stay) {
    kept = shelf.peek(Address { plan: :cottage, number: stay.house })
    expect kept?.best is some(survivor) and survivor.size <= best.size
  }
}

fn choose(edit diary: Diary, edit seat: Seat, house: Int) {
  if not select(edit seat.window, house) { return }
  leave(edit diary, edit seat, "\r")
  seat.stay = diary.open(house)
  expect seat.window.state.game.visit() == diary.kept.get(house)?.visit
  expect not seat.window.shows("Not saved")
}

fn forget(edit diary: Diary, edit seat: Seat, house: Int) {
  if not select(edit seat.window, house) { return }
  seat.window.press("xy ")
  _ = diary.kept.swap_remove(house)
  _ = diary.touched.swap_remove(house)
  diary.forgotten[house] = diary.time
  if seat.stay.house == house { seat.stay = diary.open(house) }
}

fn start(edit diary: Diary, house: Int) -> Seat {
  Seat { stay: diary.open(house), window: sitting(:cottage, house) }
}

fn start_without_folder(edit diary: Diary, house: Int, stand_in: StandIn) -> Seat {
  block(stand_in)
  diary.is_blocked = true
  seat = start(edit diary, house)
  mend()
  diary.is_blocked = false
  seat
}

table Act         | weight: F64 {
  move            | 6.0
  win             | 3.0
  choose          | 3.0
  forget          | 1.0
  leave           | 2.5
  kill            | 0.5
  block_or_mend   | 4.0
  set_clock       | 1.0
  restart_machine | 0.3
}

test "what's kept follows the true order of events" (seed: Int) {
  set_time_limit(120s)
  io.make_private_folders(home)
  var diary = Diary {}, rng = random.new(seed)
  var seats: List<Seat?> = [none, none, none]
  for time in 1..=80 {
    diary.time = time
    (at, house) = (rng.below(seats.size), [1, 1, 1, 1, 2, 3][rng.below(6)])
    edit seat = seats[at] else {
      seats[at] = if not diary.is_blocked and rng.chance(0.2) {
        start_without_folder(edit diary, house, StandIn.all[rng.below(3)])
      } else {
        start(edit diary, house)
      }

      continue
    }

    match Act.all[rng.weighted(Act.all.map(act => act.weight)) else panic("acts have weights")] {
      :move => move(edit diary, edit seat, rng.sample(Side.all, 4))
      :win => win(edit diary, edit seat, edit rng)
      :choose => choose(edit diary, edit seat, house)
      :forget => forget(edit diary, edit seat, house)
      :leave => {
        leave(edit diary, edit seat, ["q", "?q", "vq", "n1"][rng.below(4)])
        seats[at] = none
      }
      :kill => seats[at] = none
      :block_or_mend => {
        if diary.is_blocked { mend() } else { block() }
        diary.is_blocked = not diary.is_blocked
      }
      :set_clock => if diary.clock_set is none {
        Clock.wall += if rng.chance(0.5) { 1h } else { -1h }
        diary.clock_set = time
      }
      :restart_machine => {
        for edit each in seats { each = none }
        Clock.restart()
        diary.clock_set = none
      }
    }

    diary.expect_on_disk()
  }
}

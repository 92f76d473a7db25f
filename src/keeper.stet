// Does what the interface asks of the shelf. No trouble with the disk gets past here, so play goes
// on.
import ./address { Address }
import ./app { App, Errand }
import ./book { Book, Line }
import ./builder { Plan }
import ./order { Entry }
import ./shelf { Saving }
import ./stamp { Stamp }

// Opens the house that the command line asks for. The help only opens in one that's new.
pub fn start(size: Plan?, number: Int?) -> App {
  entries = shelf.latest_first()
  address = if size is some(plan) {
    Address { plan, number: number else unkept_number(plan) }
  } else {
    latest_that_fits(entries) else Address { plan: :cottage, number: unkept_number(:cottage) }
  }

  var state = App(address.plan, address.number)
  catch_up(edit state, entries)
  enter(edit state, address)
  if state.game.news is not :returned { state.sheet = :help }
  state
}

// Call this after each pass of the view, so that a change is saved before it's drawn.
pub fn attend(edit state: App) {
  if state.errand.take() is some(errand) { run_errand(edit state, errand) }
  if state.sheet is :book { fill_in(edit state.book) }
}

fn run_errand(edit state: App, errand: Errand) {
  match errand {
    :save => save(edit state)
    :new_house(plan) => {
      leave(edit state)
      enter(edit state, Address { plan, number: unkept_number(plan) })
    }
    :open_book => open_book(edit state)
    :return_to(address) => return_to(edit state, address)
    :forget(address) => forget(edit state, address)
    :quit => leave(edit state)
  }
}

fn open_book(edit state: App) {
  entries = shelf.latest_first()
  catch_up(edit state, entries)
  state.book = Book { houses: entries.map(entry => entry.address) }
  state.sheet = :book
}

fn fill_in(edit open: Book) {
  while open.blank_in_view() is some(address) {
    if shelf.peek(address) is some(kept) {
      open.lines[address] = Line(kept)
    } else {
      open.strike_out(address)
    }
  }
}

fn forget(edit state: App, address: Address) {
  state.sheet = :book
  puzzle = builder.build(address.plan, address.number)
  shelf.forget(puzzle) catch _ {
    state.has_save_failed = true
    return
  }

  state.book.strike_out(address)
  if address == Address.of(state.puzzle) {
    state.start_afresh(puzzle, Stamp.now())
    state.notice.follow(:left)
  }
}

// The player stays with a change that still can't be saved, since what's kept is older.
fn return_to(edit state: App, address: Address) {
  leave(edit state)
  if address == Address.of(state.puzzle) and not state.stay.unsaved.is_empty() {
    state.game.come_back()
  } else {
    enter(edit state, address)
  }
}

fn latest_that_fits(entries: [Entry]) -> Address? {
  entries.first_where(entry => shelf.peek(entry.address) is not none)?.address
}

// Returns a short number, which is easy to pass on to a friend.
fn unkept_number(plan: Plan) -> Int {
  var number = 1 + Random.below(99_999)
  while shelf.has_file(Address { plan, number }) { number += 1 }
  number
}

// What's touched next has to come after all of these, even if the clock has been set back.
fn catch_up(edit state: App, entries: [Entry]) {
  if entries.first() is some(latest) { state.top_rank = max(state.top_rank, latest.rank) }
}

fn enter(edit state: App, address: Address) {
  state.start_afresh(builder.build(address.plan, address.number), Stamp.now())
  opening = shelf.open(state.puzzle, state.top_rank)
  if opening.has_failed { state.has_save_failed = true }
  match opening.found {
    :nothing => {}
    :damaged => state.notice.follow(:opened_damaged)
    :kept(kept, history) => {
      state.game = kept
      state.stay.known_history = history
      state.has_save_failed = opening.has_failed
    }
  }
}

fn save(edit state: App) {
  saving = shelf.save(state.puzzle, edit state.game, edit state.stay, state.top_rank)
  report(edit state, saving)
}

// If this sets a visit aside, the words in the next house say so.
fn leave(edit state: App) {
  state.notice.follow(:left)
  if state.stay.unsaved.is_empty() { return }
  saving = shelf.save_again(state.puzzle, edit state.game, edit state.stay, state.top_rank)
  report(edit state, saving)
}

fn report(edit state: App, saving: Saving) {
  state.has_save_failed = saving.failure is not none
  if saving.has_lost_visit { state.notice.follow(:saved_over_unread) }
}

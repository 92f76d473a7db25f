import system { FakeDisk }
import tasks
import ./builder { Plan }
import ./game { Visit }
import ./keyboard { sides_of }
import ./model
import ./sittings { at_home, home, keep }

with Env = at_home(), Fs, Disk, FileInfo, FileControl = FakeDisk.new()

fn cottage(number: Int = 1) -> Puzzle { builder.build(:cottage, number) }

fn walked(puzzle: Puzzle, keys: Str) -> Game {
  var played = Game(puzzle.start)
  for side in sides_of(keys) { played.walk(side) }
  played
}

fn save_walk(puzzle: Puzzle, keys: Str) { keep(puzzle, walked(puzzle, keys)) }

fn kept_visit(puzzle: Puzzle) -> Visit? {
  if open(puzzle, Clock.now()).found is :kept(played, _) { some(played.visit()) } else { none }
}

test "a house comes back as it was saved" (plan: Plan, number: Int) {
  puzzle = builder.build(plan, number)
  expect open(puzzle, Clock.now()) == Opening { found: :nothing, has_failed: false }
  expect Fs.files.is_empty()

  var played = Game(puzzle.start)
  for move in model.wander(puzzle, number) { model.play(edit played, move) }
  keep(puzzle, played)
  expect kept_visit(puzzle) == played.visit()
}

test "houses go under XDG_STATE_HOME, unless that's empty" {
  Env.vars["XDG_STATE_HOME"] = "/state"
  save_walk(cottage(), "l")
  expect io.exists("/state/odometer-house/cottage-1") and not io.exists(home)

  Env.vars["XDG_STATE_HOME"] = ""
  save_walk(cottage(), "l")
  expect io.exists("{home}/cottage-1")
}

test "the later save wins whole, except that the lower best survives" {
  for keys in ["lkjhlhhklk", "lhlhhklk", "lkjhlkjkjhhklk", "l"] { save_walk(cottage(), keys) }
  expect kept_visit(cottage())
    == Visit { ..walked(cottage(), "l").visit(), best: walked(cottage(), "lhlhhklk").best }
}

test "windows that save at the same time lose no best, and no other house" {
  windows = [(1, "lkjhlhhklk"), (1, "lhlhhklk"), (1, "l"), (2, "")]
  simulate(only: [], () => {
    _ = tasks.map(windows, ((number, keys)) => save_walk(cottage(number), keys))
  })

  expect kept_visit(cottage())?.best == walked(cottage(), "lhlhhklk").best
  expect kept_visit(cottage(2)) == walked(cottage(2), "").visit()
}

test "windows that save at the same time all go ahead of a house from a fast clock" {
  save_walk(cottage(9), "")
  _ = open(cottage(9), Clock.now() + 1h)
  simulate(only: [], () => {
    _ = tasks.map([1, 2, 3], number => save_walk(cottage(number), ""))
  })

  entries = latest_first()
  expect entries[3].address.number == 9 and Set.of(entries.map(entry => entry.rank)).size == 4
}

test "any byte of a house's file that's changed or cut off is noticed" {
  save_walk(cottage(), "lhlhhklk")
  (contents, address) = (io.read("{home}/cottage-1"), Address.of(cottage()))
  expect house_file.decode(contents, address) is not none
  for at in 0..contents.size {
    var changed = copy contents
    changed[at] ^= 1
    expect house_file.decode(changed, address) is none
      and house_file.decode(contents[..at], address) is none
  }
}

test "a file that's damaged or doesn't fit is set aside, and never overwritten" {
  save_walk(cottage(2), "")
  another = io.read("{home}/cottage-2")
  house_file.write(
    Folder.open_to_edit(home),
    Entry { address: Address.of(cottage()), rank: Clock.now(), touched_at: Stamp {} },
    Visit { ..walked(cottage(), "").visit(), trail: [:east, :east, :east] },
    History { first_kept: Stamp {}, changed: Stamp {} },
  )

  misfit = io.read("{home}/cottage-1")
  damage = [List<u8>(), another, misfit]
  is_met_by_save = each(false, true)
  for contents in damage {
    io.save("{home}/cottage-1", contents)
    if not is_met_by_save {
      expect open(cottage(), Clock.now()) == Opening { found: :damaged, has_failed: false }
      expect open(cottage(), Clock.now()).found is :nothing
    }

    save_walk(cottage(), "l")
    expect kept_visit(cottage()) == walked(cottage(), "l").visit()
  }

  for at, contents in damage {
    expect io.read("{home}/cottage-1.damaged-{at + 1}") == contents
  }

  expect io.read("{home}/cottage-2") == another
}

test "a folder in a house's place is set aside" {
  io.make_folders("{home}/cottage-1")
  expect open(cottage(), Clock.now()) == Opening { found: :damaged, has_failed: false }
  expect save_walk(cottage(), "l") succeeds
}

test "a full disk fails a save, and still gives up its houses" {
  save_walk(cottage(), "l")
  Fs.free_bytes = 0
  expect save_walk(cottage(), "lh") fails io.Error { reason: :full, .. }
  expect open(cottage(), Clock.now()).has_failed
  expect kept_visit(cottage()) == walked(cottage(), "l").visit()
}

test "a window that's stuck in one house doesn't hold up another" {
  save_walk(cottage(), "l")
  _stuck = locks.lock(Folder.open_to_edit(home), "cottage-1")
  expect save_walk(cottage(2), "") succeeds
  expect save_walk(cottage(), "lh") fails io.Error { reason: :busy, .. }
  expect kept_visit(cottage()) == walked(cottage(), "l").visit()
}

test "a power cut during a save leaves the house as it was before or after" {
  save_walk(cottage(), "l")
  Disk.power_loss_after = each(0..10)
  save_walk(cottage(), "lh") catch _ {}
  Disk.restart(each(0..4))
  expect ["l", "lh"].any(keys => kept_visit(cottage()) == walked(cottage(), keys).visit())
}

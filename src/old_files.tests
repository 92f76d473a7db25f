// Files that earlier builds wrote, byte for byte. They all have to go on opening.
import codec
import io
import system { FakeDisk }
import ./game
import ./sittings { Machine, at_home, home, launch, names_set_aside, sitting }

with Env = at_home(), Clock = Machine {}, Fs, Disk, FileInfo, FileControl = FakeDisk.new()

fn put_file(name: Str, hex: Str) {
  io.make_private_folders(home)
  io.save("{home}/{name}", codec.from_hex(hex) else panic("it's hex"))
}

// What the program saved of villa 13 after `kllu`, before it kept the steps ahead.
const kept_without_ahead =
  "bde64e2c8339054c0ad17382766bd9700dc05a2784e2063814161f0920820cb842f46a03"
    + "01010100e002e0e0036ac1fc1943010207c07607c07607c07607c07607c07607c07607c07607c07607c07607"
    + "e062c0eb49c06f72601ee76e1163a36406"

test "a house that was kept without the steps ahead still opens, and has none" {
  put_file("villa-13", kept_without_ahead)
  kept = launch().state.game.visit()
  io.remove("{home}/villa-13")
  expect kept == game.Visit { ..sitting(:villa, 13, "kllu").state.game.visit(), ahead: [] }
}

test "a house that was kept without a history is only played over by a window that has read it" {
  var unaware = sitting(:villa, 13)
  put_file("villa-13", kept_without_ahead)
  contents = io.read("{home}/villa-13")
  if each(false, true) {
    unaware.play("k")
    expect io.read("{home}/villa-13.damaged-1") == contents
  } else {
    expect sitting(:villa, 13, "l").shows("Steps      00003")
    expect not io.exists("{home}/villa-13.damaged-1")
  }
}

// What the program saved once it kept histories: villa 13 after `kll`, then villa 30 after `lu`,
// and then cottage 1 after `lhlhhklkuu`.
const kept_villa_13 =
  "da0ddc168539054c0ad173aecb57ef82766bd9700dc05a2785e2063814161f09202aaf820cb842f46a000101"
    + "0100e002e0e0036ac1fc1943010207c07607c07607c07607c07607c07607c07607c07607c07607c07607e063"
    + "c0eb49c06f72c06f7260601e35ccc3d3a4640682b2aed7d3821c00c7db1b0fa5b61d1e04250db6a46406821c"
    + "00c7db1be76db31d1e05250db6a46406821c00c7db1b0fa5b61d1e04250db6a46406"

const kept_villa_30 =
  "dc26eb8d8539054c0ad173aecb57ef82766bd970181ec05a2785e2063814161f09202aaf820cb842f46ae001"
    + "e0000302e00103006ac07607c07607c07607c07607c07607c07607c07607c07607c07607c07607e060610761"
    + "c06f721e486eded3a4640682b2aed7d3821c00c7db1b2745d11d1e05250db6a46406821c00c7db1b029fcf1d"
    + "1e05250db6a46406821c00c7db1b2745d11d1e05250db6a46406"

const kept_cottage_1 =
  "8abcb6868539054c0ad173aecb57ef82766bd97001c0deb285e2063814161f09202aaf820cb842f467030302"
    + "0202020367c1fc194101c1fc194102c0ea71c07607c07607c07607c0760768c06f72c047a3c06f72c047a3c0"
    + "47a3c0eb49c06f72c0eb4966c06f72c047a3c06f72c047a3c047a3c0eb4962050062c0eb49c06f721e349006"
    + "d4a4640682b2aed7d3821c00c7db1bf968f91d1e05250db6a46406821c00c7db1bfc5fea1d1e05250db6a464"
    + "06821c00c7db1bf968f91d1e05250db6a46406"

test "houses that were kept with their histories still open, in the same order" {
  put_file("villa-13", kept_villa_13)
  put_file("villa-30", kept_villa_30)
  put_file("cottage-1", kept_cottage_1)
  put_file(".latest.lock", "8bd19b9c81d1731e349006d4a46406")
  var window = launch()
  expect window.house_name() == "cottage 1" and window.shows("Steps      00006")
  expect window.shows("Best       00008") and window.shows("Ahead      00002")

  window.press("v")
  expect window.state.book.houses.map(address => address.title())
    == ["cottage 1", "villa 30", "villa 13"]
  window.press(" l")
  expect window.shows("Steps      00007") and not window.shows("couldn't be read")
  expect names_set_aside().is_empty()
}

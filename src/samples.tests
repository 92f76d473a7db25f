// A house that's small enough to follow by hand. The Kitchen drives the Library, which drives the
// Stair. All but the Stair and the Attic have four doors, apart from the Vault, which has only one,
// to the north. The player starts in the Study, and the notebook is in the Library.
//
//                Attic
//     Kitchen 3  Stair 0
//     Library 2  Study 0  Vault 0
import ./house { House }
import ./odometer { Odometer, Setting }
import ./room { Place, Room, Side }

pub const kitchen = 0
pub const library = 1
pub const stair = 2
pub const study = 3
pub const vault = 4
pub const attic = 5

pub fn small_house(has_notebook_in_vault: Bool = false) -> House {
  rooms: List<Room> = [
    Room { name: :kitchen, place: Place { column: 0, row: 1 }, doors: [true; 4] },
    Room {
      name: :library,
      place: Place { column: 0, row: 2 },
      doors: [true; 4],
      has_notebook: true,
    },
    Room { name: :stair, place: Place { column: 1, row: 1 }, doors: [false, false, false, true] },
    Room { name: :study, place: Place { column: 1, row: 2 }, doors: [true; 4] },
    Room {
      name: :vault,
      place: Place { column: 2, row: 2 },
      doors: [true, false, false, false],
      has_notebook: has_notebook_in_vault,
    },
    Room { name: :attic, place: Place { column: 1, row: 0 }, doors: [false, false, true, false] },
  ]
  settings = [
    Setting { dial: 3, has_shaft: true },
    Setting { dial: 2, has_shaft: true },
    Setting { dial: 0, has_shaft: false },
    Setting { dial: 0, has_shaft: false },
    Setting { dial: 0, has_shaft: false },
    Setting { dial: 0, has_shaft: false },
  ]
  House(rooms, Odometer(settings), study)
}

pub const small_tour: List<Side> = [:west, :north, :east, :north]

// The player is in the Kitchen, whose shaft drives the Stair. From the Study, the Stair and the
// Vault sound the same.
//
//     Kitchen 3  Study 0
//                                    Stair 0  Vault 0
pub fn far_shaft_house() -> House {
  rooms: List<Room> = [
    Room { name: :kitchen, place: Place { column: 0, row: 1 }, doors: [true; 4] },
    Room { name: :stair, place: Place { column: 3, row: 2 }, doors: [false, false, false, true] },
    Room { name: :study, place: Place { column: 1, row: 1 }, doors: [true; 4] },
    Room { name: :vault, place: Place { column: 4, row: 2 }, doors: [true; 4] },
  ]
  settings = List.filled_by(4, i => Setting { dial: if i == 0 { 3 } else { 0 }, has_shaft: i == 0 })
  House(rooms, Odometer(settings), 0)
}

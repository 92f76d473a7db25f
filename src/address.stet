// Which house is meant. A size and a number always give the same one.
import ./builder { Plan, Puzzle }

pub data Address { plan: Plan, number: Int }

pub fn Address.title(self) -> Text { "{@plan.name} {@number}" }

pub fn Address.of(puzzle: Puzzle) -> Address {
  Address { plan: puzzle.plan, number: puzzle.number }
}

pub fn Address.file_name(self) -> Text { "{@plan.name}-{@number}" }

pub fn Address.of_file(name: Str) -> Address? {
  (size, some(number)) = name.cut('-') else return none
  address = Address { plan: try Plan.from_name(size), number: try number.to_int() }
  if address.file_name() == name { some(address) } else { none }
}

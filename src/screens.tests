// Helpers for tests that try screens of many sizes, or read a part of one.

pub type Columns = Int where 40 <= it <= 100
pub type Rows = Int where 14 <= it <= 30

// Returns the part of each line that's in these columns.
pub fn columns_of(lines: [Str], from: Size, to: Size) -> List<Text> {
  lines.map(line => {
    var part = ""
    for column, each in line.char_list() {
      if from <= column < to { part.push_char(each) }
    }

    "{part.trim_end()}"
  })
}

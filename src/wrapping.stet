// Measures text as the widgets will wrap it, for a layout that has to know before it draws.
import extra/tui { Run }

pub fn row_count(text: Str, columns: Size) -> Size {
  // Most lines are short, and wrapping them all on every pass would slow each key down.
  if 0 < text.size <= columns and text.bytes.all(byte => byte >= ' ') { return 1 }
  tui.wrap([Run { text }], columns).size
}

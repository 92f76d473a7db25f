// Measures text as the widgets will wrap it, for a layout that has to know before it draws.
import extra/tui { Run }

pub fn row_count(text: Str, columns: Size) -> Size { tui.wrap([Run { text }], columns).size }

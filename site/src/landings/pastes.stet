// Checks a block that's pasted in the grid, before the grid takes it.
import extra/data_table/clipboard_text

// The grid would read two ditto marks as the quotes round one cell, and lose the rows between them.
pub fn runs_rows_together(pasted: Str) -> Bool {
  clipboard_text.read(pasted).any(row => row.any(text => text.has('\n') or text.has('\r')))
}

expect runs_rows_together("Deep\n\"\n\"") and not runs_rows_together("Deep\n\"")

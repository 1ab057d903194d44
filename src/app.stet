// The program's state. This module knows nothing about the terminal.
import ./cursor { Cursor }
import ./document { Document }
import ./layout
import ./partition { Partition }

// The large parts are frozen because the state is copied at every key.
pub type App {
  pub readonly name: Text,
  pub readonly document: Frozen<Document>,
  pub readonly cursor: Cursor = Cursor { band: :characters, offset: 0 },

  // The rows are kept until the width changes, since wrapping reads the whole file.
  pub readonly rows: Frozen<Partition>,
  columns: Size,
}

// The rows are wrapped to this width until the screen's is known.
const first_columns = 80

pub fn App.new(name: Str, take bytes: List<u8>) -> App {
  document = Document.new(bytes)
  rows = layout.wrap(document, first_columns)
  App { name, document: Frozen.of(document), rows: Frozen.of(rows), columns: first_columns }
}

pub fn App.is_empty(self) -> Bool { @document.bytes.is_empty() }

// Wraps the rows to `columns`, unless they already are.
pub fn App.fit(edit self, columns: Size) {
  require columns >= layout.widest_slot

  if columns == @columns { return }
  @rows = Frozen.of(layout.wrap(@document.value, columns))
  @columns = columns
}

// Reads a CSV file whose first row names its columns, as the advertised table and the groups file
// both do.
import csv

pub data TableError { line: Int, message: Text }

// It starts at its header, and `next` moves it to each row.
pub type Sheet { reader: csv.Reader }

pub fn Sheet.new(text: Str) -> Sheet {
  var reader = csv.named_reader(text, ',') catch e { fail malformed(e) }
  reader.rename_columns(name => name.trim().lower_ascii()) catch e { fail malformed(e) }
  Sheet { reader }
}

// Returns false if there are no more rows.
pub fn Sheet.next(edit self) -> Bool {
  @reader.next() catch e { fail malformed(e) }
}

pub fn Sheet.columns(self) -> [Text] { @reader.names }
pub fn Sheet.line(self) -> Int { @reader.line }

// Returns none for an empty cell, as for a column that's left out.
pub fn Sheet.cell(self, column: Str) -> Text? {
  text = (try @reader.get(column)).trim()
  if text.is_empty() { none } else { text }
}

pub fn Sheet.error(self, message: Str) -> TableError { TableError { line: @line(), message } }

fn malformed(e: csv.ParseError) -> TableError {
  TableError { line: e.line, message: "{e.kind.message()}" }
}

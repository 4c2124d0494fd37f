// What the readers of the input files share.
import csv
import unicode

// Something that the file's author has to correct.
pub data Mistake { message: Text }

pub fn mistake(take message: Text) -> Mistake { Mistake { message } }

// Passes each row of a CSV file to `handle`, and adds the line's number to any mistake. Czech
// spreadsheets separate cells with semicolons, so the separator is worked out from the file.
pub fn each_row<Row: csv.Csv + Owned>(file: Str, handle: fn(Row) fails Mistake) {
  text = as_seen(file)
  separator = csv.guess_separator(text)
  var reader = csv.named_reader(text, separator) catch e { fail mistake("{e}") }
  columns = csv.column_names<Row>()
  refuse_hidden_rows(reader.names, separator, columns.size, reader.line)

  // An empty or unrelated file must not pass for a list with nothing in it.
  reader.rename_columns(name => name.trim().lower_ascii()) catch e { fail mistake("{e}") }
  for column in columns {
    if not reader.names.has(column) { fail mistake("the header has no column \"{column}\"") }
  }

  loop {
    has_row = reader.next() catch e { fail mistake("{e}") }
    if not has_row { return }
    refuse_hidden_rows(reader.row, separator, reader.names.size, reader.line)

    row = reader.decode<Row>(csv.RecordOptions { trim_cells: true }) catch e { fail mistake("{e}") }
    handle(row) catch e { fail mistake("line {reader.line}: {e.message}") }
  }
}

// What this text would be read as if it were in a cell.
pub fn as_cell(text: Str) -> Text { as_seen(text).trim() }

// Evens out what the file's author can't see, or one station could silently become two. Pasted
// Czech text is full of no-break spaces and soft hyphens.
fn as_seen(text: Str) -> Text {
  var plain = ""
  for c in text.chars {
    if unicode.category(c) is :space_separator {
      plain.push(' ')
    } else if c.is_unsafe_to_print() or not unicode.is_default_ignorable(c) {
      plain.push_char(c)  // The list shows an unsafe character as U+FFFD.
    }
  }

  unicode.nfc(plain)
}

// To CSV, all that lies between two ditto marks is one quoted cell. It differs from a note of
// several lines in that the lines have enough cells to be rows of their own.
fn refuse_hidden_rows(cells: [Text], separator: csv.Separator, row_size: Int, line_number: Int) {
  lines = cells.join("{Char(separator)}").lines()
  if lines.count(line => line.split(separator).count() >= row_size) > 1 {
    fail mistake("line {line_number}: a quote on this line hides the row below it")
  }
}

pub type Name = Text where not it.is_empty(), "can't be blank"

// What the readers of the input files share.
import csv
import unicode

// Something that the file's author has to correct.
pub data Mistake { message: Text }

pub fn mistake(take message: Text) -> Mistake { Mistake { message } }

// Passes each row of a CSV file to `handle`, and adds the line's number to any mistake.
pub fn each_row<Row: csv.Csv + Owned>(file: Str, handle: fn(Row) fails Mistake) {
  text = as_seen(file)
  lines = text.lines()

  // To CSV, all that lies between two ditto marks is one cell, so the reader never gets to see a
  // line that ends inside quotes. A mistake above that line is still reported first.
  open = lines.find_where(ends_inside_quotes) else return read_rows<Row>(text, handle)
  above = lines[..open].join("\n")
  if not above.is_blank() { read_rows<Row>(above, handle) }
  fail mistake("line {open + 1}: a quoted cell must end on the line where it starts")
}

const separators: List<csv.Separator> = [',', ';', '\t', '|']

// An open quote spoils the guess at the separator, so each is tried. A CR alone ends the line too,
// as it does in an editor.
fn ends_inside_quotes(line: Str) -> Bool {
  line.has('"') and separators.any(separator => {
    _ = csv.rows(line.cut('\r').0, separator) catch e { return e.kind is :unclosed_quote }
    false
  })
}

// Czech spreadsheets separate cells with semicolons, so the separator is worked out from the text.
fn read_rows<Row: csv.Csv + Owned>(text: Str, handle: fn(Row) fails Mistake) {
  separator = csv.guess_separator(text)
  var reader = csv.named_reader(text, separator) catch e { fail mistake("{e}") }

  // An empty or unrelated file must not pass for a list with nothing in it.
  reader.rename_columns(name => name.trim().lower_ascii()) catch e { fail mistake("{e}") }
  for column in csv.column_names<Row>() {
    if not reader.names.has(column) { fail mistake("the header has no column \"{column}\"") }
  }

  loop {
    has_row = reader.next() catch e { fail mistake("{e}") }
    if not has_row { return }

    row = reader.decode<Row>(csv.RecordOptions { trim_cells: true }) catch e { fail mistake("{e}") }
    handle(row) catch e { fail mistake("line {reader.line}: {e.message}") }
  }
}

// What this text would be read as if it were in a cell.
pub fn as_cell(text: Str) -> Text { as_seen(text).trim() }

// Evens out what the file's author can't see, or one station could silently become two. Pasted
// Czech text is full of no-break spaces, soft hyphens and direction marks.
fn as_seen(text: Str) -> Text {
  var plain = ""
  for c in text.chars {
    if unicode.category(c) is :space_separator {
      plain.push(' ')
    } else if not unicode.is_default_ignorable(c) {
      plain.push_char(c)
    }
  }

  unicode.nfc(plain)
}

pub type Name = Text where not it.is_empty(), "can't be blank"

import ./samples { complaint }

data Row { a: Text, b: Text, c: Text }
Row is csv.Csv

fn rows_of(text: Str) -> List<Row> {
  var rows = List<Row>()
  each_row<Row>(text, row => rows.push(row))
  rows
}

table Cell | typed: Str {
  plain    | "x"
  empty    | ""
  quoted   | `"x,y;z"`
  ditto    | `"`
  unclosed | `"x`
  inches   | `x"`
}

fn Cell.has_stray_quote(self) -> Bool { self is :ditto | :unclosed | :inches }

// The last column is an extra one.
test "a file is refused, or else each line that was typed is a row" (lines: List<[Cell; 4]>) {
  separator = each(",", ";")
  ending = each("\n", "\r\n", "\n\n")
  heading = each(Cell.all)
  var text = ["a", "b", "c", heading.typed].join(separator) + ending
  for cells in lines {
    text.add(cells.map(cell => cell.typed).join(separator) + ending)
  }

  rows = rows_of(text) catch _ {
    expect heading.has_stray_quote()
      or lines.any(cells => cells.any(cell => cell.has_stray_quote()))
    return
  }

  expect rows.size == lines.size
}

// Tries every length of line up to five cells, with a ditto mark in each place.
fn line_with_ditto(separator: Str) -> Text {
  var cells = List.filled(each(1..=5), "x")
  place = each(0..cells.size)
  cells[place] = `"`
  cells.join(separator)
}

test "no two lines become one row, whatever their lengths and wherever their ditto marks" {
  separator = each(",", ";")
  header = ["a", "b", "c", "note"].join(separator)
  lines = [line_with_ditto(separator), line_with_ditto(separator)]
  expect complaint(rows_of, "{header}\n{lines.join(each("\n", "\r\n", "\r", "\n\n"))}\n")
    != "accepted"
}

test "a cell that runs past its line is refused there, in any row or column" {
  separator = each(",", ";", "\t", "|")
  ending = each("\n", "\r\n")
  note = if separator == "," { "note; if any" } else { "note, if any" }
  var grid = [["a", "b", "c", note], ["1", "2", "3", ""], [`"4"`, "5", "6", ""]]
  row = each(0..3)
  grid[row][each(0..4)] =
    each("\"x, y\nz, w\"", "\"x\r\n\"", "\"x\ry\"", "\"\n\n\"", "\"x\"\"\ny\"z", "\"x", "\"")

  text = ending + grid.map(cells => cells.join(separator)).join(ending) + each("", ending)
  message = "line {row + 2}: a quoted cell must end on the line where it starts"
  expect complaint(rows_of, text) == message
}

test "a mistake above such a cell is the one that's reported" {
  above = each("a,b\n", "a,b,c\n1,2\n", "a,b,c\n1,2,56\"\n")
  expect complaint(rows_of, "{above}1,2,\"x\ny\"\n") == complaint(rows_of, above)
    and complaint(rows_of, above) != "accepted"
}

test "an extra column's name may have the other separator in it" {
  (separator, other) = each((",", ";"), (";", ","))
  quote = each("", "\"")
  header = ["a", "b", "c", "{quote}note{other} if any{quote}"].join(separator)
  row = ["1", "2{other}5", "3", ""].join(separator)
  count = each(0, 1, 30)
  expect rows_of("{header}\n{"{row}\n".repeat(count)}")
    == List.filled(count, Row { a: "1", b: "2{other}5", c: "3" })
}

fn all_chars() -> List<Char> {
  List.filled_by(0x110000, n => u32(n)).filter_map(n => Char.of(n))
}

test "every character that Unicode calls invisible is ignored, as is each direction mark" {
  marks = "\u{61c}\u{200e}\u{200f}\u{202a}\u{202b}\u{202c}\u{202d}\u{202e}"
    + "\u{2066}\u{2067}\u{2068}\u{2069}"

  for c in marks.char_list() + all_chars().filter(c => unicode.is_default_ignorable(c)) {
    expect rows_of("{c}a,b{c},c\n{c}\n{c} 1 {c},2{c}2,{c}\"3\"{c}\n")
      == [Row { a: "1", b: "22", c: "3" }]
    expect as_cell("{c} 7.{c}1.2027 {c}") == "7.1.2027"
  }
}

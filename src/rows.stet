// Reads a CSV file's rows by the names in its header.
import csv
import unicode

pub data BadInput { line: Int, message: Text }

pub type Row { reader: read csv.Reader, pub readonly names: [Text] }

// The cell in one of the columns that `each_row` was given, without spaces around it.
pub fn Row.cell(self, column: Str) -> Str {
  at = @names.find_where(name => name == column) else panic("each_row checked that it exists")
  unicode.trim(@reader.row[at])
}

// The same for an optional column. The cell is blank if the file has no such column.
pub fn Row.optional_cell(self, column: Str) -> Str {
  if @names.any(name => name == column) { @cell(column) } else { "" }
}

pub fn Row.required_cell(self, column: Str) -> Str {
  cell = @cell(column)
  if cell.is_empty() { fail @error("{column} can't be blank") }
  cell
}

// The line where the row starts.
pub fn Row.line(self) -> Int { @reader.line }

pub fn Row.error(self, take message: Text) -> BadInput { BadInput { line: @line(), message } }

// The file must have each of `columns` once, and each of `optional` at most once, in any order and
// any case. It may have others too, whose names may repeat, which `csv.named_reader` wouldn't
// allow. Only those others, and the columns in `multiline`, may have a line break in a cell.
pub fn each_row(
  text: Str,
  columns: [Str],
  optional: [Str] = [],
  multiline: [Str] = [],
  visit: fn(Row) fails BadInput,
) {
  {
    var reader = csv.reader(text, ',')
    names = read_header(edit reader, columns, optional)
    known = columns + optional
    is_one_line = names.map(name => known.has(name) and not multiline.has(name))
    while reader.next() {
      row = Row { reader, names }
      row.check_cell_count()
      row.refuse_line_breaks(is_one_line)
      visit(row)
    }
  } catch csv.ParseError(e) {
    fail BadInput { line: e.line, message: "{e.kind.message()}" }
  }
}

// Returns the columns' names, in lower case and without spaces around them.
fn read_header(edit reader: csv.Reader, columns: [Str], optional: [Str]) -> List<Text> {
  header: [Text] = if reader.next() { reader.row } else { [] }
  line = reader.line
  if header.any(name => has_line_break(name)) {
    fail BadInput { line, message: line_break_message("the header") }
  }

  names = header.map(name => unicode.trim(name).lower_ascii())
  for column in columns + optional {
    count = names.count(name => name == column)
    if count > 1 or (count == 0 and columns.has(column)) {
      amount = if count == 0 { "no" } else { "more than one" }
      fail BadInput { line, message: "the header has {amount} column named {column}" }
    }
  }

  names
}

fn Row.check_cell_count(self) {
  if @reader.row.size != @names.size {
    fail csv.ParseError { line: @reader.line, kind: :wrong_cell_count }
  }
}

// ---- Two stray quotes, such as ditto marks, make one cell of the rows between them, and so hide
// those rows. There are two checks for that.

// This check is certain. A cell that has to be one line, like the header, can't hide a row if any
// line break in it is refused. `each_row` makes it on every row (rule 15).
fn Row.refuse_line_breaks(self, is_one_line: [Bool]) {
  for i, cell in @reader.row {
    if is_one_line[i] and has_line_break(cell) { fail @error(line_break_message(@names[i])) }
  }
}

// This check is a guess, for the extra columns, where a real note may have several lines. It
// refuses the row if two or more of its lines each have a whole row's commas and pass
// `looks_like_row`. So it may refuse a real note, or miss stray quotes. A file's reader chooses
// whether to make it.
pub fn Row.refuse_suspected_join(self, looks_like_row: fn([Str]) -> Bool) {
  cells = @reader.row
  if not cells.any(cell => cell.has('\n')) { return }

  row_lines = cells.join(",").lines().count(line => {
    parts = line.split(',').list()
    parts.size >= cells.size and looks_like_row(parts)
  })

  if row_lines > 1 {
    fail @error("a stray quote joins this row to the rows below it")
  }
}

fn has_line_break(cell: Str) -> Bool { cell.has('\n') or cell.has('\r') }

fn line_break_message(part: Str) -> Text { "{part} has a line break, perhaps from a stray quote" }

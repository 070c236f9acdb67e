// Reads a CSV file's rows by the names in its header.
import csv
import unicode

pub data BadInput { line: Int, message: Text }

pub type Row { reader: read csv.Reader, pub readonly names: [Text] }

// The cell in one of the columns that `each_row` was given, without spaces around it.
pub fn Row.cell(self, column: Str) -> Str {
  at = @names.find_where(name => name == column) else panic("each_row checked that it exists")
  unicode.trim(@reader.row[at])
}

// The same for an optional column. The cell is blank if the file has no such column.
pub fn Row.optional_cell(self, column: Str) -> Str {
  if @names.any(name => name == column) { @cell(column) } else { "" }
}

pub fn Row.required_cell(self, column: Str) -> Str {
  cell = @cell(column)
  if cell.is_empty() { fail @error("{column} can't be blank") }
  cell
}

// An extra column's cell may really have several lines, so this can only guess whether stray quotes
// joined them. A note's lines seldom each have a whole row's commas, and look like a row.
pub fn Row.refuse_if_joined(self, looks_like_row: fn([Str]) -> Bool) {
  cells = @reader.row
  if not cells.any(cell => cell.has('\n')) { return }

  row_lines = cells.join(",").lines().count(line => {
    parts = line.split(',').list()
    parts.size >= cells.size and looks_like_row(parts)
  })

  if row_lines > 1 {
    fail @error("a stray quote joins this row to the rows below it")
  }
}

pub fn Row.error(self, take message: Text) -> BadInput { BadInput { line: @reader.line, message } }

// Two stray quotes, such as ditto marks, make one cell of the rows between them.
fn refuse_line_break(cell: Str, part: Str, line: Int) {
  if cell.has('\n') or cell.has('\r') {
    fail BadInput { line, message: "{part} has a line break, perhaps from a stray quote" }
  }
}

// The file must have each of `columns` once, and each of `optional` at most once, in any order and
// any case. It may have others too, whose names may repeat, which `csv.named_reader` wouldn't
// allow. Only those others, and the columns in `multiline`, may have a line break in a cell.
pub fn each_row(
  text: Str,
  columns: [Str],
  optional: [Str] = [],
  multiline: [Str] = [],
  visit: fn(Row) fails BadInput,
) {
  {
    var reader = csv.reader(text, ',')
    header: [Text] = if reader.next() { reader.row } else { [] }
    for name in header { refuse_line_break(name, "the header", reader.line) }

    names = header.map(name => unicode.trim(name).lower_ascii())
    known = columns + optional
    for column in known {
      count = names.count(name => name == column)
      if count > 1 or (count == 0 and columns.has(column)) {
        amount = if count == 0 { "no" } else { "more than one" }
        fail BadInput {
          line: reader.line,
          message: "the header has {amount} column named {column}",
        }
      }
    }

    is_one_line = names.map(name => known.has(name) and not multiline.has(name))
    while reader.next() {
      if reader.row.size != names.size {
        fail csv.ParseError { line: reader.line, kind: :wrong_cell_count }
      }

      for i, cell in reader.row {
        if is_one_line[i] { refuse_line_break(cell, names[i], reader.line) }
      }

      visit(Row { reader, names })
    }
  } catch csv.ParseError(e) {
    fail BadInput { line: e.line, message: "{e.kind.message()}" }
  }
}

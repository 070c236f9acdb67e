// Reads a CSV file's rows by the names in its header.
import csv
import unicode

pub data BadInput { line: Int, message: Text }

pub type Row { reader: read csv.Reader }

// The cell in one of the columns that `each_row` was given, without spaces around it.
pub fn Row.cell(self, column: Str) -> Str {
  unicode.trim(@reader.get(column) else panic("each_row checked that the column exists"))
}

pub fn Row.required_cell(self, column: Str) -> Str {
  cell = @cell(column)
  if cell.is_empty() { fail @error("{column} can't be blank") }
  cell
}

// Every cell as it was written, including those in other columns.
pub fn Row.cells(self) -> [Text] { @reader.row }

pub fn Row.error(self, take message: Text) -> BadInput { BadInput { line: @reader.line, message } }

// The file must have these columns, in any order and any case. It may have others too.
pub fn each_row(text: Str, columns: [Str], visit: fn(Row) fails BadInput) {
  {
    var reader = csv.named_reader(text, ',')
    reader.rename_columns(name => unicode.trim(name).lower_ascii())
    if columns.first_where(column => not reader.names.any(name => name == column))
        is some(missing) {
      fail BadInput { line: reader.line, message: "the header has no column named {missing}" }
    }

    while reader.next() { visit(Row { reader }) }
  } catch csv.ParseError(e) {
    fail BadInput { line: e.line, message: "{e.kind.message()}" }
  }
}

// Reads a CSV file's cells by column name, and says where and why one is wrong.
import csv

// `line` is none if it's the file as a whole that's wrong.
pub data BadInput { line: Size?, message: Text }

pub BadInput is Shown {
  fn text(self) -> Text {
    if @line is some(line) { "line {line}: {@message}" } else { @message }
  }
}

// `is_after_blank` is whether a blank row was skipped since the last one that wasn't.
pub type Sheet { reader: csv.Reader, ends_in_newline: Bool, is_after_blank: Bool = false }

pub fn Sheet.new(text: Str, required: [Str]) -> Sheet fails BadInput {
  var reader = csv.named_reader(text, ',') catch e { fail malformed(e) }
  reader.rename_columns(name => name.trim().lower_ascii()) catch e { fail malformed(e) }
  for column in required {
    if not reader.names.any(name => name == column) {
      fail BadInput { line: none, message: "there's no column named {column}" }
    }
  }

  Sheet { reader, ends_in_newline: text.ends_with("\n") }
}

// Also refuses any other column, since misspelling an optional one would silently drop a limit.
pub fn Sheet.strict(text: Str, required: [Str], optional: [Str]) -> Sheet fails BadInput {
  sheet = Sheet.new(text, required)
  for name in sheet.reader.names {
    if not required.has(name) and not optional.has(name) {
      fail sheet.problem("the column \"{name}\" should be one of: {optional.join(", ")}")
    }
  }

  sheet
}

// Moves to the next row that isn't blank, and returns false if there's none.
pub fn Sheet.next(edit self) -> Bool fails BadInput {
  loop {
    has_row = @reader.next() catch e { fail malformed(e) }
    if not has_row { return false }
    @is_after_blank = @reader.row.all(cell => cell.is_blank())
    if not @is_after_blank { return true }
  }
}

// Once `next` has returned false, whether the last row that it gave had a line ending.
pub fn Sheet.is_last_row_ended(self) -> Bool { @ends_in_newline or @is_after_blank }

pub fn Sheet.line(self) -> Size { @reader.line }

pub fn Sheet.problem(self, message: Str) -> BadInput { BadInput { line: @line(), message } }

// Also true if the file has no such column.
pub fn Sheet.is_blank(self, column: Str) -> Bool { @reader.get(column)?.is_blank() else true }

// Returns none if the cell is blank, or the file has no such column.
pub fn Sheet.optional<T: Owned>(self, column: Str, expected: Str, parse: fn(Str) -> T?) -> T?
    fails BadInput {
  cell = (try @reader.get(column)).trim()
  if cell.is_empty() { return none }
  value = parse(cell) else fail @problem("{column} must be {expected}, not \"{cell}\"")
  some(value)
}

pub fn Sheet.required<T: Owned>(self, column: Str, expected: Str, parse: fn(Str) -> T?) -> T
    fails BadInput {
  @optional(column, expected, parse) else fail @problem("{column} is blank")
}

pub fn Sheet.text(self, column: Str) -> Text fails BadInput {
  @required(column, "text", cell => some("{cell}"))
}

fn malformed(error: csv.ParseError) -> BadInput {
  BadInput { line: error.line, message: "{error.kind.message()}" }
}

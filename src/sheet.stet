// Reads a CSV file that has a header, with failures that say where and why.
import csv
import unicode

pub data Mistake { line: Size, message: Text }

pub fn decode(bytes: [u8]) -> Str {
  if bytes.utf8() is some(text) { return text }
  at = bytes.find_invalid_utf8() else panic("`utf8` refused valid bytes")
  line = bytes[..at].count(byte => byte == '\n') + 1
  fail Mistake { line, message: "this line isn't UTF-8 text" }
}

// The cells have no spaces around them.
pub data Row { line: Size, cells: List<Text> }

// Every row has as many cells as the header.
pub type Sheet { pub readonly header: Row, pub readonly rows: List<Row> }

// Skips blank rows, including the `,,` that a spreadsheet saves.
pub fn Sheet.read(text: Str) -> Sheet {
  strict = csv.repair(text, ',', csv.Leniency { trim_around_quotes: true })
  var reader = csv.reader(strict, ','), rows = List<Row>()
  while next_line(edit reader) {
    cells = reader.row.map(cell => copy unicode.trim(cell))
    if cells.any(cell => not cell.is_empty()) { rows.push(Row { line: reader.line, cells }) }
  }

  if rows.is_empty() { fail Mistake { line: 1, message: "there's no header" } }
  header = rows.remove(0)
  if rows.first_where(row => row.cells.size != header.cells.size) is some(row) {
    fail row.mistake(
      "expected {header.cells.size.with_noun("cell", "cells")}, as in the header, but found {row.cells.size}"
    )
  }

  Sheet { header, rows }
}

const line_break = "a cell has a line break in it, or a stray quote such as a ditto mark"

// Reads the next row, if there is one. CSV lets a quoted cell run on over several lines, but two
// ditto marks would then swallow the rows between them.
fn next_line(edit reader: csv.Reader) -> Bool {
  has_row = reader.next() catch e {
    if e.line > reader.line { fail Mistake { line: reader.line, message: line_break } }
    fail Mistake { line: e.line, message: "{e.kind.message()}" }
  }

  if has_row and reader.row.any(cell => cell.has('\n') or cell.has('\r')) {
    fail Mistake { line: reader.line, message: line_break }
  }

  has_row
}

pub data Column { title: Text, at: Size }

pub fn Sheet.column(self, title: Str) -> Column {
  @find_column(title) else fail @header.mistake("there's no column \"{title}\"")
}

// Refuses a heading that's nearly the title, since nobody would notice that it had been skipped.
pub fn Sheet.optional_column(self, title: Str) -> Column? {
  for at, heading in @header.cells {
    if heading != title and letters_and_digits(heading) == letters_and_digits(title) {
      fail @header.mistake(
        "the heading of column {at + 1} must be exactly \"{title}\", with no invisible characters"
      )
    }
  }

  @find_column(title)
}

// Keeps just A to Z, in lower case, and 0 to 9.
fn letters_and_digits(heading: Str) -> List<u8> {
  heading.lower_ascii().bytes.filter(byte => byte is 'a'..='z' | '0'..='9')
}

fn Sheet.find_column(self, title: Str) -> Column? {
  at = try @header.cells.find_where(cell => cell == title)
  if @header.cells.count(cell => cell == title) > 1 {
    fail @header.mistake("there's more than one column \"{title}\"")
  }

  Column { title, at }
}

pub fn Row.mistake(self, message: Str) -> Mistake { Mistake { line: @line, message } }

pub fn Row.cell(self, column: Column) -> Str { @cells[column.at] }

// The mistake of a cell that isn't what's `wanted`, such as "a whole number".
pub fn Row.misfit(self, column: Column, wanted: Str) -> Mistake {
  @mistake("{column.title} must be {wanted}, but is \"{@cell(column)}\"")
}

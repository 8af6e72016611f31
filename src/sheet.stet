// Reads a CSV file that has a header, with failures that say where and why.
import csv
import unicode

pub data Mistake { line: Size, message: Text }

pub fn decode(bytes: [u8]) -> Str {
  if bytes.utf8() is some(text) { return text }
  at = bytes.find_invalid_utf8() else panic("`utf8` refused valid bytes")
  line = bytes[..at].count(byte => byte == '\n') + 1
  fail Mistake { line, message: "this line isn't UTF-8 text" }
}

// The cells have no spaces around them.
pub data Row { line: Size, cells: List<Text> }

// Every row has as many cells as the header.
pub type Sheet { pub readonly header: Row, pub readonly rows: List<Row> }

// Skips blank rows, including the `,,` that a spreadsheet saves.
pub fn Sheet.read(text: Str) -> Sheet {
  strict = csv.repair(text, ',', csv.Leniency { trim_around_quotes: true })
  var reader = csv.reader(strict, ','), rows = List<Row>()
  while reader.next() catch e { fail Mistake { line: e.line, message: "{e.kind.message()}" } } {
    cells = reader.row.map(cell => copy unicode.trim(cell))
    if cells.any(cell => not cell.is_empty()) { rows.push(Row { line: reader.line, cells }) }
  }

  if rows.is_empty() { fail Mistake { line: 1, message: "there's no header" } }
  header = rows.remove(0)
  if rows.first_where(row => row.cells.size != header.cells.size) is some(row) {
    fail row.mistake(
      "expected {header.cells.size.with_noun("cell", "cells")}, as in the header, but found {row.cells.size}"
    )
  }

  Sheet { header, rows }
}

pub data Column { title: Text, at: Size }

pub fn Sheet.column(self, title: Str) -> Column {
  @optional_column(title) else fail @header.mistake("there's no column \"{title}\"")
}

pub fn Sheet.optional_column(self, title: Str) -> Column? {
  at = try @header.cells.find_where(cell => cell == title)
  if @header.cells.count(cell => cell == title) > 1 {
    fail @header.mistake("there's more than one column \"{title}\"")
  }

  Column { title, at }
}

pub fn Row.mistake(self, message: Str) -> Mistake { Mistake { line: @line, message } }

pub fn Row.cell(self, column: Column) -> Str { @cells[column.at] }

// The mistake of a cell that isn't what's `wanted`, such as "a whole number".
pub fn Row.misfit(self, column: Column, wanted: Str) -> Mistake {
  @mistake("{column.title} must be {wanted}, but is \"{@cell(column)}\"")
}

test "a spreadsheet's marks, blank rows and spaces are dropped" {
  sheet = Sheet.read("\u{feff}a, b\r\n\r\n,\r\n\"x,y\", z \r\n")
  expect sheet.rows == [Row { line: 4, cells: ["x,y", "z"] }]
  expect sheet.column("b").at == 1
}

test "spaces around quotes are dropped too" {
  sheet = Sheet.read("\u{feff} \"a\", b\n\"Smith, J\" , \"Town \"\"Hall\"\"\"\t\r\n")
  expect sheet.header.cells == ["a", "b"]
  expect sheet.rows == [Row { line: 2, cells: ["Smith, J", `Town "Hall"`] }]
}

test "so are spaces that aren't ASCII, such as the no-break space of a web page" {
  space = each("\u{a0}", "\u{202f}", "\u{3000}")
  sheet = Sheet.read("a,b\n{space},{space}\n{space}x{space}y{space},{space}\n")
  expect sheet.rows == [Row { line: 3, cells: ["x{space}y", ""] }]
}

test "a file that isn't a table is refused" {
  expect Sheet.read("\n") fails Mistake { line: 1, message: "there's no header" }
  expect Sheet.read("a,b\n1\n") fails Mistake {
    line: 2,
    message: "expected 2 cells, as in the header, but found 1",
  }

  expect Sheet.read("a,b\n1,2\n\"3,4\n") fails Mistake { line: 3, .. }
  expect Sheet.read("a,a").column("b") fails Mistake { message: "there's no column \"b\"", .. }
  expect Sheet.read("a,a").column("a") fails Mistake {
    message: "there's more than one column \"a\"",
    ..,
  }
}

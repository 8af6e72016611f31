import random

test "a spreadsheet's marks, blank rows and spaces are dropped" {
  sheet = Sheet.read("\u{feff}a, b\r\n\r\n,\r\n\"x,y\", z \r\n")
  expect sheet.rows == [Row { line: 4, cells: ["x,y", "z"] }]
  expect sheet.column("b").at == 1
}

test "spaces around a cell's quotes are dropped" {
  sheet = Sheet.read("\u{feff} \"a\", b\n\"Smith, J\" , \"Town \"\"Hall\"\"\"\t\r\n")
  expect sheet.header.cells == ["a", "b"]
  expect sheet.rows == [Row { line: 2, cells: ["Smith, J", `Town "Hall"`] }]
}

test "spaces that aren't ASCII are dropped, such as the no-break space of a web page" {
  space = each("\u{a0}", "\u{202f}", "\u{3000}")
  sheet = Sheet.read("a,b\n{space},{space}\n{space}x{space}y{space},{space}\n")
  expect sheet.rows == [Row { line: 3, cells: ["x{space}y", ""] }]
}

test "a file that isn't a table is refused" {
  expect Sheet.read("\n") fails Mistake { line: 1, message: "there's no header" }
  expect Sheet.read("a,b\n1\n") fails Mistake {
    line: 2,
    message: "expected 2 cells, as in the header, but found 1",
  }

  expect Sheet.read("a,b\n1,2\n\"3,4\n") fails Mistake { line: 3, .. }
  expect Sheet.read("a,a").column("b") fails Mistake { message: "there's no column \"b\"", .. }
  expect Sheet.read("a,a").column("a") fails Mistake {
    message: "there's more than one column \"a\"",
    ..,
  }
}

test "each line is a row of its own, or the first row that isn't is refused" (seed: u64) {
  whole: List<Text> = ["x", `"x,y"`, ` "24"" chair" `, `""""`]
  broken: List<Text> = [`"`, ` "`, `"x`, `"""`, "\"x\ny\"", "\"\r\n\"", "\"x\n\"", "\"x\ry\""]
  var rng = random.new(seed), text = "", row_lines = List<Size>(), first_broken: Size? = none
  for _ in 0..=rng.below(5) {
    text.add(["", "", "\n", "\r\n\n", ",\n"][rng.below(5)])
    line = Size(text.count("\n") + 1)
    row_lines.push(line)
    is_broken = rng.chance(0.3)
    if is_broken and first_broken is none { first_broken = line }
    notes = if is_broken { broken } else { whole }
    text.add("{whole[rng.below(whole.size)]},{notes[rng.below(notes.size)]}")
    text.add(["\n", "\r\n"][rng.below(2)])
  }

  sheet = Sheet.read(text) catch e {
    expect e.line == first_broken
    return
  }

  expect first_broken is none and sheet.rows.map(row => row.line) == row_lines[1..]
}

test "a line break is refused even in a row that's otherwise blank" {
  expect Sheet.read("a,b\n,\"\n\"\n") fails Mistake { line: 2, .. }
}

test "a ditto mark is reported on its own line, and not where the next quote is" {
  expect Sheet.read("a,b\n\n1,\"\n2,\n3,\"side door\"\n") fails Mistake { line: 3, .. }
}

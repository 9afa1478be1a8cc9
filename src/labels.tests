import ./helpers { draw }

fn judge(expectation: Expectation, output: Str) -> Text {
  breach = expectation.breach(draw("12x3", output)) else return "holds"
  breach.reason + breach.places.map(place => " {place.row}:{place.columns}").join("")
}

test "a label is visible only if it's whole and in one row" {
  expect judge(:visible("Save as"), "\n     Save as") == "holds"
  expect judge(:visible("Save as"), "S\u{1b}[1mave as") == "holds"
  expect judge(:visible("Save as"), "Open") == `"Save as" is nowhere on the screen`
  expect judge(:visible("Save as"), "      Save as") == `only "Save a" of "Save as" is shown 1:7-12`
}

test "what clipping left of a label is found" {
  expect judge(:visible("Settings"), "|Sett…|") == `only "Sett" of "Settings" is shown 1:2-5`
  expect judge(:visible("Settings"), "\ntings") == `only "tings" of "Settings" is shown 2:1-5`
  expect judge(:visible("Quit"), "Q          Q") == `only "Q" of "Quit" is shown 1:12`
}

test "columns count cells, and not bytes or characters" {
  expect judge(:absent("本é"), "é日本é") == "it's on the screen 1:4-6"
  expect judge(:absent("日"), "          日") == "it's on the screen 1:11-12"
  expect judge(:absent("e"), "e\u{301}") == "holds"
}

test "a leftover copy breaks once" {
  expect judge(:once("Quit"), "Quit") == "holds"
  expect judge(:once("Quit"), "Quit\n\n Quit") == "it's on the screen 2 times 1:1-4 3:2-5"
  expect judge(:once("Quit"), "") == `"Quit" is nowhere on the screen`
}

test "centering may round either way" {
  expect judge(:centered("abc"), each("    abc", "     abc")) == "holds"
  expect judge(:centered("ab"), "    ab") == "it's off center 1:5-6"
  expect judge(:centered("ab"), "") == `"ab" is nowhere on the screen`
}

test "labels line up by an edge or a row" {
  form = " Name  Age\n Town\nStreet"
  expect judge(:aligned(:left, ["Name", "Town"]), form) == "holds"
  expect judge(:aligned(:right, ["Name", "Stree"]), form) == "holds"
  expect judge(:aligned(:row, ["Name", "Age"]), form) == "holds"
  expect judge(:aligned(:left, ["Name", "Town", "Street"]), form)
    == "they don't line up 1:2-5 2:2-5 3:1-6"
  expect judge(:aligned(:row, ["Name", "Town"]), form) == "they don't line up 1:2-5 2:2-5"
  expect judge(:aligned(:left, ["Name", "Zip"]), form) == `"Zip" is nowhere on the screen`
}

test "any copy of a label may be the one that lines up" {
  expect judge(:aligned(:left, ["x", "y"]), "x  x\n   y") == "holds"
}

test "labels are found where a plain search finds them" (line: [Bool; 12], sought: [Bool; 3]) {
  text = line.map(is_a => if is_a { "a" } else { "b" }).join("")
  label = sought.map(is_a => if is_a { "a" } else { "b" }).join("")
  var expected = List<Stretch>()
  for at in 0..10 {
    if text[at..at + 3] == label {
      expected.push(Stretch { row: 2, columns: Span { first: at + 1, last: at + 3 } })
    }
  }

  expect find(draw("12x3", "\n{text}"), label) == expected
}

test "a label's own spaces aren't taken for what clipping left of it" {
  expect judge(:visible(" OK "), "") == `" OK " is nowhere on the screen`
}

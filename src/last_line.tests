fn last_of(output: [u8], piece_bytes: Int) -> Text? {
  var last = LastLine()
  for piece in output.chunks(piece_bytes) { last.add(piece) }
  last.finish()
}

test "the last line that isn't blank is found, however the output is cut" {
  piece_bytes = each(1..20)
  expect last_of(each("", "\n", " \t\r\n\u{a0}\n "), piece_bytes) is none
  expect last_of("one\n café {each("", "\n", "\r\n", "\n\n \n\t")}", piece_bytes) == " café "
  expect last_of(['a', 0xff, '\n'], piece_bytes) == "a\u{fffd}"
}

type Line = empty | spaces | words(u8)

test "it's the last line with words that was printed" (lines: List<Line>, cut: u8, is_crlf: Bool) {
  var printed = List<Text>(), expected: Text? = none
  for line in lines {
    match line {
      :empty => printed.push("")
      :spaces => printed.push(" \t")
      :words(number) => {
        printed.push("№ {number}")
        expected = "№ {number}"
      }
    }
  }

  expect last_of(printed.join(if is_crlf { "\r\n" } else { "\n" }), Int(cut) + 1) == expected
}

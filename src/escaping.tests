// Whatever a program prints, the report is safe to print at a terminal.
import ./playback { Cue, prints }
import ./runs { Settings, try_recording }

// What a hostile or confused program may print.
table Trick    | output: Str {
  letter       | "a"
  wide         | "日"
  mark         | "\u{301}"
  emoji        | "👩\u{200d}❤\u{fe0f}"
  escape       | "\u{1b}"
  bell         | "\u{7}"
  delete       | "\u{7f}"
  c1_command   | "\u{9b}2J"
  turn_text    | "\u{202e}"
  isolate      | "\u{2066}"
  arabic_mark  | "\u{61c}"
  separator    | "\u{2028}"
  clipboard    | "\u{1b}]52;c;aGk=\u{7}"
  link         | "\u{1b}]8;;http://example.com\u{1b}\\"
  line_drawing | "\u{1b}(0"
  alternate    | "\u{1b}[?1049h"
  no_wrapping  | "\u{1b}[?7l"
  inserting    | "\u{1b}[4h"
  new_line     | "\r\n"
  tab          | "\t"
  back         | "\u{8}"
}

// A command such as ESC [ 3 P, which deletes three characters.
type Output = trick(Trick) | command(u8, u8) | noise(List<u8>)

fn Output.bytes(self) -> List<u8> {
  letters = "@ABCDEFGHIJKLMPSTXZbdmnr"
  match self {
    :trick(trick) => copy trick.output.bytes
    :command(count, which) => concat(["\u{1b}[{count % 10}", [letters[which % letters.size]]])
    :noise(bytes) => bytes
  }
}

// No screen keeps both claims, so the report always has some of it.
fn expect_safe_report(output: List<u8>) {
  cues = [prints(0s, "x"), Cue { at: 1ms, heard: :output(output) }]
  settings = Settings { request: :broken_claim, quiet: 1, slack: 2, is_busy: false }
  tried = try_recording(cues, settings, "absent Help")
  expect tried.verdict != :passed
  expect tried.explanation.chars.all(char => char == '\n' or not char.is_unsafe_to_print())
}

test "no trick puts a control character in the report" {
  expect_safe_report(concat([each(Trick.all).output, "y"]))
}

test "nothing that a program prints stops the tester or puts a control character in the report" (
  outputs: List<Output>,
) {
  expect_safe_report(outputs.flat_map(output => output.bytes()))
}

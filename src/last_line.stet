// Finds the last line that isn't blank in a command's output, without keeping the rest.

// `ended` is the last such line whose end has come, and `open` is all that follows the last LF.
pub type LastLine { ended: Text? = none, open: List<u8> = [] }

pub fn LastLine.new() -> LastLine { LastLine {} }

pub fn LastLine.add(edit self, output: [u8]) {
  end = output.find_last('\n') else return @open.extend(output)
  @open.extend(output[..end + 1])
  if last_in(@open) is some(line) { @ended = line }
  @open = copy output[end + 1..]
}

pub fn LastLine.finish(take self) -> Text? { last_in(@open) else @ended }

fn last_in(output: [u8]) -> Text? {
  text = output.utf8_lossy()
  text.lines().last_where(line => not line.is_blank())
}

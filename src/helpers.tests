import ./output { Line }

// Gives the lines as a client would read them, without the last newline.
pub fn text_of(lines: [Line]) -> Text {
  var sent = ""
  last = output.write(lines, piece => sent.add(piece))
  "{sent}{last}".strip_suffix("\n") else panic("every line ends with a newline")
}

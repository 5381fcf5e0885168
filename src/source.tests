table Word | text: Str {
  name     | "v"
  note     | "C#4"
  accent   | "é"
}

table Ending | text: Str {
  lf         | "\n"
  cr_lf      | "\r\n"
  cr         | "\r"
}

type Written { words: List<Word>, comment: Word?, ending: Ending }

test "every line that's written is read, with its own words and number" (
  written: List<Written>,
  has_byte_order_mark: Bool,
  has_last_ending: Bool,
) {
  var text: Text = if has_byte_order_mark { "\u{feff}" } else { "" }
  var expected = List<Line>()
  for index, line in written {
    words = line.words.map(word => word.text)
    if not words.is_empty() { expected.push(Line { number: index + 1, words }) }
    text.add(words.join(" "))
    if line.comment is some(word) { text.add(";{word.text}") }

    // An empty line's LF would join the CR before it, and make one ending of the two.
    if text.ends_with("\r") and line.ending == :lf { text.add(" ") }
    if has_last_ending or index + 1 < written.size { text.add(line.ending.text) }
  }

  expect lines(text) == expected
}

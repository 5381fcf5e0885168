// What the tune and the list of jobs have in common: lines of words, with comments after a `;`.

// `line` is none if the mistake is in the file as a whole.
pub data Mistake { line: Int?, message: Text }

pub data Line { number: Int, words: List<Str> }

// A line ends with LF, CR LF or CR alone. Leaves out the lines that have no words.
pub fn lines(text: Str) -> List<Line> {
  var found = List<Line>()
  for index, line in text.lines().flat_map(part => part.split('\r').list()) {
    words = line.cut(';').0.words().list()
    if not words.is_empty() { found.push(Line { number: index + 1, words }) }
  }

  found
}

pub fn Line.mistake(self, take message: Text) -> Mistake { Mistake { line: @number, message } }

pub fn Line.read_number(self, word: Str, what: Str, low: Int, high: Int) -> Int {
  claim if succeeds { low <= result <= high }

  if word.to_int() is some(n) and low <= n <= high { return n }
  fail @mistake("{what} must be a whole number from {low} to {high}, not '{word}'")
}

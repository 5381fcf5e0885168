fn spans(voice: Voice) -> List<Text> {
  voice.notes.map(note => "{note.name} {note.start}-{note.end}")
}

fn mistake_in(text: Str) -> Text {
  _ = parse(text) catch e { return "{e.line else 0}: {e.message}" }
  "none"
}

test "holds, rests and bar lines, over several lines" {
  tune = parse("tempo 150 ; brisk\nvoice a 50\nvoice b 12\n\na C4 - . - | C4\nb - F#2\na - C4")
  expect tune.tempo == 150 and tune.voices.map(voice => voice.pulse) == [50, 12]
  expect spans(tune.voices[0]) == ["C4 0-2", "C4 4-6", "C4 6-7"]
  expect spans(tune.voices[1]) == ["F#2 1-2"]
  expect tune.frames() == 35
}

test "notes have their usual pitches" {
  notes = parse("voice v 50\nv A4 C4 D4 E4 F4 G4 B4 C#5 Db5 Cb5 A0").voices[0].notes
  expect notes.map(note => note.hz().to_fixed(1)).join(" ")
    == "440.0 261.6 293.7 329.6 349.2 392.0 493.9 554.4 554.4 493.9 27.5"
}

test "mistakes name their line" {
  expect mistake_in("") == "0: the tune has no voices"
  expect mistake_in("\ntempo 0") == "2: the tempo must be a whole number from 1 to 1000, not '0'"
  expect mistake_in("tempo 9\ntempo 9") == "2: the tune already has a tempo"
  expect mistake_in("voice a") == "1: expected 'voice NAME PULSE'"
  expect mistake_in("voice a 51") == "1: the pulse must be a whole number from 1 to 50, not '51'"
  expect mistake_in("voice a 5\nvoice a 5") == "2: the name 'a' is taken"
  expect mistake_in("voice a 5\na H4") == "2: 'H4' isn't a note such as C4, F#3 or Bb5"
  expect mistake_in("a C4") == "1: expected 'tempo', 'voice' or a voice's name, not 'a'"
  expect mistake_in("voice a 5\nvoice b 5\nvoice c 5\nvoice d 5\nvoice e 5")
    == "5: the computer has only 4 voices"
}

test "a tune has to end by the last frame" {
  longest = "tempo 50\nvoice a 5\na C4" + " -".repeat(4368)
  expect parse(longest).frames() == 65_535
  expect mistake_in(longest + " .")
    == "0: the tune lasts 65550 frames, but the computer counts only to 65535"
}

test "at another tempo, a tune is what its file would be with that tempo" (
  own: Tempo,
  beats: Tempo,
) {
  notes = "voice a 50\nvoice b 12\na C4 - . E4\nb F#2"
  expect parse("tempo {own}\n{notes}").at_tempo(beats)
    == Tune { ..parse("tempo {beats}\n{notes}"), own_tempo: own }
}

test "a tune has to end by the last frame at the tempo that's played" {
  longest = "voice a 5\na C4" + " -".repeat(4368)
  expect parse(longest).at_tempo(50).frames() == 65_535
  expect parse(longest + " .").at_tempo(50) fails Mistake {
    line: none,
    message: "at tempo 50, the tune lasts 65550 frames, but the computer counts only to 65535",
  }
}

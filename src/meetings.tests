// Listens to notes that meet, and compares each with how it sounds alone.
import ./ear
import ./performance
import ./program
import ./sound_loop { Gap }
import ./tune { Tune }

fn sound_of(song: Tune, gap: Gap) -> List<i16> {
  var samples = List<i16>()
  _ = performance.play(program.build(song, [], gap), (_, heard) => samples.extend(heard))
  samples
}

// The same tune, with the other voices resting.
fn solo(song: Tune, kept: Int) -> Tune {
  var alone = song
  for voice in 0..song.voices.size {
    if voice != kept { alone.voices[voice].notes.clear() }
  }

  alone
}

// Compares the strength of a pitch with each voice's alone, in the samples from `first` up to
// `end`.
fn expect_share(text: Str, hz: F64, first: Int, end: Int, share: F64, voices: [Int]) {
  song = tune.parse(text)
  together = ear.strength(sound_of(song, 39)[first..end], hz)
  for voice in voices {
    expect together >= share * ear.strength(sound_of(solo(song, voice), 39)[first..end], hz)
  }
}

pub const ending_in_unison = """
  voice a 50
  voice b 50
  a G5 - - - - - - - | C5 - - -
  b G3 - - - - - - - | C5 - - -
  """

test "two voices that end on one note don't silence it" {
  expect_share(ending_in_unison, 523.25, 48_000, 71_250, 1.0, [0, 1])
}

pub const joining_in_unison = """
  voice a 25
  voice b 25
  a B4 - - - - - - - | C5 - - - - - - -
  b D2 - - - - - - - | . . . . C5 - - -
  """

test "a voice that joins a held note doesn't silence it" {
  expect_share(joining_in_unison, 523.25, 72_000, 95_250, 1.0, [0, 1])
}

pub const three_in_unison = """
  voice a 50
  voice b 50
  voice c 50
  a B4 - - - - - - - | C5 - - -
  b C4 - - - - - - - | C5 - - -
  c F3 - - - - - - - | C5 - - -
  """

test "three voices on one note are no weaker than one" {
  expect_share(three_in_unison, 523.25, 48_000, 71_250, 1.0, [0, 1, 2])
}

import ./score { Cue }
import ./tune { Note }

fn played(start: Int, end: Int) -> Played {
  note = Note { name: "A4", key: 0, start: 0, end: 1, line: 1 }
  Played { cue: Cue { note, start, end, step: 1, width: 1 }, phase: 0, rest_end: start }
}

test "it measures what each voice really played, whatever it was meant to" {
  var meter =
    Meter([[played(0, 500), played(500, 1000)], [played(0, 1000), played(1000, 1015)]], 200)
  for pass in 0..1100 {
    // The first note starts partway through a wave.
    meter.hear(200 * pass + 6, if pass < 500 { (pass + 3) % 10 < 5 } else { pass % 48 < 5 })
    meter.hear(200 * pass + 106, pass % 12 < 6)
  }

  expect meter.readings().map(voice => voice.map(reading => reading.hz()))
    == [[2400.0, 500.0], [2000.0, none]]
}

expect cents(880.0, 440.0) == 1200.0 and cents(220.0, 440.0) == -1200.0

test "a pulse that lost its first pass to the rest isn't taken for the start of a wave" {
  var meter = Meter([[Played { ..played(10, 500), rest_end: 11 }]], 200)
  for pass in 11..500 { meter.hear(200 * pass + 6, (pass + 2) % 10 < 5) }
  expect meter.readings()[0][0].hz() == 2400.0
}

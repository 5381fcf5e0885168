// Measures each note's pitch from the speaker alone, by timing the starts of its waves. It knows
// whose turn it is and when each note is due, but not the step that the voice was given.
import ./isa { clock_hz }
import ./steering { Played }

// The cycles at which a note's first and last waves began, and how many waves began.
pub type Reading { first: Int = 0, last: Int = 0, waves: Int = 0 }

// Returns none if the note didn't last for one whole wave.
pub fn Reading.hz(self) -> F64? {
  if @waves < 2 { none } else { F64((@waves - 1) * clock_hz) / F64(@last - @first) }
}

pub fn cents(hz: F64, wanted_hz: F64) -> F64 { 1200.0 * (hz / wanted_hz).log2() }

// `current` is the first of the notes that hasn't ended.
type Channel {
  notes: List<Played>,
  readings: List<Reading>,
  current: Size = 0,
  is_on: Bool = false,
}

pub type Meter { period: Int, channels: List<Channel> }

pub fn Meter.new(notes: [List<Played>], period: u16) -> Meter {
  Meter {
    period,
    channels: notes.map(own => Channel { notes: own, readings: List.filled(own.size, Reading {}) }),
  }
}

pub fn Meter.hear(edit self, cycle: Int, is_on: Bool) {
  pass = cycle / @period
  edit channel = @channels[cycle % @period * @channels.size / @period]
  was_on = replace(edit channel.is_on, is_on)
  if was_on or not is_on { return }

  while channel.notes.get(channel.current) is some(note) and note.cue.end <= pass {
    channel.current += 1
  }

  // A note may start partway through a wave, so an edge in its first pass says nothing.
  if channel.notes.get(channel.current) is some(note) and note.onset() < pass {
    edit reading = channel.readings[channel.current]
    if reading.waves == 0 { reading.first = cycle }
    reading.last = cycle
    reading.waves += 1
  }
}

// For each voice, a reading for each of its notes.
pub fn Meter.readings(self) -> List<List<Reading>> { @channels.map(channel => channel.readings) }

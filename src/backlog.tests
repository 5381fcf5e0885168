// Lists of jobs that are more than the computer can keep up with, and plain models of what should
// come of them.
import random
import ./cpu { Signal }
import ./isa
import ./job_parser
import ./jobs { Job, Start }
import ./repeats { Entry }
import ./screen { Screen }
import ./sketches { Sketch, strokes }
import ./tracer { Trace }
import ./tune { Tempo, Tune }

pub type Voices = Int where 1 <= it <= 4

// At its usual tempo it lasts for 4 frames, which is much less than the drawing.
pub fn short_tune_text(voices: Voices, tempo: Tempo = 1000) -> Text {
  var text = "tempo {tempo}\n"
  for voice in 0..voices {
    text.add("voice v{voice} 30\nv{voice} A{voice + 3} - . E{voice + 3} G5\n")
  }

  text
}

pub fn short_tune(voices: Voices, tempo: Tempo = 1000) -> Tune {
  tune.parse(short_tune_text(voices, tempo))
}

// A start and a length. A third of them fill the side, and a third are short.
fn stretch(edit rng: random.Rng, side: Int) -> (Int, Int) {
  length = [side, 1 + rng.below(side), 1 + rng.below(17)][rng.below(3)]
  (rng.below(side - length + 1), length)
}

// A shape of any kind and size, within the `columns` that begin at `left`. If it has a bitmap,
// that's added to the text.
fn any_shape(edit rng: random.Rng, edit text: Text, number: Int, left: Int, columns: Int) -> Text {
  (offset, width) = stretch(edit rng, columns)
  (y, height) = stretch(edit rng, 64)
  x = left + offset
  ink = ["dark", "light", "flip", "flip"][rng.below(4)]
  kind = rng.below(5)
  if kind >= 3 {
    text.add("bitmap b{number}\n")
    for _ in 0..height {
      for _ in 0..width {
        text.push(if rng.below(2) == 1 { '#' } else { '.' })
      }

      text.add("\n")
    }
  }

  match kind {
    0 => "line {ink} {x} {y} {left + rng.below(columns)} {rng.below(64)}"
    1 | 2 => "box {ink} {x} {y} {width} {height}"
    3 => "sprite {ink} b{number} {x} {y}"
    else => "stamp b{number} {x} {y}"
  }
}

// From 20 to 30 jobs of every kind and size, with tight deadlines. Most come in one rush, and the
// rest long after the tune has ended.
pub fn job_text(seed: u32) -> Text {
  var rng = random.new(seed), text = ""
  for number in 0..20 + rng.below(11) {
    shape = any_shape(edit rng, edit text, number, 0, 128)
    from = if rng.below(5) == 0 { 15 + rng.below(10) } else { rng.below(4) }
    text.add("job j{number} from {from} by {from + 1 + rng.below(4)} {shape}\n")
  }

  text
}

// A backlog's jobs nearly all overlap, so they seldom pause. These 40 keep to three lanes, of
// scenery, of what's wanted sooner, and of what's urgent. The more urgent lanes tend to start
// later.
pub fn lanes_text(seed: u32) -> Text {
  var rng = random.new(seed), text = ""
  for number in 0..40 {
    (left, columns, from, time) = match rng.below(4) {
      0 => (0, 64, rng.below(2), 40)
      1 => (64, 47, 1 + rng.below(2), 20)
      else => (111, 17, 1 + rng.below(12), 1)
    }

    shape = any_shape(edit rng, edit text, number, left, columns)
    text.add("job j{number} from {from} by {from + time + rng.below(3)} {shape}\n")
  }

  text
}

pub type Soon = u16 where it < 3
pub type Wish { from: Soon, extra_frames: Soon, sketch: Sketch }
pub type Wishes = List<Wish> where it.size <= 8

// A few jobs of any shape, which shrink well when a test fails.
pub fn jobs_for(wishes: [Wish]) -> List<Entry> {
  wishes.map(wish => Entry {
    job: Job {
      name: "j",
      line: 1,
      from: Start { frame: wish.from },
      deadline: wish.from + 1 + wish.extra_frames,
      shape: wish.sketch.shape(),
    },
  })
}

pub fn jobs_in(text: Str) -> List<Job> { job_parser.parse(text).flat_map(entry => entry.jobs()) }

// Where it comes in the show, before any rounding.
pub fn place(job: Job) -> (u16, Int) { (job.from.frame, job.from.rounded_off) }

// The cycle at which each job signaled that it was done, which it has to do exactly once.
pub fn finishes(seen: Trace, count: Int) -> List<Int> {
  done = seen.signals.filter(signal => signal.effect is :done(_))
  expect done.size == count
  List.filled_by(count, job => {
    (done.first_where(signal => signal.effect == :done(u16(job)))
      else panic("job {job} isn't done")).cycle
  })
}

// What each job painted, found without the plan. Jobs that overlap go in order, so a pixel is
// painted by the first unfinished job whose rectangle holds it.
pub fn paints(seen: Trace, job_list: [Job]) -> List<List<Signal>> {
  var unfinished = List.filled_by(job_list.size, at => at).sorted_by(at => place(job_list[at]))
  var painted = List.filled(job_list.size, List<Signal>())
  areas = job_list.map(job => job.shape.area())
  for signal in seen.signals {
    match signal.effect {
      :speaker(_) => {}
      :paint(_, pixel) => {
        (x, y) = (Int(pixel) % 128, Int(pixel) / 128)
        job = unfinished.first_where(
          at => areas[at].left <= x <= areas[at].right and areas[at].top <= y <= areas[at].bottom
        ) else panic("no unfinished job has the pixel {x}, {y}")
        painted[job].push(signal)
      }
      :done(job) => unfinished.retain(at => at != job)
    }
  }

  painted
}

fn paint(edit shown: Screen, ink: isa.Ink, at: Int) {
  shown.pixels[at] = ink == :dark or (ink == :flip and not shown.pixels[at])
}

// Each frame has what was painted by the time it's shown.
pub fn frames(signals: [Signal], count: Int) -> List<Screen> {
  var shown = Screen {}, all = List<Screen>()
  for signal in signals {
    while all.size < count and signal.cycle > all.size * 96_000 { all.push(shown) }
    if signal.effect is :paint(ink, at) { paint(edit shown, ink, at) }
  }

  all.grow_to(count, shown)
  all
}

// What there would be on the screen if no job were hurried.
pub fn final_picture(job_list: [Job]) -> Screen {
  var shown = Screen {}
  for job in job_list.sorted_by(each => place(each)) {
    for (ink, at) in strokes(job.shape) { paint(edit shown, ink, at) }
  }

  shown
}

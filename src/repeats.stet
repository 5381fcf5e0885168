// Turns a repeating job into its rounds and erasers, each of which is a job like any other.
import ./geometry { Area, Point }
import ./isa { Ink }
import ./jobs { Bitmap, Job, Shape, Start }
import ./screen

pub const max_count = 65_535

pub type Count = Int where 1 <= it <= max_count
pub type Dx = Int where -screen.width < it < screen.width
pub type Dy = Int where -screen.height < it < screen.height

pub data Repeat {
  interval: Count,  // In frames
  times: Count,
  dx: Dx = 0,
  dy: Dy = 0,
  bounce: Area? = none,
  erases: Bool = false,
  more_bitmaps: List<Frozen<Bitmap>> = [],  // They take turns after the shape's own.
}

// A job as it's listed. If it repeats, it has round 0's frames and shape.
pub data Entry { job: Job, repeat: Repeat? = none }

// Mirrors a position at `low` and `high` until it lies between them.
spec fn mirrored(position: Int, low: Int, high: Int) -> Int {
  claim low <= result <= max(low, high)
  decreases max(max(low - position, position - high), 0)

  if low >= high { return low }
  if position < low { return mirrored(2 * low - position, low, high) }
  if position > high { return mirrored(2 * high - position, low, high) }
  position
}

proof fn mirroring_repeats(position: Int, low: Int, high: Int) {
  require low < high

  spec there_and_back = (position - low).floor_mod(2 * (high - low))
  claim mirrored(position, low, high)
    == low + min(there_and_back, 2 * (high - low) - there_and_back)

  decreases max(max(low - position, position - high), 0)

  if position < low { mirroring_repeats(2 * low - position, low, high) }
  if position > high { mirroring_repeats(2 * high - position, low, high) }
}

// Where the rules put a round's left and top edges, if round 0's rectangle is `first`.
spec fn Repeat.place(self, first: Area, round: Int) -> (Int, Int) {
  (left, top) = (first.left + round * @dx, first.top + round * @dy)
  walls = @bounce else return (left, top)
  (
    mirrored(left, walls.left, walls.right - (first.right - first.left)),
    mirrored(top, walls.top, walls.bottom - (first.bottom - first.top)),
  )
}

spec fn Repeat.is_on_screen(self, first: Area, round: Int) -> Bool {
  (left, top) = @place(first, round)
  0 <= left
    and left + first.right - first.left < 128
    and 0 <= top
    and top + first.bottom - first.top < 64
}

spec fn Repeat.is_in_time(self, job: Job, round: Int) -> Bool {
  job.deadline + round * @interval <= 65_535
}

spec fn Repeat.fits_until(self, job: Job, end: Int) -> Bool {
  every round in 0..end {
    @is_on_screen(job.shape.area(), round) and @is_in_time(job, round)
  }
}

// `made` has the rectangle and the frames of the job at this position among the rounds and erasers.
spec fn Repeat.is_placed(self, job: Job, at: Int, made: Job) -> Bool {
  (round, timed_as) = if @erases { (at / 2, (at + 1) / 2) } else { (at, at) }
  @has_area(job, round, made.shape.area())
    and made.from.frame == job.from.frame + timed_as * @interval
    and made.deadline == job.deadline + timed_as * @interval
}

spec fn Repeat.has_area(self, job: Job, round: Int, area: Area) -> Bool {
  first = job.shape.area()
  (area.left, area.top) == @place(first, round)
    and area.right - area.left == first.right - first.left
    and area.bottom - area.top == first.bottom - first.top
}

fn reflect(position: Int, low: Int, high: Int) -> Int {
  require low <= high
  claim result == mirrored(position, low, high)

  room = high - low
  if room == 0 { return low }
  proof mirroring_repeats(position, low, high)
  there_and_back = (position - low).floor_mod(2 * room)
  low + min(there_and_back, 2 * room - there_and_back)
}

// The left and top edges of a round's rectangle, if round 0's is `first`.
fn Repeat.corner(self, first: Area, round: Int) -> (Int, Int) {
  claim result == @place(first, round)

  (left, top) = (first.left + round * @dx, first.top + round * @dy)
  walls = @bounce else return (left, top)
  (
    reflect(left, walls.left, walls.right + 1 - first.width()),
    reflect(top, walls.top, walls.bottom + 1 - first.height()),
  )
}

// How many of `times` rounds stay on the screen, with this much room before and after the first.
fn rounds_within(before: Int, after: Int, step: Int, times: Count) -> Int {
  if step == 0 { return times }
  (if step < 0 { before } else { after }) / step.abs() + 1
}

// The first round that's due after the frame `last`. It isn't found by trying each, since a short
// list can ask for billions.
pub fn Repeat.first_due_after(self, job: Job, last: Int) -> Int? {
  in_time = if job.deadline > last { 0 } else { (last - job.deadline) / @interval + 1 }
  if in_time < @times { in_time } else { none }
}

pub type Misfit = off_screen(round: Int) | overdue(round: Int)

// The first round that can't be drawn. This isn't found by trying each either.
pub fn Repeat.first_misfit(self, job: Job) -> Misfit? {
  require if @bounce is some(walls) { walls.holds(job.shape.area()) }
  claim match result {
    none => @fits_until(job, @times)
    some(:off_screen(round)) =>
      0 <= round < @times and @fits_until(job, round) and not @is_on_screen(job.shape.area(), round)
    some(:overdue(round)) =>
      0 <= round < @times and @fits_until(job, round) and not @is_in_time(job, round)
  }

  area = job.shape.area()
  on_screen = if @bounce is not none {
    @times
  } else {
    min(
      rounds_within(area.left, screen.width - 1 - area.right, @dx, @times),
      rounds_within(area.top, screen.height - 1 - area.bottom, @dy, @times),
    )
  }

  in_time = @first_due_after(job, isa.last_frame) else @times
  if min(on_screen, in_time) >= @times { return none }
  if on_screen <= in_time { :off_screen(on_screen) } else { :overdue(in_time) }
}

fn shifted_point(point: Point, dx: Int, dy: Int) -> Point {
  Point { x: point.x + dx, y: point.y + dy }
}

fn shifted_area(area: Area, dx: Int, dy: Int) -> Area {
  Area {
    left: area.left + dx,
    top: area.top + dy,
    right: area.right + dx,
    bottom: area.bottom + dy,
  }
}

fn Repeat.shape(self, first: Shape, round: Int) -> Shape {
  (left, top) = @corner(first.area(), round)
  (dx, dy) = (left - first.area().left, top - first.area().top)
  match first {
    :box(ink, area) => :box(ink, shifted_area(area, dx, dy))
    :line(ink, from, to) => :line(ink, shifted_point(from, dx, dy), shifted_point(to, dx, dy))
    :sprite(ink, paper, area, own) => {
      turn = round % (1 + @more_bitmaps.size)
      :sprite(
        ink,
        paper,
        shifted_area(area, dx, dy),
        if turn == 0 { own } else { @more_bitmaps[turn - 1] },
      )
    }
  }
}

pub fn round_name(job: Job, round: Int) -> Text { "{job.name}#{round}" }

fn Repeat.round(self, job: Job, round: Int) -> Job {
  Job {
    name: round_name(job, round),
    line: job.line,
    from: Start { frame: u16(job.from.frame + round * @interval) },
    deadline: u16(job.deadline + round * @interval),
    shape: @shape(job.shape, round),
    is_repeated: true,
  }
}

table undoing(ink: Ink) -> Ink {
  :flip  => :flip
  :dark  => :light
  :light => :dark
}

fn eraser(drawn: Job, next: Job) -> Job {
  shape: Shape = match drawn.shape {
    :box(ink, area) => :box(undoing(ink), area)
    :line(ink, from, to) => :line(undoing(ink), from, to)
    :sprite(ink, none, area, rows) => :sprite(undoing(ink), none, area, rows)
    :sprite(_, some(_), area, _) => :box(:light, area)
  }

  Job { ..next, name: "{drawn.name}:erase", shape }
}

// How many rounds and erasers it has.
pub fn Repeat.job_count(self) -> Int {
  if @erases { 2 * @times - 1 } else { @times }
}

// The jobs that it stands for, in the order that they count as listed.
pub fn Entry.jobs(self) -> List<Job> {
  claim if @repeat is some(repeating) {
    result.size == repeating.times + (if repeating.erases { repeating.times - 1 } else { 0 })
      and every at, made in result { repeating.is_placed(@job, at, made) }
  }

  // However fast it moves, nothing of a job that bounces is ever outside its area.
  claim if @repeat?.bounce is some(walls) {
    every made in result { walls.holds(made.shape.area()) }
  }

  repeat = @repeat else return [@job]
  var all = List<Job>()
  for round in 0..repeat.times {
    invariant all.size == if repeat.erases { max(2 * round - 1, 0) } else { round }

    next = repeat.round(@job, round)
    if repeat.erases and all.last() is some(drawn) { all.push(eraser(drawn, next)) }
    all.push(next)
  }

  all
}

// The command: it reads the inputs, builds and plays the program, and saves what came out.
import cli
import io
import system
import ./film { Film }
import ./job_parser
import ./listing
import ./performance
import ./program { Program }
import ./repeats { Entry }
import ./report
import ./retiming { Retiming }
import ./sound_loop { Gap }
import ./source { Mistake }
import ./speaker
import ./tune { Tempo, Tune }
import ./wav

// Builds a program that plays a tune on a one-bit speaker while it draws, and runs it.
data Options {
  tune_file: cli.File,   // the tune to play
  jobs_file: cli.File?,  // what to draw meanwhile
  out: cli.File,         // the folder to write to
  gap: Gap = 39,         // the cycles for drawing after each voice's update
  tempo: Tempo?,         // play the whole show at this many beats a minute
}

Options is cli.Cli {
  tune_file as "TUNE",
  jobs_file as "JOBS",
  out as "-o --out FOLDER",
  gap as "--gap CYCLES",
  tempo as "--tempo BEATS"
}

// Something in the inputs that the user has to change.
data Refusal { message: Text }

fn refusal(file: cli.File, mistake: Mistake) -> Refusal {
  line = if mistake.line is some(number) { ":{number}" } else { "" }
  Refusal { message: "{file.text()}{line}: {mistake.message}" }
}

fn read_jobs(file: cli.File) -> List<Entry> {
  text = io.read_text(file.path())
  job_parser.parse(text) catch mistake { fail refusal(file, mistake) }
}

fn played_tune(text: Str, tempo: Tempo?) -> Tune {
  claim if succeeds { result.tempo == (tempo else result.own_tempo) }

  written = tune.parse(text)
  written.at_tempo(tempo else written.tempo)
}

// If there are several mistakes, the order of these steps decides which is named.
fn build(options: Options) -> Program {
  text = io.read_text(options.tune_file.path())
  entries = if options.jobs_file is some(file) { read_jobs(file) } else { List<Entry>() }
  song = played_tune(text, options.tempo) catch mistake { fail refusal(options.tune_file, mistake) }
  if options.jobs_file is some(file) {
    Retiming(song).ensure_in_time(entries) catch mistake { fail refusal(file, mistake) }
  }

  program.build(song, entries, options.gap) catch e {
    fail match e {
      Mistake(mistake) => refusal(options.tune_file, mistake)
      program.TooLarge(_) => Refusal {
        message: "the program doesn't fit in a cartridge of {program.rom_limit} bytes",
      }
    }
  }
}

// Returns the path of a file to save, which mustn't be one of the inputs.
fn output(options: Options, name: Str) -> Path {
  path: Path = "{options.out.path()}/{name}"
  is_input = io.is_same_file(path, options.tune_file.path())
    or (options.jobs_file is some(file) and io.is_same_file(path, file.path()))
  if is_input {
    fail Refusal { message: "{name} is an input, so choose another folder for --out" }
  }

  path
}

fn run(options: Options) {
  built = build(options)
  io.make_folders(options.out.path())
  rom_path = output(options, "program.bin")
  listing_path = output(options, "program.txt")
  sound_path = output(options, "sound.wav")
  frames_path = output(options, "frames.gif")
  report_path = output(options, "report.txt")

  io.save(rom_path, built.rom)
  io.save(listing_path, listing.text(built.power_on().chart))
  var outcome = performance.Outcome {}, frames = Film()
  io.save_with(sound_path, add => {
    add(wav.header(speaker.samples_per_second, u32(built.frames * speaker.samples_per_frame)))
    outcome = performance.play(built, (shown, samples) => {
      frames.add(shown)
      add(wav.data(samples))
    })
  })

  io.save(frames_path, frames.finish())
  io.save(report_path, report.full(built, outcome))
  io.write_stdout(report.summary(built, outcome))
}

pub fn main() -> u8 {
  options = cli.read<Options>("beeper") catch e { return cli.report(e) }
  run(options) catch e {
    return match e {
      Refusal(refused) => io.report(1, "beeper: {system.unquoted_line(refused.message)}")
      io.Error(error) => io.report(2, "beeper: {error}")
    }
  }

  0
}

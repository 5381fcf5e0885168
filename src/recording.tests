// Builds a program and plays it, without the command, and keeps all that came out.
import ./backlog { Voices, short_tune }
import ./cpu { Signal }
import ./job_parser
import ./performance { Outcome }
import ./program { Program }
import ./screen { Screen }
import ./sound_loop { Gap }

pub data Recording { built: Program, outcome: Outcome, screens: List<Screen>, samples: List<i16> }

pub fn record(take built: Program) -> Recording {
  var screens = List<Screen>(), samples = List<i16>()
  outcome = performance.play(built, (shown, heard) => {
    screens.push(shown)
    samples.extend(heard)
  })

  Recording { built, outcome, screens, samples }
}

// A program that draws these jobs beside the short tune.
pub fn build_jobs(job_text: Str, voices: Voices, gap: Gap) -> Program {
  program.build(short_tune(voices), job_parser.parse(job_text), gap)
}

pub fn signals_of(built: Program, passes: Int) -> List<Signal> {
  var running = built.power_on(), signals = List<Signal>()
  for _ in 0..passes { running.run_pass(edit signals) }
  signals
}

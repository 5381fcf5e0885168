// Runs the real main on a simulated machine, and reads what it saved.
import server/scenarios { CommandResult, read_file, read_file_bytes, run_command, write_file }
import ./main
import ./tracer { Trace }
import ./viewer

pub const one_note = "voice v 50\nv A4\n"
pub const duet = "tempo 750\nvoice lead 50\nvoice bass 25\nlead A5 - C6\nbass A3 - -\n"

// The machine starts with the duet, in a file named tune.
pub fn with_tool(scene: fn()) {
  scenarios.run(main.main, autostart: false, files: [("tune", duet)], scene)
}

// Writes the files tune and jobs, and runs the command on them, to save in the folder o.
pub fn run_show(tune_text: Str, job_text: Str? = none, options: Str = "") -> CommandResult {
  write_file("tune", tune_text)
  listed = job_text else return run_command("tune -o o {options}")
  write_file("jobs", listed)
  run_command("tune jobs -o o {options}")
}

pub fn printed(summary: Str) -> CommandResult { CommandResult { stdout: "{summary}\n" } }

pub fn refused(message: Str) -> CommandResult {
  CommandResult { exit_code: 1, stderr: "beeper: {message}\n" }
}

pub fn saved(path: Str) -> List<u8> { read_file_bytes(path) else panic("{path} wasn't saved") }

pub fn saved_text(path: Str) -> Text { read_file(path) else panic("{path} wasn't saved") }

// The saved report's rows, without their padding. The jobs come last.
pub fn report_rows() -> List<Text> {
  saved_text("o/report.txt").lines().map(row => row.words().list().join(" "))
}

// Those of each frame of the saved film.
pub fn dark_pixels() -> List<List<(Int, Int)>> {
  viewer.frames(saved("o/frames.gif")).map(shown => {
    var found = List<(Int, Int)>()
    for at, is_dark in shown.pixels {
      if is_dark { found.push((at % 128, at / 128)) }
    }

    found
  })
}

// Runs the program.bin that a run saved, for as long as its sound lasts.
pub fn replay(ran: CommandResult) -> Trace {
  expect ran.exit_code == 0 and ran.stderr == ""
  samples = (saved("o/sound.wav").size - 44) / 2
  tracer.run(saved("o/program.bin"), samples * 100)
}

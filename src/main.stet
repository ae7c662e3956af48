import cli
import io
import system
import ./chart
import ./destination
import ./job { Answer, Job }
import ./layout
import ./option_values
import ./plan { Findings }
import ./profile
import ./records
import ./report
import ./simulation
import ./units { BadInput }

// Charts liquid holdup along a pipeline as a PPM picture, with distance across and time down.
data Options {
  profile: cli.File,            // CSV with distance_m and elevation_m
  simulation: cli.File,         // CSV with time_s, distance_m, holdup and velocity_m_s
  pigs: List<Text>,             // launch a pig, as in 30m or 1h,slip=8,drive=2.5
  plan: Text?,                  // print a table of launches, as in 0,until=2h,every=10m,gap=500
  slope_over: Text?,            // judge each slope over at least this length
  out: cli.File?,               // where to save the chart, in place of standard output
  width: layout.Width = 1200,   // in pixels
  height: layout.Height = 800,  // in pixels
}

Options is cli.Cli {
  profile as "PROFILE",
  simulation as "SIMULATION",
  pigs as "-p --pig TIME",
  plan as "--plan TIMES",
  slope_over as "--slope-over METRES",
  out as "-o --out FILE"
}

type LostTable { cause: io.Error }
type LostMessage { cause: system.FsError }

fn run(options: Options) {
  claim before io.save_or_print(target, _) {
    any destination.check_for_chart(checked, _) returned _ { identical(checked?.path(), target) }
  }

  claim before io.write_stdout(_) { destination.check_for_table returned _ }
  claim never uses Stdout except [io.save_or_print, io.write_stdout]
  claim never uses files except [io.read, io.stat, io.is_same_file, io.save_or_print]

  // A run only succeeds if all that it wrote got through. The log wouldn't say if it hadn't.
  claim never uses Log except [Stderr.write]
  claim if succeeds {
    every Stderr.write(_) returned outcome { outcome == :done }
  }

  job = read_job(options)
  (out, inputs) = (options.out, [options.profile, options.simulation])
  has_chart = job.plan is none or out is not none
  if has_chart { destination.check_for_chart(out, inputs) }
  if job.plan is not none { destination.check_for_table(out, inputs) }

  answer = job.answer()
  if has_chart { write_chart(job, answer, options) }
  if answer.findings is some(found) { write_table(found) }
  write_messages(job, answer)
}

// If several things are wrong, the first of them here is the one that's refused.
fn read_job(options: Options) -> Job {
  slope_over = option_values.parse_slope_over(options.slope_over)
  line = load(options.profile, text => profile.parse(text, slope_over))
  grid = load(options.simulation, text => simulation.parse(text, line))
  fixed_pigs = options.pigs.map(text => option_values.parse_pig(text, grid.times))
  refuse_second_plan()
  plan = options.plan.map(text => option_values.parse_plan(text, grid.times))
  Job { line, grid, fixed_pigs, plan }
}

fn load<T: Owned>(file: cli.File, parse: fn(Str) -> T fails BadInput) -> T {
  bytes = io.read(file.path()) catch e { fail BadInput { message: e.unquoted() } }
  parse(records.text_of(bytes)) catch e { fail BadInput { message: "{file.text()}: {e.message}" } }
}

// std/cli keeps the last of a repeated option. Its `reject_repeats` would refuse a second -o too,
// and --help would say of a list that it can be repeated.
fn refuse_second_plan() {
  var uses = 0
  for argument in Env.args() {
    if argument == "--" { break }
    if argument.cut('=').0 == "--plan" { uses += 1 }
  }

  if uses > 1 { fail BadInput { message: "--plan can only be given once" } }
}

fn write_chart(job: Job, answer: Answer, options: Options) {
  windows = answer.findings?.windows else []
  ppm = chart.draw(job.line, job.grid, answer.tracks, options.width, options.height, windows)
    .to_ppm()
  io.save_or_print(options.out?.path(), add => add(ppm))
}

fn write_table(findings: Findings) {
  io.write_stdout(report.table_of(findings.trials)) catch cause { fail LostTable { cause } }
}

fn write_messages(job: Job, answer: Answer) {
  for i, followed in answer.tracks { tell(report.describe(i + 1, followed)) }
  if answer.findings is some(found) { tell(report.describe_windows(found.windows)) }
  for warning in [job.grid.length_warning(job.line), job.grid.holdup_warning()] {
    if warning is some(text) { tell("holdup: warning: {text}") }
  }
}

// Prints to standard error. `io.print_error` would ignore a failure.
fn tell(message: Str) {
  if Stderr.write("{message}\n") is :failed(cause) { fail LostMessage { cause } }
}

fn main() -> u8 {
  options = cli.read<Options>("holdup") catch e { return cli.report(e) }
  run(options) catch e {
    return match e {
      BadInput(bad) => io.report(2, "holdup: {system.unquoted_line(bad.message)}")
      io.Error(cause) => io.report(1, "holdup: can't write the chart: {cause}")
      LostTable(lost) => io.report(1, "holdup: can't write the table: {lost.cause}")
      LostMessage(lost) => io.report(1, "holdup: can't write a report or a warning: {lost.cause}")
    }
  }

  0
}

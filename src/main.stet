// linktree [OPTIONS] LAYOUT
//
// Simulates the switches of a layout, and prints what happened and which links carry traffic.
import cli
import io
import system
import ./conditions { Conditions, Percent }
import ./layout
import ./random_crashes
import ./report
import ./simulator
import ./survey { Survey }
import ./switch { Ticks }
import ./tree

// Simulates a layout of switches, and shows which links carry traffic.
data Options {
  file: cli.FileOrDash,  // the layout, or - for standard input
  loss: Percent = 10,    // percent of messages that are lost
  repeat: Percent = 10,  // percent of the rest that arrive twice
  delay: Ticks = 5,      // the most ticks that a message takes
  crashes: u32 = 0,      // random crashes to add after the layout's events
  hello: Ticks = 3,      // ticks between a port's messages when it has no news
  timeout: Ticks = 60,   // ticks of silence before a neighbor is given up
  seed: Int = 1,         // picks the run; the same seed gives the same one
  trace: Bool,           // also show each change of a root or a link
  survey: Bool,          // try each single failure, and show who loses traffic
}
  where not (survey and trace), "--survey can't be used with --trace",
    not (survey and crashes > 0), "--survey can't be used with --crashes above 0"

Options is cli.Cli { file as "LAYOUT" }

fn Options.conditions(self) -> Conditions {
  Conditions {
    loss: @loss,
    repeat: @repeat,
    delay: @delay,
    hello: @hello,
    timeout: @timeout,
    seed: @seed,
  }
}

const exit_not_settled: u8 = 1
const exit_bad_input: u8 = 2
const exit_output_lost: u8 = 3
const exit_weak_point: u8 = 4

fn read_layout(file: cli.FileOrDash) -> layout.Layout {
  bytes = io.reader_or_stdin(file.path()).read_all()
  layout.parse(bytes.utf8() else fail layout.Error { message: "the layout isn't UTF-8 text" })
}

// Prints the run as it goes, and returns whether the network settled.
fn simulate_and_print(plan: layout.Layout, options: Options) -> Bool {
  claim if succeeds and result {
    any simulator.run(_, _, _, _) returned outcome { outcome.verdict is :settled(_) }
  }

  var is_settled = false
  io.with_stdout(print => {
    outcome = simulator.run(
      plan,
      options.conditions(),
      (tick, change) => print(report.timeline_entry(plan, tick, change)),
      is_traced: options.trace,
    )
    print(report.summary(plan, outcome))
    is_settled = outcome.verdict is :settled(_)
  })

  is_settled
}

// Prints the survey, and returns the exit code.
fn survey_and_print(plan: layout.Layout, options: Options) -> u8 {
  claim if succeeds and result != exit_not_settled {
    any survey.run(_, _) returned surveyed {
      surveyed is some(found) and result == survey_exit_code(found)
    }
  }

  found = survey.run(plan, options.conditions()) else {
    // This repeats the plain run to print it, since its timeline could be too long to hold back.
    _ = simulate_and_print(plan, options)
    return exit_not_settled
  }

  io.with_stdout(print => print(report.survey_summary(plan, found)))
  survey_exit_code(found)
}

fn survey_exit_code(found: Survey) -> u8 {
  claim (result == 1) == any trial in found.trials { trial.recovery is none }
  claim (result == 0)
    == (tree.root_count(found.plain.network) == 1
      and every trial in found.trials { trial.recovery is not none and trial.cut_off.size == 0 })
  claim result is 0 | 1 | 4

  if found.unsettled_count() > 0 { return exit_not_settled }
  is_one_tree = tree.root_count(found.plain.network) == 1
  if is_one_tree and found.weak_point_count() == 0 { 0 } else { exit_weak_point }
}

fn complain(exit_code: u8, message: Str) -> u8 {
  io.report(exit_code, "linktree: {system.unquoted_line(message)}")
}

fn main() -> u8 {
  // `cli.report` gives 0 for --help.
  claim if result == 0 {
    simulate_and_print returned true or survey_and_print returned 0 or cli.report called
  }

  claim every survey_and_print(_, _) returned code { result == code }

  options = cli.read<Options>("linktree") catch e { return cli.report(e) }
  var plan = read_layout(options.file) catch e {
    return match e {
      layout.Error(problem) => complain(exit_bad_input, problem.message)
      io.Error(problem) => complain(exit_bad_input, "{problem}")
    }
  }

  random_crashes.add(edit plan, options.crashes, options.timeout, options.seed) catch e {
    return complain(exit_bad_input, e.message)
  }

  {
    if options.survey { return survey_and_print(plan, options) }
    if simulate_and_print(plan, options) { 0 } else { exit_not_settled }
  } catch e {
    match e {
      layout.Error(problem) => complain(exit_bad_input, problem.message)
      io.Error(problem) => complain(exit_output_lost, "the output is incomplete: {problem}")
    }
  }
}

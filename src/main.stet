// linktree [OPTIONS] LAYOUT
//
// Simulates the switches of a layout, and prints what happened and which links carry traffic.
import cli
import io
import system
import ./conditions { Conditions, Percent }
import ./layout
import ./outages
import ./report
import ./simulator
import ./switch { Ticks }

// Simulates a layout of switches, and shows which links carry traffic.
data Options {
  file: cli.FileOrDash,  // the layout, or - for standard input
  loss: Percent = 10,    // percent of messages that are lost
  repeat: Percent = 10,  // percent of the rest that arrive twice
  delay: Ticks = 5,      // the most ticks that a message takes
  crashes: u32 = 0,      // random crashes to add after the layout's events
  hello: Ticks = 3,      // ticks between a port's messages when it has no news
  timeout: Ticks = 60,   // ticks of silence before a neighbor is given up
  seed: Int = 1,         // picks the run; the same seed gives the same one
  trace: Bool,           // also show each change of a root or a link
}

Options is cli.Cli { file as "LAYOUT" }

const exit_not_settled: u8 = 1
const exit_bad_input: u8 = 2
const exit_output_lost: u8 = 3

fn read_layout(file: cli.FileOrDash) -> layout.Layout {
  bytes = io.reader_or_stdin(file.path()).read_all()
  layout.parse(bytes.utf8() else fail layout.Error { message: "the layout isn't UTF-8 text" })
}

// Prints the run as it goes, and returns whether the network settled.
fn simulate_and_print(plan: layout.Layout, options: Options) -> Bool {
  claim if succeeds and result {
    any simulator.run(_, _, _, _) returned outcome { outcome.verdict is :settled(_) }
  }

  conditions = Conditions {
    loss: options.loss,
    repeat: options.repeat,
    delay: options.delay,
    hello: options.hello,
    timeout: options.timeout,
    seed: options.seed,
  }

  var is_settled = false
  io.with_stdout(print => {
    outcome = simulator.run(
      plan,
      conditions,
      (tick, change) => print(report.timeline_entry(plan, tick, change)),
      is_traced: options.trace,
    )
    print(report.summary(plan, outcome))
    is_settled = outcome.verdict is :settled(_)
  })

  is_settled
}

fn complain(exit_code: u8, message: Str) -> u8 {
  io.report(exit_code, "linktree: {system.unquoted_line(message)}")
}

fn main() -> u8 {
  // `cli.report` gives 0 for --help.
  claim if result == 0 { simulate_and_print returned true or cli.report called }

  options = cli.read<Options>("linktree") catch e { return cli.report(e) }
  var plan = read_layout(options.file) catch e {
    return match e {
      layout.Error(problem) => complain(exit_bad_input, problem.message)
      io.Error(problem) => complain(exit_bad_input, "{problem}")
    }
  }

  outages.add(edit plan, options.crashes, options.timeout, options.seed) catch e {
    return complain(exit_bad_input, e.message)
  }

  is_settled = simulate_and_print(plan, options) catch e {
    return complain(exit_output_lost, "the output is incomplete: {e}")
  }

  if is_settled { 0 } else { exit_not_settled }
}

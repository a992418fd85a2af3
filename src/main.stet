// The command that drives the simulator. Only this module reads or prints.
import cli
import io
import system
import ./report { Tally }
import ./scenario { Scenario }
import ./simulator { Conditions, Simulator }

// Simulates two-phase commit across systems that presume abort, presume commit or only read.
type Command =
  | run(scenario: cli.File, RunOptions)  // run a scenario, and report what's left

data RunOptions {
  stop: Size?,    // report after this many steps
  gap: u32 = 20,  // ticks between the starts of two changes
}

Command is cli.Cli
RunOptions is cli.Cli { stop as "--stop STEP", gap as "--gap TICKS" }

type InvalidInput { message: Text }

fn main() -> u8 {
  command = cli.read<Command>("commits") catch e { return cli.report(e) }
  summary = execute(command) catch e {
    return io.report(2, "commits: {system.unquoted_line(e.message)}")
  }

  Console.print(summary.trim_end())
  0
}

fn execute(command: Command) -> Text {
  match command {
    :run(file, options) => run(load(file), options)
  }
}

fn load(file: cli.File) -> Scenario {
  text = io.read_text(file.path()) catch e { fail InvalidInput { message: "{e.unquoted()}" } }
  scenario.parse(text) catch e {
    fail InvalidInput { message: "{file.text()}:{e.number}: {e.message}" }
  }
}

fn run(scenario: Scenario, options: RunOptions) -> Text {
  var simulator = Simulator(scenario, Conditions { gap: options.gap }), tally = Tally()
  while simulator.step_count != options.stop and simulator.advance() is some(step) {
    tally.add(step)
  }

  report.summarize(simulator, tally)
}

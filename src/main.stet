// The command that drives the simulator. Only this module reads or prints.
import cli
import io
import system
import ./network { Faults, LossPercent, Percent }
import ./places { Limit }
import ./report { Tally }
import ./scenario { Scenario }
import ./simulator { Conditions, Crash, Downtime, Outage, Simulator, usual_outage }
import ./sweep { Sweep }
import ./trace

// Simulates two-phase commit across systems that presume abort, presume commit or only read.
type Command =
  | run(scenario: cli.File, RunOptions)      // run a scenario, and report what's left
  | sweep(scenario: cli.File, SweepOptions)  // crash each node after each step in turn

data RunOptions {
  trace: Bool,              // print every step
  crash: List<Text>,        // crash a node after a step, for TICKS (1 to 1,000,000) or else 25
  kill: List<Text>,         // crash a node after a step, for good
  stop: Size?,              // report after this many steps
  gap: u32 = 20,            // ticks between the starts of two changes
  log_limit: Limit?,        // places in the coordinator's log, if it's limited
  make_room: Bool,          // when that log is full, force a finished change's end record
  log_report: Bool,         // report when each change held its place in that log
  lose: LossPercent = 0,    // chance that a message is lost
  delay: Percent = 0,       // chance that a message is late
  duplicate: Percent = 0,   // chance that a message arrives twice
  crash_rate: Percent = 0,  // chance of a crash after a step (spared past its change's 10th tick)
  seed: u64 = 1,            // the same seed gives the same run
}

data SweepOptions {
  depth: Size = 1,    // the most crashes in one run
  gap: u32 = 20,      // ticks between the starts of two changes
  log_limit: Limit?,  // places in the coordinator's log, if it's limited
  make_room: Bool,    // when that log is full, force a finished change's end record
}

Command is cli.Cli
SweepOptions is cli.Cli { gap as "--gap TICKS", log_limit as "--log-limit N" }

RunOptions is cli.Cli {
  crash as "--crash NODE@STEP[+TICKS]",
  kill as "--kill NODE@STEP",
  stop as "--stop STEP",
  gap as "--gap TICKS",
  log_limit as "--log-limit N",
  lose as "--lose PERCENT",
  delay as "--delay PERCENT",
  duplicate as "--duplicate PERCENT",
  crash_rate as "--crash-rate PERCENT"
}

type InvalidInput { message: Text }

fn main() -> u8 {
  command = cli.read<Command>("commits") catch e { return cli.report(e) }
  summary = execute(command) catch e {
    return io.report(2, "commits: {system.unquoted_line(e.message)}")
  }

  Console.print(summary.trim_end())
  0
}

fn execute(command: Command) -> Text {
  match command {
    :run(file, options) => run(load(file), options)
    :sweep(file, SweepOptions { depth, gap, log_limit, make_room }) => {
      conditions = Conditions { gap, log_limit, makes_room: make_room }
      Sweep.of(load(file), conditions, depth).summarize()
    }
  }
}

fn load(file: cli.File) -> Scenario {
  text = io.read_text(file.path()) catch e { fail InvalidInput { message: "{e.unquoted()}" } }
  scenario.parse(text) catch e {
    fail InvalidInput { message: "{file.text()}:{e.number}: {e.message}" }
  }
}

fn run(scenario: Scenario, options: RunOptions) -> Text {
  // Rule 11: whatever the other options, no step is simulated beyond those that were asked for.
  claim if options.stop is some(stop) { Simulator.advance.calls.size <= stop }

  var simulator = Simulator(scenario, read_conditions(scenario, options)), tally = Tally()
  if options.trace {
    Console.print(trace.opening(simulator.early_crashes).join("\n"))
  }

  while simulator.step_count != options.stop and simulator.advance() is some(step) {
    invariant simulator.step_count == Simulator.advance.calls.size

    tally.add(step)
    if options.trace { Console.print(trace.narrate(step).join("\n")) }
  }

  if options.trace { Console.print("") }
  summary = report.summarize(simulator, tally)
  if options.log_report { "{summary}\n{report.summarize_log(simulator, tally)}" } else { summary }
}

fn read_conditions(scenario: Scenario, options: RunOptions) -> Conditions {
  crashes = options.crash.map(text => read_crash(scenario, text, is_kill: false))
    + options.kill.map(text => read_crash(scenario, text, is_kill: true))
  faults = Faults { lose: options.lose, delay: options.delay, duplicate: options.duplicate }
  Conditions {
    gap: options.gap,
    log_limit: options.log_limit,
    makes_room: options.make_room,
    crashes,
    crash_rate: options.crash_rate,
    faults,
    seed: options.seed,
  }
}

fn read_crash(scenario: Scenario, text: Str, is_kill: Bool) -> Crash {
  (name, timing) = text.cut_last('@')
  (digits, length) = (timing else "").cut('+')
  if digits.parse_digits(10) is some(number) and Size.of(number) is some(after_step) {
    node = scenario.nodes().first_where(node => node.name() == name)
      else fail InvalidInput { message: "no node is called {name}" }
    return Crash { node, after_step, outage: read_outage(length, is_kill) }
  }

  fail InvalidInput { message: "expected NODE@STEP, as in coordinator@12, and not {text}" }
}

// `length` is what follows the +, if there is one.
fn read_outage(length: Str?, is_kill: Bool) -> Outage {
  digits = length else return if is_kill { :for_good } else { usual_outage }
  if is_kill {
    fail InvalidInput { message: "--kill is for good, so it can't have +{digits}" }
  }

  if digits.parse_digits(10) is some(number) and Downtime.of(number) is some(downtime) {
    return :lasting(downtime)
  }

  fail InvalidInput { message: "expected an outage of +1 to +1000000 ticks, and not +{digits}" }
}

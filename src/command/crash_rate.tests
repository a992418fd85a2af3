// Tests of `--crash-rate`.
import server/scenarios
import ../main { RandomFaults, commits, printed, traced }
import ../places { Limit }
import ../samples { many_changes, payroll, two_changes }

with scenarios

test "--help says that --crash-rate spares some steps" {
  expect commits("", "run --help").stdout
    .lines()
    .any(line => line.contains("--crash-rate") and line.contains("spared"))
}

// At a rate of 100, the trace has a crash after each step in a change's first 10 ticks, and no
// other random one.
fn expect_a_crash_after_each_early_step(text: Str, options: Str, planned_count: Int = 0) {
  var began = Map<Text, Int>(), early_count = 0, crash_count = 0
  for line in traced(text, "{options} --crash-rate 100")[1..] {
    if line.contains("***") {
      crash_count += 1
      continue
    }

    [_, digits, change, ..] = line.words().list() else panic("a step has a tick and a change")
    tick = digits.to_int() else panic("a tick is a number")
    if line.contains(" begins") { began[change] = tick }
    if tick < began[change] + 10 { early_count += 1 }
  }

  expect crash_count == early_count + planned_count
}

test "--crash-rate can crash any node, after any step in a change's first 10 ticks" {
  expect_a_crash_after_each_early_step(payroll, "")
  crashes = traced(payroll, "--crash-rate 100", "***")
  for node in ["coordinator", "ledger", "bank", "pensions", "tax-codes"] {
    expect crashes.any(line => line.ends_with("*** {node} crashes ***"))
  }
}

test "a crash follows each early step on a network that repeats every message" {
  expect_a_crash_after_each_early_step(two_changes, "--duplicate 100")
}

test "a change's first 10 ticks count from when it gets its place in a full log" {
  options = "--crash bank@28+100 --log-limit 1"
  expect_a_crash_after_each_early_step(payroll, options, planned_count: 1)
}

test "a crash follows each early step of a run that makes room" {
  options = "--gap 0 --delay 30 --seed 2 --log-limit 1"
  expect traced(payroll, "{options} --crash-rate 100")
    != traced(payroll, "{options} --make-room --crash-rate 100")
  expect_a_crash_after_each_early_step(payroll, "{options} --make-room")
}

test "--crash-rate adds to the crashes that were asked for" {
  expect traced(payroll, "--kill bank@1 --crash-rate 50", "*** bank crashes for good ***").size == 1
}

// Whether a crash came right after each change's beginning.
fn crashes_at_beginnings(text: Str, options: Str) -> List<Bool> {
  var hits = List<Bool>(), is_after_beginning = false
  for line in traced(text, options) {
    if is_after_beginning { hits.push(line.contains("***")) }
    is_after_beginning = line.contains(" begins")
  }

  hits
}

test "at a rate of 100, a crash follows every change's beginning, and the run ends" (
  faults: RandomFaults,
  seed: u64,
  log_limit: Limit?,
  make_room: Bool,
) {
  set_time_limit(120s)
  options = RandomFaults { ..faults, crash_rate: 100 }.options(seed)
    + (if log_limit is some(limit) { " --log-limit {limit}" } else { "" })
    + (if make_room { " --make-room" } else { "" })
  expect crashes_at_beginnings(many_changes(20), options) == List.filled(20, true)
}

test "the last changes meet the crash rate as much as the first" {
  set_time_limit(120s)
  (gap, log_option): (u8, Str) = each((20, ""), (0, ""), (5, "--log-limit 1"))
  faults = RandomFaults { gap, lose: 0, delay: 0, duplicate: 0, crash_rate: each(10, 50) }
  runs = List.filled_by(80, seed => {
    crashes_at_beginnings(many_changes(100), "{faults.options(u64(seed))} {log_option}")
  })

  // Each quarter has 2,000 beginnings in all. The margin is four standard deviations.
  margin = if faults.crash_rate == 10 { 54 } else { 90 }
  for first in 0..100 by 25 {
    count = runs.sum(hits => hits[first..first + 25].count(is_hit => is_hit))
    expect (count - 20 * faults.crash_rate).abs() <= margin
  }
}

test "a higher crash rate commits fewer changes" {
  set_time_limit(120s)
  counts = [0, 3, 5, 100].map(crash_rate => {
    faults = RandomFaults { gap: 20, lose: 0, delay: 0, duplicate: 0, crash_rate }
    printed(many_changes(1000), faults.options(seed: 1))
      .count("ledger committed, pensions committed")
  })

  expect 1000 == counts[0] > counts[1] > counts[2] > counts[3]
}

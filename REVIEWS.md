# Reviews

## 2027-01-09, at f5cf249

Two bugs, both with `--crash-rate`. No run gave a wrong outcome or lost a record that was needed.

### Bugs

**1. With `--crash-rate`, a log limit that no change runs into changes the run.**

    tmp/commits run examples/payroll.txt --gap 3 --lose 10 --crash-rate 10 --seed 2 --log-report
    tmp/commits run examples/payroll.txt --gap 3 --lose 10 --crash-rate 10 --seed 2 --log-report --log-limit 3

- Right: the same output twice. The first says "Most places held at once: 3", and README.md says that
  "a limit that's as high as the most places held without one changes nothing". That's how a user
  would check the size that they chose for the log.
- Seen: 110 steps become 122, and enroll-cy and retire-di free their places at tick 91 and not 71.
  `--trace` shows a crash of pensions that only the second run has. No change waits for a place.
- It came up in 33 of about 9,600 random pairs of runs, always with `--crash-rate`.

**2. With `--crash-rate`, a run that stops after 20 steps can take minutes.**

    { echo system ledger presumes-abort; echo system pensions presumes-commit
      seq 0 2999 | sed 's/.*/change e& ledger pensions/'; } > tmp/bureau.txt
    tmp/commits run tmp/bureau.txt --crash pensions@0+1000000 --stop 20 --crash-rate 1

- Right: a report at once. NOTES.md's rule 11 says that a run's work is in proportion to its steps
  and crashes, and this one has 20 steps. Without `--crash-rate` it takes under 0.1 s and 13 MB.
- Seen: "Outcomes after 20 steps" came after 155 s and 1.4 GB. With 1,000 changes it took 45 s, and
  with 100 it took 3 s. It takes a long outage to show this.

### For the owner to decide

Each was tried, on examples/payroll.txt. NOTES.md gives all but the last as rules.

- **`--make-room` hardly helps in an outage.** It passes over a change that still awaits someone,
  though the ticket says to close out the longest holder. With `--crash bank@28+100 --log-limit 1`, the
  wait only falls from 88 ticks to 84. I agree with NOTES.md that the ticket's rule would break SPEC.md.
- **A change that everyone acknowledged can block the log for good.** With
  `--crash coordinator@20 --kill ledger@20 --log-limit 1`, the crash loses hire-ada's end record, and
  ledger can't acknowledge again. The other four changes never begin.
- **"Longest wait to begin" leaves out changes that never begin.** That same run, with `--log-report`,
  shows a longest wait of 0. Only the next line, "Changes not begun: 4", tells of the trouble.
- **The report hides a reader that caused an abort.** With `--kill tax-codes@0`, three more changes
  abort, and each says "tax-codes only read". With `--duplicate 50 --delay 10 --seed 22`, enroll-cy
  aborts because tax-codes answers a repeated prepare with no, after it voted yes.
- **A file whose lines end in a bare carriage return is read as one line.** If it starts with a
  comment, as payroll.txt does, the run has no changes, and exits with 0 and no warning.

### What I tried

- 12,000 random scenarios, with crashes, kills, network faults and `--stop`. Each ran with no limit,
  with a small one, and with `--make-room` too. A separate checker replayed each trace, and compared
  the outcomes, write counts, kept records, places and closings with the report and the rules.
- Whether a limit that's high enough changes a run (bug 1), and whether `--make-room` then does (no).
- Every command in README.md, whose numbers are right, and the edges of the options' ranges.
- Scenarios that are empty, doubled, cut short, piped, linked, in CRLF or not UTF-8, a report given as
  a scenario, and names with `@`, `+`, `#`, keywords, and wide or right-to-left letters.
- One change across 20,000 systems, and 50,000 changes with a trace or with 25,000 places. Each took
  under a second.

## 2027-01-09, second review, at 363617c

One more bug, a slow run. No run gave a wrong outcome or lost a record that was needed. The code
hasn't changed since the review above, so its two bugs are still open.

### Bugs

**3. With random crashes, many changes across many systems take minutes.**

    { seq 200 | sed 's/.*/system s& presumes-commit/'
      seq 2000 | sed "s/.*/change e& $(seq -s ' ' -f s%g 200)/"; } > tmp/wide.txt
    tmp/commits run tmp/wide.txt --gap 0 --crash-rate 10

- Right: a report in seconds. NOTES.md's rule 11 says that a run's work is in proportion to its steps
  and crashes. Without `--crash-rate`, this run takes 2,804,000 steps and under 3 s. With it, it has
  about twice the steps, and 280,396 crashes.
- Seen: "Outcomes after 5,660,610 steps" came after 130 s. With 100 systems it took 54 s, and with 50
  it took 14 s. With the default gap, 200 systems took 26 s, against 0.7 s with no crashes.
- Unlike bug 2, it needs no `--stop` and no long outage. But it takes both many changes and many
  systems in each: 2,000 changes across 5 systems, or one across 20,000, took under a second.

### For the owner to decide

- **A higher `--crash-rate` can look safer than a lower one.** Crashes stop at the step where the run
  would have ended without them, as NOTES.md says, but the report and `--help` don't. Take 1,000
  changes, each across one system that presumes abort and one that presumes commit. At a rate of 1,
  828 commit, and at 10, 413 do. At 100, 978 commit, and 978 begin after the last crash. Over seeds 1
  to 20, a rate of 100 commits at least 976 nine times, and none the other eleven.
- **`--make-room` can get credit for crashes that didn't happen.** On payroll.txt, with
  `--gap 3 --log-limit 3 --lose 10 --crash-rate 10 --seed 59 --log-report`, adding `--make-room`
  closes nothing out. Yet 11 crashes become 6, and hire-ada frees its place at tick 47 and not 80. A
  change does wait, so rule 13 allows it, but the two runs don't show what the option buys.
- **A crash that never happens gets no mention.** NOTES.md allows a step that's never reached. So
  `--kill bank@500` on payroll.txt prints a healthy run's report, as if bank's death did no harm.
- **A change can lose a system with no warning.** In `change pay-bo ledger bank`, if the space after
  pay-bo is a no-break space, as in pasted text, the change is called "pay-bo ledger" and commits in
  bank alone. A line that leaves out the change's name likewise loses its first system.

### What I tried

The review above replayed traces, and says little of `sweep` or of timing, so I looked there.

- A second simulator, which goes tick by tick. I wrote it after reading NOTES.md and the code, so it
  could share a mistake with them. It predicted every line of the trace, the write counts and the
  log report for 40,000 random runs, taking only each message's fate from the program. They had
  bursts of crashes, one-tick outages, kills, `--stop`, small logs and `--make-room`. All agreed.
- 400 sweeps at depths 1 and 2, against that simulator. Every count agreed. Also a sweep of depth 0,
  of no changes, of 100 changes (3 s) and of 1,000 mostly idle systems (5 s).
- Rule 13, on 28,704 pairs of runs with `--crash-rate`, with and without `--make-room`. Wherever a
  pair differed, the limit had held a change up.
- Large inputs together: one wide change among 20,000 narrow ones, a wide change under each kind of
  fault, many wide changes (bug 3), and 50,000 changes at the largest gap.
- Numbers with commas, signs or too many digits, a name that starts with a dash, accents composed
  two ways, a byte order mark in mid-file, and a full disk for the output.

# When Commit Records Can Go

This program simulates two-phase commit across systems that disagree about what a forgotten
transaction means. It shows which records a coordinator has to write, and when it may discard them,
even if nodes crash and messages are lost.

A payroll bureau makes each change to an employee in several systems at once. A coordinator asks those
systems to vote, decides whether the change commits or aborts, and tells them. It can't remember every
change forever, so a system that missed the decision and asks later may hear "no record". Some systems
then presume that the change aborted, and some presume that it committed. Others only read, and never
need to know. The coordinator waits for an acknowledgment from just the systems whose presumption
would be wrong, and then forgets. Anyone who asks after that presumes correctly.

## The words that it uses

- A **node** is the coordinator or one of the systems.
- To **force** a record is to put it on disk before doing anything else. A **lazy** write is cheaper. It
  waits in a buffer until the node **flushes** it to disk, and a crash before then loses it.
- A **step** is one thing that one node does: it begins a change, sends or receives one message, times
  out, flushes, recovers a record or closes a change out. Steps are numbered from 1, and a crash
  comes between two of them.
- A **tick** is the unit of simulated time. A message normally takes one tick to arrive, and a tick can
  hold many steps.

The coordinator forces as little as it can:

| When | The coordinator forces | It waits for |
|-|-|-|
| Before the vote | an initiation record, if anyone presumes commit | every vote |
| On commit | a commit record, unless everyone only reads | those who presume abort |
| On abort | nothing | those who presume commit |

If it has records of a change that awaits nobody, it writes a lazy end record. It discards them all
when that reaches the disk.

## Running it

A scenario is a file that lists the systems, the changes that span them, and any votes against a
change. This is examples/payroll.txt:

    # A payroll bureau's systems, and a morning's changes to its employees.
    system ledger    presumes-abort
    system bank      presumes-abort
    system pensions  presumes-commit
    system tax-codes read-only

    change hire-ada    ledger pensions tax-codes
    change pay-bo      ledger bank
    change enroll-cy   pensions tax-codes
    change retire-di   ledger bank pensions
    change check-eve   tax-codes

    refuse retire-di bank

Build the program, and run that scenario:

    stet build -o tmp/commits
    tmp/commits run examples/payroll.txt

It prints:

    Outcomes after 80 steps
      CHANGE     OUTCOME    COORDINATOR FORCED  SYSTEMS
      hire-ada   committed  initiation, commit  ledger committed, pensions committed, tax-codes only read
      pay-bo     committed  commit              ledger committed, bank committed
      enroll-cy  committed  initiation, commit  pensions committed, tax-codes only read
      retire-di  aborted    initiation          ledger aborted, bank aborted, pensions aborted
      check-eve  committed  nothing             tax-codes only read

    Disk writes
      NODE         FORCED  LAZY
      coordinator  6       4
      ledger       5       1
      bank         2       0
      pensions     4       2
      tax-codes    0       0

    Records kept
      none

The first table says how each change ended. retire-di aborted because bank voted against it. The
second counts each node's disk writes. The third lists the records that are still on disk, and there
are none here, because nothing went wrong.

Now kill ledger after step 13, when it has voted for hire-ada but hasn't heard the decision, and stop
after step 18:

    tmp/commits run examples/payroll.txt --kill ledger@13 --stop 18

The report ends with the reason that each record has to stay:

    Records kept
      CHANGE    NODE         RECORD      REASON
      hire-ada  coordinator  initiation  commit not acknowledged by ledger, who would presume abort
      hire-ada  coordinator  commit      commit not acknowledged by ledger, who would presume abort
      hire-ada  ledger       prepared    it promised to commit if told, and doesn't know the outcome

A killed node never comes back. One that's crashed with `--crash NODE@STEP` restarts after 25 ticks,
and `--crash NODE@STEP+TICKS` sets another length. `--trace` prints every step with its number, which
is how to find the one to crash after.

    # pensions loses its unforced commit record, asks, and presumes correctly
    tmp/commits run examples/payroll.txt --trace --crash pensions@17

    # all the changes at once, on a bad network, with random crashes
    tmp/commits run examples/payroll.txt --gap 0 --lose 10 --delay 10 --duplicate 10 --crash-rate 3 --seed 7

    # every way to crash up to two nodes between steps, and how often each change commits
    tmp/commits sweep examples/payroll.txt --depth 2

`tmp/commits run --help` lists all the options. The program exits with 2 if the scenario or an option
is wrong.

In a scenario, a comment starts with `#`. A line, and any comment on it, ends with a line feed, a
carriage return, or the two as CR LF, and a file may mix them. Outside a comment, white space that
isn't ASCII, such as a no-break space, is refused.

## Random crashes

`--crash-rate` is the chance, in percent, that some node crashes after a step, for 25 ticks. So that
every run ends, **a step is spared if it comes 10 ticks or more after its change began.** With no
faults, a change is over by then. Every change meets the same rate, however late it begins, and at 100
a crash follows each beginning.

So timeouts, and recoveries from random crashes, bring on no crash themselves, though a newer change's
steps can crash a node that's busy with them. To crash one after just such a step, use `--crash` or
`sweep`.

The coordinator recovers all of its records after each of its crashes. If it crashes too often to
finish its changes, their records pile up, and the steps can grow with the square of the changes.

## Sizing the coordinator's log

A change holds one place in the coordinator's log, unless all of its systems only read. It takes the
place when it begins, and gives it back once the coordinator has forgotten it and has none of its
records on disk. To see how many places an outage ties up, run it with no limit. Here bank is down
for 100 ticks:

    tmp/commits run examples/payroll.txt --crash bank@28+100 --log-report

The report ends with:

    Coordinator's log
      CHANGE     DUE  BEGAN  FREED  LAST AWAITED
      hire-ada   0    0      9      ledger
      pay-bo     20   20     127    bank
      enroll-cy  40   40     47     -
      retire-di  60   60     77     pensions
      check-eve  80   80     -      -

    Most places held at once: 2
    Longest wait to begin: 0
    Changes not begun: 0

pay-bo holds its place until bank is back and acknowledges, so this outage needs two places. With
fewer, a change waits for a place, and every later change waits behind it.

    # with one place, enroll-cy waits 88 ticks
    tmp/commits run examples/payroll.txt --crash bank@28+100 --log-limit 1 --log-report

    # ledger dies, so the only place never comes back, and four changes never begin
    tmp/commits run examples/payroll.txt --kill ledger@13 --log-limit 1 --log-report

    # every way to crash one node while changes wait for a place
    tmp/commits sweep examples/payroll.txt --gap 0 --log-limit 1

## Making room in a full log

With `--make-room`, a change that finds no place has the coordinator close out another. That forces
the other's end record and discards its records, so its place is free from the next tick on.

    # the coordinator forces 6 writes, and the longest wait is 13 ticks
    tmp/commits run examples/payroll.txt --gap 5 --log-limit 1 --log-report

    # three more forced writes bring that wait down to 2
    tmp/commits run examples/payroll.txt --gap 5 --log-limit 1 --log-report --make-room

    # every way to crash one node while it makes room
    tmp/commits sweep examples/payroll.txt --gap 0 --log-limit 1 --make-room

It closes out the change that has held its place longest, of those that await no vote and no
acknowledgment. Without the records of any other, a system could presume the wrong outcome. So making
room saves the wait for a flush, but not the wait for a system that's down.

    # pay-bo keeps its place until bank is back, so enroll-cy still waits 84 ticks
    tmp/commits run examples/payroll.txt --crash bank@28+100 --log-limit 1 --log-report --make-room

## What's proved

The proofs cover the nodes' rules and the places in the log. Reading the scenario and the options,
and printing the report, are only tested.

These hold for a change across any number of systems, with any crashes, timeouts and attempts to
close it out, and with messages lost, repeated or reordered in any way. They assume that a crash
comes between steps, that a disk keeps what was forced, and that nobody forges a message.

- No system commits a change that another aborts, and an outcome never changes.
- A change commits only if every system voted yes.
- A system that voted yes and doesn't know the outcome asks when it times out or recovers. Once the
  vote is over, a running coordinator answers every inquiry that reaches it, even about a change that
  it has forgotten. However late the answer arrives, the system applies the true outcome.
- If a system would presume the wrong outcome, the coordinator keeps a record on disk that names it,
  until that system's acknowledgment arrives. It waits for no other acknowledgment, and forgets the
  change as soon as it has them all. Only a crash makes it collect them again.
- A system that only reads is sent nothing but the request to vote, and writes nothing.
- A forced record stays on a node's disk until the record that ends the change for that node is on
  disk too. A crash leaves a node only what's on its disk.
- No node writes a record twice, unless a crash lost it. Closing out only forces the end record that
  was already buffered.
- A system that writes votes yes only once its prepared record is on disk. If it voted yes, it
  acknowledges only once the outcome is on disk. The coordinator tells nobody to commit until its
  commit record is on disk.
- The list of kept records has every record that's left on disk, and no other. Each comes with a
  reason that fits the node's state.
- If a reason says that a system hasn't acknowledged, its acknowledgment has never reached the
  coordinator, unless the reason says "since the coordinator's crash".

The nodes' rules are in src/coordinator.stet and src/participant.stet, and src/transaction.stet
joins them. The claims are there, and in src/safety.stet, src/disks.stet and src/retention.stet.

Those proofs stop at one change, and at what a node does about one event. They don't say that a
message ever arrives or that a timer fires. The simulator chooses those events, and just the rules
below are proved of it, for any number of changes and through any crashes. Their claims are in
src/simulator.stet, src/admission.stet and src/places.stet.

- No more changes hold places in the coordinator's log than the limit allows.
- Every change with a record on the coordinator's disk holds a place.
- A change that has begun holds a place just while the coordinator remembers it or has a record of
  it on disk, and never if all of its systems only read.
- Closing a change out puts its end record on disk and frees its place for good. From then on the
  coordinator has nothing of it, writes nothing for it, and can only answer "no record".
- A change is closed out only with `--make-room`, in a full log, for another that's waiting for a
  place. It's proved that the log is full and that the other needs a place. That the option was
  given, and that the other is really waiting, are only tested.
- When a run is over, every node is up or else down for good.
- With `--stop`, no step beyond that one is simulated, whatever the other options. This claim is in
  src/main.stet.

Two more rules aren't proved, but are checked throughout every run: the simulator only delivers
messages that a node produced, and a change begins only once.

## What's only tested

- Once the faults stop, every change ends and every record goes. This is tried from every state that
  two systems can reach, and on random runs of more. If nodes are killed, only those that wait for
  them are left unfinished.
- With no faults and no refusal, a change commits.
- The coordinator announces its decision without being asked, a system acknowledges just when it has
  to, and no node forces more than it needs.
- The simulator passes on each write and message that a node makes, at the ticks that NOTES.md
  gives. A node that's down does nothing, and one that restarts reads its log first. Random runs are
  checked against a timetable and a model of the disks.
- An outage lasts as long as it was told to, and the later of two restarts wins.
- A full log only delays a change's beginning, in the scenario's order, until the tick after a place
  is freed. If no node is killed, every change begins and ends, and every place comes back. A limit
  that's as high as the most places held without one changes nothing, even with random faults.
- The change that's closed out is the right one, at the right tick. It's closed for the next change,
  only once that's due, and just one is closed for each. No flush follows. Where no change would wait
  for a place, `--make-room` changes nothing.
- A run's work grows in proportion to its steps and crashes, however long its changes wait and however
  many systems they span.
- Random crashes reach every change at the given rate, they spare just the steps above, and the run
  still ends. A stopped run is the start of the same run without `--stop`.
- `--log-report` shows the right ticks, names and totals.
- The report adds up the writes correctly, and counts a closed change's end record once. It words each
  outcome and reason correctly, and names the systems that have yet to vote.
- The trace describes each step and crash that happens.
- A sweep tries every choice of crashes up to its depth, and counts how the changes end.
- Each network fault does only what it says, about the given share of messages is lost, and a seed
  repeats its run.
- A scenario and the options are read as described above, and a mistake in either is refused.

## Working on it

NOTES.md has the rules that must always hold, by the numbers that the code's comments use, and the
smaller rules that this page leaves out. To check a change, run `stet prove --thorough` and then
`stet test --thorough --scripts`.

A module's tests are beside it, and the command's are in src/main.tests and, by topic, in src/command/.
src/audit.tests checks whole runs against the models in src/models/. Those models and the spec
functions are kept apart from the code on purpose, even where they look like copies of it. The scripts
in test/ run the built program on large scenarios, and slow/crashes.sh, which takes over a minute, is
run by hand.

# Notes

## Rules that must always hold
1. A change is never committed in one system and aborted in another, and its outcome never changes.
2. A change commits only if every system in it agreed.
3. A system that asks about a forgotten change gets its true outcome.
4. The coordinator keeps its record until it has received the acknowledgment of everyone whose
   presumption would be wrong, and it waits for nobody else.
5. A system that only reads never receives a second-phase message, and writes nothing to disk.
6. Once the nodes are up and messages get through, every change ends and every record goes.
7. The report lists every record that is left, with the reason that it is kept.
8. A crash leaves a node just what it forced or flushed, and the report counts each write once.
9. No more changes hold places in the coordinator's log than the limit allows, and every change with
   a record on the coordinator's disk holds one, through any crashes.
10. A full log only delays a change's beginning. If no node is killed, every change still begins and
    ends, and every place comes back.
11. A run's work is in proportion to its steps and crashes, however many changes wait, for however
    long, and however many systems they span. So `--stop` cuts a run short in time as well as in steps.
12. A change that was closed out never comes back after a crash.
13. A change is closed out only with `--make-room`, for one that's waiting for a place, and just one
    for each. It's the first to have begun of those whose end record is buffered, so never one that
    awaits a vote or an acknowledgment. If there's none, the waiting change tries again in the tick
    after there is one, and closes nothing out if a place has been freed by then.
14. Whether a file ends its lines with LF, CR or CR LF never changes its meaning, and no white space
    joins two words into one name.
15. A limit that no change waits for changes nothing, and nor does `--make-room` where no change would
    wait for a place. A stopped run is the start of the same run without `--stop`.
16. Random crashes reach every change that begins. At any rate the run still ends, and the same seed
    gives the same run.

## Other rules
- A no vote isn't an acknowledgment. A system that presumes commit is told of the abort and waited
  for, even if it voted no.
- That a system only reads is known in advance, and not learned from its vote.
- A crash may bring back a record that everyone had acknowledged, and the coordinator then asks
  again. If one of those systems has died meanwhile, the record stays for good.
- A lazy write that a crash loses counts as a disk write, and counts again when it's redone.
- A disk write is part of the step that causes it, and comes before that step's messages.
- A delayed message takes 2 to 60 ticks. A lazy write is flushed after 5 ticks, and a forced write for
  another change doesn't flush it early.
- The coordinator aborts a vote after 10 ticks, and doesn't repeat a prepare. It repeats a decision
  every 10 ticks to those it waits for.
- A system that hasn't been asked to vote gives up after 15 ticks. One that's in doubt asks every 15.
- Those timers count from the change's beginning or the node's recovery, not from a message.
- A system that has finished with a change answers a repeated prepare with no, even a reader that
  voted yes. If that no arrives ahead of the yes, the change aborts.
- The report says "only read" of a reader whatever happened, even if it was down or refused.
- A crash loses a node's unsent messages, and work that it hasn't voted on. A crash after step 0 comes
  before the run, and one after a step that's never reached does nothing. So does one of a node that's
  been killed.
- In `--crash` and `--kill`, STEP and TICKS are plain digits with no sign. TICKS is from 1 to 1,000,000,
  and `--kill` takes none.
- An outage counts from its own crash, and a node that crashes while it's down restarts at the later
  of its two times.
- A node that restarts recovers all of its records, oldest first, before the tick's other steps. The
  coordinator then repeats each record's decision to every system that it names, a record at a time.
- Changes begin in the scenario's order, ahead of their tick's messages, timeouts and flushes. One
  waits while the coordinator is down. If one of its systems is down, it aborts.
- A buffered end record holds its change's place, an abort that needs no record frees it at once, and
  a coordinator's crash or kill frees just the places with nothing on disk.
- `--log-limit` is at least 1. Even a change that only reads waits behind one that finds no place.
  Waiting takes no steps. If no place ever frees, the run ends with those changes "not begun".
- A place that's freed during a tick can be taken from the next tick on, once the coordinator is up.
- Closing out is one step of a running coordinator, at the point in the tick where the waiting change
  would have begun, and no flush follows. The end record then counts once, as forced, though one that
  a crash lost stays lazy.
- In `--log-report`, DUE is the tick that `--gap` plans. LAST AWAITED is the system whose
  acknowledgment ended the coordinator's last wait, and is shown only once the place is freed. The
  longest wait is among changes that began, and includes waiting for a coordinator that's down. With
  `--stop`, a change that isn't due yet counts as not begun.
- A run ends when nothing more can happen. Retries that only a killed node could answer are left out.
- `--stop` reports the moment right after its step. A node that has yet to restart is "(down)" there,
  even if that step is the run's last.
- `--lose` stops at 99, so that every run ends.
- A random crash falls on any node, evenly, even one that isn't in the step's change. If that node has
  been killed, nothing crashes. It comes after any `--crash` or `--kill` of the same step. Closing out
  counts as a step of the change that's closed.
- A sweep's crashes may follow the same step, and may hit the same node. Each order counts as a run.
- Discarding records isn't counted as a disk write. The coordinator's end record is.
- A system or a change is declared above any line that names it, and no system is called coordinator.
- A zero-width space (U+200B) isn't white space, so it's part of a name.
- A comment may hold U+0085, U+2028 or U+2029, and runs on past it.

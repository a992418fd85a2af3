# Notes

## Open questions
- **Does a "no" vote count as acknowledging the abort?** Textbook two-phase commit says so, but
  SPEC.md says that everyone whose presumption would be wrong acknowledges. We follow SPEC.md: a
  system that presumes commit is told of the abort and waited for, even if it voted no.
- **Is "only reads" known in advance?** We take it to be a fact about a system. If the coordinator
  only learned it from the vote, a lost vote would make it send an abort to a reader.
- **May a crash bring back a record that everyone had acknowledged?** Acknowledgments aren't logged
  and the end record is lazy, so the coordinator asks again. If that system has died meanwhile, the
  record stays for good (`--kill ledger@19 --crash coordinator@19` on the payroll). Logging each
  acknowledgment would prevent that, at the cost of a forced write for each.
- **Is a lazy write that a crash loses a disk write?** The report counts it, and counts it again when
  it's redone. The alternative is to count only those that are flushed.
- **Should a crash after a step that's never reached be an error?** It does nothing, with no warning,
  so a mistyped step gives the report of a run without that crash.

## Rules that must always hold
1. A change is never committed in one system and aborted in another, and its outcome never changes.
2. A change commits only if every system in it agreed.
3. A system that asks about a forgotten change gets its true outcome.
4. The coordinator keeps its record until it has received the acknowledgment of everyone whose
   presumption would be wrong, and it waits for nobody else.
5. A system that only reads never receives a second-phase message, and writes nothing to disk.
6. Once the nodes are up and messages get through, every change ends and every record goes.
7. The report lists every record that is left, with the reason that it is kept.
8. A crash leaves a node just what it forced or flushed, and the report counts each write once.

## Other rules
- A step is one node beginning a change, sending or receiving one message, timing out, flushing or
  recovering. A disk write is part of the step that causes it, and comes before that step's messages.
- A message takes 1 tick, or 2 to 60 if it's delayed. A lazy write is flushed after 5 ticks, and a
  forced write for another change doesn't flush it early.
- The coordinator aborts a vote after 10 ticks, and doesn't repeat a prepare. It repeats a decision
  every 10 ticks to those it waits for.
- A system that hasn't been asked to vote gives up after 15 ticks. One that's in doubt asks every 15.
- Those timers count from the change's beginning or the node's recovery, not from a message.
- A system that has finished with a change answers a repeated prepare with no, even a reader that
  voted yes. If that no arrives ahead of the yes, the change aborts.
- The report says "only read" of a reader whatever happened, even if it was down or refused.
- A crash loses a node's lazy writes, its unsent messages, and work that it hasn't voted on. The node
  restarts 25 ticks after its latest crash. A crash after step 0 comes before the run, and one after
  a step that's never reached does nothing. So does one of a node that's been killed.
- A node that restarts recovers all of its records, oldest first, before the tick's other steps.
- Changes begin in the scenario's order, ahead of their tick's messages, timeouts and flushes. One
  waits while the coordinator is down. If one of its systems is down, it aborts.
- A run ends when nothing more can happen, so by then only a killed node is down. Retries that only a
  killed node could answer are left out.
- `--stop` reports the moment right after its step. A node that has yet to restart is "(down)" there,
  even if that step is the run's last.
- `--crash-rate` covers only as many steps as the run would take without it, and `--lose` stops at
  99, so that every run ends.
- A sweep's crashes may follow the same step, and may hit the same node. Each order counts as a run.
- Discarding records isn't counted as a disk write. The coordinator's end record is.
- A system or a change is declared above any line that names it, and no system is called coordinator.

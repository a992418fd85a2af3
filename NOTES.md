# Notes

## Open questions
- **Does a "no" vote count as acknowledging the abort?** Textbook two-phase commit says so, but
  SPEC.md says that everyone whose presumption would be wrong acknowledges. We follow SPEC.md: a
  system that presumes commit is told of the abort and waited for, even if it voted no.
- **Is "only reads" known in advance?** We take it to be a fact about a system. If the coordinator
  only learned it from the vote, a lost vote would make it send an abort to a reader.

## Rules that must always hold
1. A change is never committed in one system and aborted in another, and its outcome never changes.
2. A change commits only if every system in it agreed.
3. A system that asks about a forgotten change gets its true outcome.
4. The coordinator keeps its record until everyone whose presumption would be wrong has
   acknowledged the outcome, and it waits for nobody else.
5. A system that only reads never receives a second-phase message, and writes nothing to disk.
6. Once the nodes are up and messages get through, every change ends and every record goes.
7. The report lists every record that is left, with the reason that it is kept.

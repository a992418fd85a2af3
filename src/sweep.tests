import ./samples { one_change }

test "a sweep crashes each node after each step" {
  // A reader's change takes five steps: begin, and the sending and receiving of a prepare and a
  // vote. It aborts if the coordinator crashes before the last, or the reader before it has voted.
  sweep = Sweep.of(one_change("r"), gap: 0, depth: 1)
  expect sweep.run_count == 1 + 5 * 4
  expect sweep.endings["x"] == Endings { committed: 14, aborted: 4 + 3 }
}

test "two crashes reach both presumptions, and leave no record" {
  sweep = Sweep.of(one_change(), gap: 0, depth: 2)
  endings = sweep.endings["x"]
  expect endings.presumed_commit > 0 and endings.presumed_abort > 0
  expect endings.committed + endings.aborted == sweep.run_count
  expect sweep.records_left == 0
}

test "no crashes make a refused change commit" {
  endings = Sweep.of(one_change(refuser: each("a", "c", "r")), gap: 0, depth: 2).endings["x"]
  expect endings.committed == 0 and endings.presumed_commit == 0
}

import ./samples { one_change }

fn kept(transaction: Transaction) -> List<Text> {
  kept_records(transaction)
    .map(kept => "{kept.node.name()} {kept.record.name()}: {kept.reason.explain()}")
}

fn begun(members: Str) -> Transaction {
  Transaction.begin(one_change(members).changes["x"].members, Set()).0
}

test "a commit's records each have a reason until they go" {
  var transaction = begun("a")
  expect kept(transaction) == []
  _ = transaction.step(:deliver(:request("a", :prepare)))
  _ = transaction.step(:deliver(:reply("a", :yes)))
  expect kept(transaction) == [
    "coordinator commit: commit not acknowledged by a, who would presume abort",
    "a prepared: it promised to commit if told, and doesn't know the outcome",
  ]

  _ = transaction.step(:deliver(:request("a", :decision(:commit))))
  _ = transaction.step(:deliver(:reply("a", :acknowledgment)))
  expect kept(transaction)
    == ["coordinator commit: nobody is awaited, but the end record isn't flushed yet"]
  _ = transaction.step(:local(:coordinator, :flush))
  expect kept(transaction) == []
}

test "an initiation record is kept through the vote, a crash and the abort" {
  var transaction = begun("r c")
  expect kept(transaction)
    == ["coordinator initiation: no vote yet from c, r, and a crash now has to abort"]
  _ = transaction.step(:local(:coordinator, :crash))
  expect kept(transaction)
    == ["coordinator initiation: the coordinator crashed, and needs it to finish the change"]
  _ = transaction.step(:local(:coordinator, :recover))
  expect kept(transaction) == [
    "coordinator initiation: since the coordinator's crash, abort not acknowledged by c, who would presume commit",
  ]
}

test "with no crash, an abort's reason doesn't speak of one" {
  var transaction = begun("c")
  _ = transaction.step(:local(:coordinator, :time_out))
  expect kept(transaction)
    == ["coordinator initiation: abort not acknowledged by c, who would presume commit"]
}

test "a prepared record outlasts a lazy outcome" {
  var transaction = begun("a")
  _ = transaction.step(:deliver(:request("a", :prepare)))
  _ = transaction.step(:local(:coordinator, :time_out))
  _ = transaction.step(:deliver(:request("a", :decision(:abort))))
  expect kept(transaction)
    == ["a prepared: it knows the outcome, but that record isn't flushed yet"]
}

// A model of the nodes' logs, built only from the writes that the steps report.
import ../simulator { Step }
import ../transaction { Node }

pub type ModelLogs { logs: Map<(Text, Node), ModelLog> = Map() }

// One node's log for one change.
data ModelLog {
  disk: List<Text> = [],
  buffer: List<Text> = [],
  is_unread: Bool = false,  // A crash left it a record, which the node has yet to recover.
}

fn ModelLog.kept(self, node: Node) -> List<Text> {
  is_over = if node == :coordinator { @disk.has("end") } else { @disk.size > 1 }
  if is_over { [] } else { @disk }
}

pub fn ModelLogs.new() -> ModelLogs { ModelLogs {} }

// The names of the records that a node still has on disk for a change.
pub fn ModelLogs.kept(self, change: Text, node: Node) -> List<Text> {
  if @logs.get((change, node)) is some(log) { log.kept(node) } else { [] }
}

// The changes whose records a node has yet to recover.
pub fn ModelLogs.unread(self, node: Node) -> List<Text> {
  @logs.filter_map((key, log) => if key.1 == node and log.is_unread { key.0 } else { none })
}

pub fn ModelLogs.follow(edit self, step: Step) {
  edit log = @logs.get_or_insert((step.change, step.node), ModelLog {})
  if step.action == :recover { log.is_unread = false }
  if step.action == :flush { log.disk += replace(edit log.buffer, []) }
  for write in step.effects.writes {
    match write {
      :forced(record) => log.disk.push(record.name())
      :lazy(record) => log.buffer.push(record.name())
    }
  }

  for crash in step.crashes { @crash(crash.node) }
}

fn ModelLogs.crash(edit self, node: Node) {
  for key, edit log in @logs {
    if key.1 != node { continue }
    log.buffer.clear()
    log.is_unread = not log.kept(node).is_empty()
  }
}

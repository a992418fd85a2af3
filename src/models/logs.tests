import ../transaction { Node }

// A model of one node's log for one change, built only from the writes that the steps report.
pub data ModelLog {
  disk: List<Text> = [],
  buffer: List<Text> = [],
  is_unread: Bool = false,  // A crash left it a record, which the node has yet to recover.
}

pub fn ModelLog.kept(self, node: Node) -> List<Text> {
  is_over = if node == :coordinator { @disk.has("end") } else { @disk.size > 1 }
  if is_over { [] } else { @disk }
}

// What several modules' tests use to run the simulator and to read its reports.

// A text's lines, each with single spaces between its words, so that a test can ignore the widths
// of a report's columns.
pub fn squeezed_rows(text: Str) -> List<Text> {
  text.lines().map(line => line.words().list().join(" "))
}

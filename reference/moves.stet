// Makes screens of ordinary text, which is full of repeated words and blanks, and moves parts of
// it.

import /screen { Screen }

const words: List<Text> = [
  "MOVE", "ADD", "PERFORM", "IF", "TO", "FROM", "GIVING", "TOTAL", "COUNT", "NAME", "READ", "WRITE",
  "RATE", "HOURS", "ZERO", "END",
]

pub fn line(n: Int) -> Text {
  List.filled_by(6 + n % 7, k => words[(37 * n + k).pow(3) % 10_007 % 16]).join(" ")
}

// Puts text in a row, and cuts it off at the end.
pub fn put_cut(edit shown: Screen, row: Int, column: Int, text: Str, attribute: u8 = 0) {
  shown.put(row, column, text.first_bytes(shown.columns - column), attribute)
}

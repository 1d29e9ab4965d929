// Helpers that the tests of several modules share.

import ./screen { Screen }
import ./wire { Order }

// Returns a screen with these rows, all in attribute 0.
pub fn screen_of(rows: [Str]) -> Screen {
  var made = Screen.new(rows.size, rows[0].size)
  for row, text in rows { made.put(row, 0, text) }
  made
}

pub fn stream_of(orders: [Order]) -> List<u8> {
  var stream = List<u8>()
  for order in orders { wire.put(edit stream, order) }
  stream
}

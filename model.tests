// Slow, plain versions to test against. They follow the format's description, and call none of the
// package's coding or decoding.

import ./screen { Screen }

const never_reached = 1 << 40

fn header_bytes(operand: Int) -> Int {
  if operand < 16 { 1 } else { 2 }
}

fn jump_bytes(distance: Int) -> Int {
  if distance == 0 { return 0 }
  first = min(distance, 4096)
  header_bytes(first - 1) + jump_bytes(distance - first)
}

// Returns the size of the shortest stream that paints from left to right, with no copies, and then
// jumps to the cursor. It tries every order from every place, with every attribute.
pub fn shortest_size(before: Screen, wanted: Screen, start: Int = 0) -> Int {
  size = wanted.cell_count()
  is_right = List.filled_by(size, i => {
    before.characters[i] == wanted.characters[i] and before.attributes[i] == wanted.attributes[i]
  })

  pens = Set.of([u8(0)] + wanted.attributes).keys()
  var costs = List.filled(size + 1, List.filled(pens.size, never_reached))
  var best = never_reached
  for place in 0..=size {
    edit here = costs[place]
    if not is_right[..place].has(false) {
      here[0] = min(here[0], jump_bytes((start - place).abs()))
    }

    cheapest = here.min() else never_reached
    for pen, attribute in pens {
      here[pen] = min(here[pen], cheapest + header_bytes(attribute))
    }

    if not is_right[place..].has(false) {
      best = min(best, cheapest + jump_bytes((wanted.cursor_index - place).abs()))
    }

    for pen, attribute in pens {
      var can_jump = true, can_write = true, can_repeat = true
      for end in place + 1..=min(size, place + 4096) {
        (cell, count) = (end - 1, end - place)
        can_jump = can_jump and is_right[cell]
        can_write = can_write and wanted.attributes[cell] == attribute
        can_repeat =
          can_repeat and can_write and wanted.characters[cell] == wanted.characters[place]
        if not can_jump and not can_write { break }

        payload = if can_jump or (can_repeat and wanted.characters[cell] == ' ') {
          0
        } else if can_repeat {
          1
        } else {
          count
        }

        costs[end][pen] =
          min(costs[end][pen], costs[place][pen] + header_bytes(count - 1) + payload)
      }
    }
  }

  best
}

// Draws up a few plans for an update, and sends the one that takes the fewest bytes.

import ./painter { Mark, Painter }
import ./screen { Field, OffScreen, Position, Screen, space }

// The marks are those that hold once the screen has been cleared, if the plan does that.
type Plan { clears: Bool, marks: List<Mark> }

// The plans include those of `repaint`, so the result can't be longer than that.
pub fn encode(before: Screen, wanted: Screen, typing: [Field]) -> List<u8> fails OffScreen {
  require before.columns == wanted.columns, before.cell_count() == wanted.cell_count()

  shortest_stream([plan_update(before, wanted, typing), plan_repaint(wanted, typing)], wanted)
}

pub fn repaint(wanted: Screen, typing: [Field]) -> List<u8> fails OffScreen {
  shortest_stream([plan_repaint(wanted, typing)], wanted)
}

fn plan_update(before: Screen, wanted: Screen, typing: [Field]) -> Plan fails OffScreen {
  Plan { clears: false, marks: mark_cells(before, wanted, typing) }
}

fn plan_repaint(wanted: Screen, typing: [Field]) -> Plan fails OffScreen {
  blank = Screen.new(wanted.rows(), wanted.columns)
  Plan { clears: true, marks: mark_cells(blank, wanted, typing) }
}

fn mark_cells(shown: Screen, wanted: Screen, typing: [Field]) -> List<Mark> fails OffScreen {
  var marks = compare(shown, wanted)
  for field in typing {
    start = wanted.index_of(Position { row: field.row, column: field.column }, field.length)
    marks[start..start + field.length].fill(:typed)
  }

  marks
}

simd fn compare(shown: Screen, wanted: Screen) -> List<Mark> {
  require shown.cell_count() == wanted.cell_count()

  var marks = List.filled(wanted.cell_count(), Mark.correct)
  for cell in 0..marks.size {
    differs = (shown.characters[cell] != wanted.characters[cell])
      | (shown.attributes[cell] != wanted.attributes[cell])
    marks[cell] = if differs { :stale } else { :correct }
  }

  marks
}

fn shortest_stream(plans: [Plan], wanted: Screen) -> List<u8> {
  require plans.size >= 1

  var best = plans[0].stream(wanted)
  for plan in plans[1..] {
    if least_size(plan.marks, wanted.characters) >= best.size { continue }
    stream = plan.stream(wanted)
    if stream.size < best.size { best = stream }
  }

  best
}

fn Plan.stream(self, wanted: Screen) -> List<u8> {
  var painter = Painter.new()
  if @clears { painter.clear(@marks) }
  painter.paint(wanted, @marks, 0, wanted.cell_count(), wanted.cursor_index)
  painter.stream
}

// Returns a lower bound on the bytes that painting takes. A stale cell's character has to be sent,
// unless it's a space or the same as the one before.
simd fn least_size(marks: [Mark], characters: [u8]) -> Int {
  require characters.size == marks.size

  var count = 0
  for cell in 1..marks.size {
    is_new = (characters[cell] != space) & (characters[cell] != characters[cell - 1])
    count += Int(is_new & (marks[cell] == :stale))
  }

  count
}

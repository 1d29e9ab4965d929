// Draws up a few plans for an update, and sends the one that takes the fewest bytes.

import ./comparison { Mark }
import ./copies { RowCopy }
import ./painter { Painter }
import ./screen { Field, OffScreen, Position, Screen }

// The marks say what's left to paint, after any clearing and copying.
type Plan { clears: Bool, copies: List<RowCopy> = [], marks: List<Mark> }

// The plans include those of `repaint`, so the result can't be longer than that.
pub fn encode(before: Screen, wanted: Screen, typing: [Field]) -> List<u8> fails OffScreen {
  require before.columns == wanted.columns, before.cell_count() == wanted.cell_count()

  updates = with_and_without_copies(plan_update(before, wanted, typing), before, wanted)
  shortest_stream(updates + repaint_plans(wanted, typing), wanted)
}

pub fn repaint(wanted: Screen, typing: [Field]) -> List<u8> fails OffScreen {
  shortest_stream(repaint_plans(wanted, typing), wanted)
}

fn repaint_plans(wanted: Screen, typing: [Field]) -> List<Plan> fails OffScreen {
  with_and_without_copies(plan_repaint(wanted, typing), none, wanted)
}

fn plan_update(before: Screen, wanted: Screen, typing: [Field]) -> Plan fails OffScreen {
  Plan { clears: false, marks: mark_cells(before, wanted, typing) }
}

fn plan_repaint(wanted: Screen, typing: [Field]) -> Plan fails OffScreen {
  blank = Screen.new(wanted.rows(), wanted.columns)
  Plan { clears: true, marks: mark_cells(blank, wanted, typing) }
}

// The plan with copies comes first. It's usually the shorter, and may rule the other out.
fn with_and_without_copies(take plan: Plan, before: read Screen?, wanted: Screen) -> List<Plan> {
  var marks = copy plan.marks
  chosen = copies.choose(before, wanted, edit marks)
  if chosen.is_empty() { return [plan] }
  [Plan { clears: plan.clears, copies: chosen, marks }, plan]
}

fn mark_cells(shown: Screen, wanted: Screen, typing: [Field]) -> List<Mark> fails OffScreen {
  var marks = List.filled(wanted.cell_count(), Mark.correct)
  comparison.compare(shown.cells(), wanted.cells(), edit marks)
  for field in typing {
    start = wanted.index_of(Position { row: field.row, column: field.column }, field.length)
    marks[start..start + field.length].fill(:typed)
  }

  marks
}

fn shortest_stream(plans: [Plan], wanted: Screen) -> List<u8> {
  require plans.size >= 1

  var best = plans[0].stream(wanted)
  for plan in plans[1..] {
    if plan.least_size(wanted) >= best.size { continue }
    stream = plan.stream(wanted)
    if stream.size < best.size { best = stream }
  }

  best
}

fn Plan.least_size(self, wanted: Screen) -> Int {
  @copies.size + comparison.least_size(@marks, wanted.characters)
}

fn Plan.stream(self, wanted: Screen) -> List<u8> {
  var painter = Painter.new(), painted_to: Size = 0
  if @clears { painter.clear(@marks) }
  for row_copy in @copies {
    row_start = row_copy.row * wanted.columns
    painter.paint(wanted, @marks, painted_to, row_start, goal: row_start)
    painter.copy_row(row_copy.source.order(), wanted.columns)

    // The next stretch includes this row, to repair it.
    painted_to = row_start
  }

  painter.paint(wanted, @marks, painted_to, wanted.cell_count(), goal: wanted.cursor_index)
  painter.stream
}

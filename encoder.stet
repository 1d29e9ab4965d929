// Draws up a few plans for an update, and sends the one that takes the fewest bytes.

import ./copies { RowCopy }
import ./painter { Mark, Painter }
import ./screen { Field, OffScreen, Screen }
import ./survey { Survey }
import ./bitmap

// The stale cells are what's left to paint, after any clearing and copying.
type Plan { clears: Bool, copies: List<RowCopy> = [], stale: List<u64> }

// The plans include those of `repaint`, so the result can't be longer than that.
pub fn encode(before: Screen, wanted: Screen, typing: [Field]) -> List<u8> fails OffScreen {
  require before.columns == wanted.columns, before.cell_count() == wanted.cell_count()

  facts = Survey.new(wanted, typing)
  updates = with_and_without_copies(plan_update(before, wanted, facts), before, wanted, facts)
  shortest_stream(updates + repaint_plans(wanted, facts), wanted, facts)
}

pub fn repaint(wanted: Screen, typing: [Field]) -> List<u8> fails OffScreen {
  facts = Survey.new(wanted, typing)
  shortest_stream(repaint_plans(wanted, facts), wanted, facts)
}

fn repaint_plans(wanted: Screen, facts: Survey) -> List<Plan> {
  with_and_without_copies(plan_repaint(facts), none, wanted, facts)
}

fn plan_update(before: Screen, wanted: Screen, facts: Survey) -> Plan {
  Plan { clears: false, stale: facts.stale_cells(before, wanted) }
}

fn plan_repaint(facts: Survey) -> Plan { Plan { clears: true, stale: facts.inked_cells() } }

// The plan with copies comes first. It's usually the shorter, and may rule the other out.
fn with_and_without_copies(
  take plan: Plan,
  before: read Screen?,
  wanted: Screen,
  facts: Survey,
) -> List<Plan> {
  var stale = copy plan.stale
  chosen = copies.choose(before, wanted, facts, edit stale)
  if chosen.is_empty() { return [plan] }
  [Plan { clears: plan.clears, copies: chosen, stale }, plan]
}

fn shortest_stream(plans: [Plan], wanted: Screen, facts: Survey) -> List<u8> {
  require plans.size >= 1

  var best = plans[0].stream(wanted, facts)
  for plan in plans[1..] {
    if plan.least_size(facts) >= best.size { continue }
    stream = plan.stream(wanted, facts)
    if stream.size < best.size { best = stream }
  }

  best
}

// Returns a lower bound on the stream's size. A stale cell takes a byte if it's novel.
fn Plan.least_size(self, facts: Survey) -> Int {
  var size = @copies.size
  for index, stale in @stale { size += (stale & facts.blocks[index].novel).count_ones() }
  size
}

fn Plan.stream(self, wanted: Screen, facts: Survey) -> List<u8> {
  marks = List.filled_by(wanted.cell_count(), cell => {
    is_typed = bitmap.has(cell, i => facts.blocks[i].typed)
    if bitmap.has(cell, i => @stale[i]) { Mark.stale } else if is_typed { :typed } else { :correct }
  })

  var painter = Painter.new(), painted_to: Size = 0
  if @clears { painter.clear(marks) }
  for row_copy in @copies {
    row_start = row_copy.row * wanted.columns
    painter.paint(wanted, marks, painted_to, row_start, goal: row_start)
    painter.copy_row(row_copy.source.order(), wanted.columns)

    // The next stretch includes this row, to repair it.
    painted_to = row_start
  }

  painter.paint(wanted, marks, painted_to, wanted.cell_count(), goal: wanted.cursor_index)
  painter.stream
}

// Draws up a few plans for an update, and sends the one that takes the fewest bytes.

import ./copies
import ./painter { Opening, Plan }
import ./screen { Field, OffScreen, Screen }
import ./survey { Survey }

// The plans include those of `repaint`, so the result can't be longer than that.
pub fn encode(before: Screen, wanted: Screen, typing: [Field]) -> List<u8> fails OffScreen {
  require before.columns == wanted.columns, before.cell_count() == wanted.cell_count()

  facts = Survey.new(wanted, typing)
  updates = with_and_without_copies(plan_update(before, wanted, facts), before, wanted, facts)
  shortest_stream(updates + repaint_plans(wanted, facts), wanted, facts)
}

pub fn repaint(wanted: Screen, typing: [Field]) -> List<u8> fails OffScreen {
  facts = Survey.new(wanted, typing)
  shortest_stream(repaint_plans(wanted, facts), wanted, facts)
}

fn repaint_plans(wanted: Screen, facts: Survey) -> List<Plan> {
  with_and_without_copies(plan_repaint(wanted, facts), none, wanted, facts)
}

fn plan_update(before: Screen, wanted: Screen, facts: Survey) -> Plan {
  Plan { opening: Opening {}, stale: facts.stale_cells(before, wanted) }
}

fn plan_repaint(wanted: Screen, facts: Survey) -> Plan {
  Plan { opening: painter.clear(facts, wanted.cell_count()), stale: facts.inked_cells() }
}

// The plan with copies comes first. It's usually the shorter, and may rule the other out.
fn with_and_without_copies(
  take plan: Plan,
  before: read Screen?,
  wanted: Screen,
  facts: Survey,
) -> List<Plan> {
  var stale = copy plan.stale
  chosen = copies.choose(before, wanted, facts, edit stale)
  if chosen.is_empty() { return [plan] }
  [Plan { opening: plan.opening, copies: chosen, stale }, plan]
}

fn shortest_stream(plans: [Plan], wanted: Screen, facts: Survey) -> List<u8> {
  require plans.size >= 1

  var best = plans[0].stream(wanted, facts)
  for plan in plans[1..] {
    if least_size(plan, facts) >= best.size { continue }
    if plan.size(wanted, facts) is some(size) and size >= best.size { continue }
    stream = plan.stream(wanted, facts)
    if stream.size < best.size { best = stream }
  }

  best
}

// Returns a lower bound on the stream's size. A stale cell takes a byte if it's novel.
fn least_size(plan: Plan, facts: Survey) -> Int {
  var size = plan.copies.size
  for index, stale in plan.stale { size += (stale & facts.blocks[index].novel).count_ones() }
  size
}

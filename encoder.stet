// Considers a few plans for an update, and sends the first of those that take the fewest bytes.
//
// There's one with copies and one without, and then the same again after clearing the screen. The
// first usually wins, and the others are ruled out as cheaply as they can be.

import ./bound
import ./copies { Chooser }
import ./painter { Draft, Opening, Plan }
import ./screen { Field, OffScreen, Screen }
import ./survey { Survey }

// The plans include those of `repaint`, so the result can't be longer than that.
pub fn encode(before: Screen, wanted: Screen, typing: [Field]) -> List<u8> fails OffScreen {
  require before.columns == wanted.columns, before.cell_count() == wanted.cell_count()

  facts = Survey.new(before, wanted, typing)
  var chooser = Chooser.new(facts), best: Draft? = none
  each_plan(
    before,
    wanted,
    facts,
    edit chooser,
    unbeaten,
    plan => consider(plan, wanted, facts, edit best),
  )
  each_plan(
    none,
    wanted,
    facts,
    edit chooser,
    size_to_beat(best),
    plan => consider(plan, wanted, facts, edit best),
  )
  (best else panic("the first plan is always drafted")).stream(wanted)
}

pub fn repaint(wanted: Screen, typing: [Field]) -> List<u8> fails OffScreen {
  facts = Survey.new(wanted, wanted, typing)
  var chooser = Chooser.new(facts), best: Draft? = none
  each_plan(
    none,
    wanted,
    facts,
    edit chooser,
    unbeaten,
    plan => consider(plan, wanted, facts, edit best),
  )
  (best else panic("the first plan is always drafted")).stream(wanted)
}

const unbeaten = Int.max_value()

// Calls `f` with the plan that has copies, if any are worth making, and then with the one that has
// none. Those clear the screen unless `before` is given. It may leave out both if neither takes
// fewer bytes than `to_beat`.
inline fn each_plan(
  before: read Screen?,
  wanted: Screen,
  facts: Survey,
  edit chooser: Chooser,
  to_beat: Int,
  f: fn(Plan),
) {
  stale = if before is none { facts.inked[..] } else { facts.changed[..] }
  var left = copy stale
  chosen = chooser.choose(before, wanted, facts, edit left, to_beat) else return
  opening = if before is none { painter.clear(facts, wanted.cell_count()) } else { Opening {} }
  if not chosen.is_empty() { f(Plan { opening, copies: chosen, stale: left }) }
  f(Plan { opening, copies: [], stale })
}

fn size_to_beat(best: read Draft?) -> Int {
  if best is some(draft) { draft.size() } else { unbeaten }
}

fn consider(plan: Plan, wanted: Screen, facts: Survey, edit best: Draft?) {
  to_beat = size_to_beat(best)
  if best is not none and bound.least_size(plan, facts) >= to_beat { return }
  draft = plan.draft(wanted, facts)
  if draft.size() < to_beat { best = draft }
}

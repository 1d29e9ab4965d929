// Considers a few plans for an update, and sends the first of those that take the fewest bytes.
//
// There's one with copies and one without, and then the same again after clearing the screen. The
// first usually wins, and the others are ruled out as cheaply as they can be.

import ./bound
import ./copies { Sources }
import ./doubt { GaveUp }
import ./painter { Draft, Opening, Plan }
import ./planes { Matches }
import ./rows { Rows, with_rows }
import ./screen { Screen }
import ./survey { Survey }
import ./typed { TypedCells }

// The plans include those of `repaint`, so the result can't be longer than that.
pub fn encode(before: Screen, wanted: Screen, typed: TypedCells, leave_cursor: Bool) -> List<u8>
    fails GaveUp {
  require before.columns == wanted.columns,
    before.cell_count() == wanted.cell_count() == typed.cell_count

  facts = Survey.new(before, wanted, typed, leave_cursor)
  var known = Matches.empty(), best: Draft? = none
  with_rows(wanted, new_rows => {
    with_rows(before, old_rows => {
      each_plan(
        old_rows,
        new_rows,
        facts,
        edit known,
        plan => consider(plan, wanted, facts, edit best),
      )
    })

    if not bound.repaint_takes(size_of(best), new_rows, facts) {
      each_plan(none, new_rows, facts, edit known, plan => consider(plan, wanted, facts, edit best))
    }
  })

  finish(best, wanted)
}

pub fn repaint(wanted: Screen, typed: TypedCells, leave_cursor: Bool) -> List<u8> fails GaveUp {
  require wanted.cell_count() == typed.cell_count

  facts = Survey.new(wanted, wanted, typed, leave_cursor)
  var known = Matches.empty(), best: Draft? = none
  with_rows(wanted, new_rows => {
    each_plan(none, new_rows, facts, edit known, plan => consider(plan, wanted, facts, edit best))
  })

  finish(best, wanted)
}

// Calls `f` with the plan that has copies, if any are worth making, and then with the one that has
// none. They clear the screen unless the old rows are given.
inline fn each_plan(
  old_rows: read Rows?,
  new_rows: Rows,
  facts: Survey,
  edit known: Matches,
  f: fn(Plan) fails GaveUp,
) fails GaveUp {
  uses_old = old_rows is not none
  sources = Sources {
    old: old_rows else new_rows,
    new: new_rows,
    uses_old,
    has_typing: facts.row_has_typing,
  }

  stale = if uses_old { facts.changed[..] } else { facts.inked[..] }
  var left = copy stale
  chosen = sources.choose(facts, edit left, edit known)
  opening = if uses_old { Opening {} } else { painter.clear(facts) }

  if not chosen.is_empty() { f(Plan { opening, copies: chosen, stale: left }) }
  f(Plan { opening, copies: [], stale })
}

fn consider(plan: Plan, wanted: Screen, facts: Survey, edit best: Draft?) fails GaveUp {
  require wanted.cell_count() == facts.cell_count, wanted.columns == facts.columns
  proved require plan.fits(facts)
  claim if succeeds { best is not none }

  limit = size_of(best)
  if best is not none and bound.least_size(plan, facts) >= limit { return }
  if plan.draft(wanted, facts, limit) is some(draft) { best = draft }
}

fn size_of(best: read Draft?) -> Int { best?.size() else Int.max_value() }

fn finish(take best: Draft?, wanted: Screen) -> List<u8> fails GaveUp {
  proved require best is not none

  (best else never).stream(wanted)
}

// Considers a few plans for an update, and sends the first of those that take the fewest bytes.
//
// There's one with copies and one without, and then the same again after clearing the screen. The
// first usually wins, and the others are ruled out as cheaply as they can be.
//
// If the host allows it, up to two more begin by copying blocks. They only have to beat the best
// of those.

import ./bitmap
import ./blocks
import ./bound
import ./copies { Sources }
import ./doubt { GaveUp }
import ./painter { Draft, Opening, Plan }
import ./planes { Matches }
import ./request { Change, Goal }
import ./rows { Rows, with_rows }
import ./screen { Screen }
import ./survey { Survey }
import ./wire

// A large block leaves a gap that the quick search can't write a jump across. With more stale cells
// than this there's no time left for the slow one, so the plan is cut into shorter stretches.
const many_stale = 1000

// If the blocks leave more runs and changes of attribute than this, there's only time for one plan.
const many_breaks = 4000

// The plans include those of `repaint`, so the result can't be longer than that.
pub fn encode(change: Change) -> List<u8> fails GaveUp {
  before = change.before
  wanted = change.goal.wanted
  facts = Survey.new(before, change.goal, change.unknown)
  var known = Matches.empty(), best: Draft? = none
  with_rows(wanted, new_rows => {
    with_rows(before, old_rows => {
      each_plan(
        old_rows,
        new_rows,
        facts,
        edit known,
        plan => consider(plan, wanted, facts, edit best),
      )
    })

    if not bound.repaint_takes(size_of(best), new_rows, facts) {
      each_plan(none, new_rows, facts, edit known, plan => consider(plan, wanted, facts, edit best))
    }
  })

  finish(best, wanted)
}

// Returns a stream that copies blocks, if it finds one that takes fewer bytes than `limit`.
pub fn encode_with_blocks(change: Change, limit: Size) -> List<u8>? fails GaveUp {
  if limit <= wire.block_order_size { return none }
  before = change.before
  wanted = change.goal.wanted
  facts = Survey.new(before, change.goal)
  (chosen, stale) = blocks.choose(before, wanted, facts)
  if chosen.is_empty() { return none }
  var opening = Opening {}, known = Matches.empty(), best: Draft? = none
  for block in chosen { wire.put(edit opening.orders, :copy_block(block)) }
  longest_stretch = if bitmap.count(stale) > many_stale { wire.max_count } else { facts.cell_count }
  if facts.count_breaks(stale) > many_breaks {
    consider(Plan { opening, copies: [], stale, longest_stretch }, wanted, facts, edit best, limit)
  } else {
    with_rows(wanted, new_rows => with_rows(before, old_rows => {
      each_plan_after(opening, stale, old_rows, new_rows, facts, edit known, plan => {
        consider(Plan { ..plan, longest_stretch }, wanted, facts, edit best, limit)
      })
    }))
  }

  (try take best).stream(wanted)
}

pub fn repaint(goal: Goal) -> List<u8> fails GaveUp {
  wanted = goal.wanted
  facts = Survey.new(wanted, goal)
  var known = Matches.empty(), best: Draft? = none
  with_rows(wanted, new_rows => {
    each_plan(none, new_rows, facts, edit known, plan => consider(plan, wanted, facts, edit best))
  })

  finish(best, wanted)
}

// Calls `f` with the plan that has copies, if any are worth making, and then with the one that has
// none. They clear the screen unless the old rows are given.
inline fn each_plan(
  old_rows: read Rows?,
  new_rows: Rows,
  facts: Survey,
  edit known: Matches,
  f: fn(Plan) fails GaveUp,
) fails GaveUp {
  opening = if old_rows is none { painter.clear(facts) } else { Opening {} }
  stale = if old_rows is none { facts.inked[..] } else { facts.changed[..] }
  each_plan_after(opening, stale, old_rows, new_rows, facts, edit known, f)
}

// The same, given an opening and the cells that it leaves stale.
inline fn each_plan_after(
  opening: Opening,
  stale: [u64],
  old_rows: read Rows?,
  new_rows: Rows,
  facts: Survey,
  edit known: Matches,
  f: fn(Plan) fails GaveUp,
) fails GaveUp {
  sources = Sources {
    old: old_rows else new_rows,
    new: new_rows,
    uses_old: old_rows is not none,
    has_typing: facts.row_has_typing,
  }

  var left = copy stale
  var chosen = sources.choose(facts, edit left, edit known)
  if sources.uses_old and not facts.partly_unknown_rows.is_empty() {
    chosen = sources.reconsider(facts, chosen, edit left)
  }

  if not chosen.is_empty() { f(Plan { opening, copies: chosen, stale: left }) }
  f(Plan { opening, copies: [], stale })
}

// Makes a plan the best if it's shorter than that, and than `to_beat`.
fn consider(
  plan: Plan,
  wanted: Screen,
  facts: Survey,
  edit best: Draft?,
  to_beat: Int = Int.max_value(),
) fails GaveUp {
  require wanted.cell_count() == facts.cell_count, wanted.columns == facts.columns
  proved require plan.fits(facts)
  claim if succeeds and to_beat == Int.max_value() { best is not none }

  limit = min(size_of(best), to_beat)
  if limit < Int.max_value() and bound.least_size(plan, facts) >= limit { return }
  if plan.draft(wanted, facts, limit) is some(draft) { best = draft }
}

fn size_of(best: read Draft?) -> Int { best?.size() else Int.max_value() }

fn finish(take best: Draft?, wanted: Screen) -> List<u8> fails GaveUp {
  proved require best is not none

  (best else never).stream(wanted)
}

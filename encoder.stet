// Considers a few plans for an update, and sends the first of those that take the fewest bytes.
//
// There's one with copies and one without, and then the same again after clearing the screen. The
// first usually wins, and the others are ruled out as cheaply as they can be.
//
// If the host allows it, up to two more begin by copying blocks. They only have to beat the best
// of those.

import ./bitmap
import ./blocks
import ./bound
import ./copies { OldRows, Sources }
import ./doubt { GaveUp }
import ./painter { Draft, Opening, Plan }
import ./planes { Matches }
import ./request { Change, Goal }
import ./rows { Rows, with_rows }
import ./screen { Screen }
import ./survey { Survey }
import ./wire

// A large block leaves a gap that the quick search can't write a jump across. With more stale cells
// than this there's no time left for the slow one, so the plan is cut into shorter stretches.
const max_stale_for_slow_search = 1000

// If the blocks leave more runs and changes of attribute than this, there's only time for one plan.
const max_breaks_for_two_plans = 4000

// The shortest draft so far. If there's a limit, a plan has to take fewer bytes than that to win.
type Contest { best: Draft? = none, limit: Int? = none }

// The plans include those of `repaint`, so the result can't be longer than that.
pub fn encode(change: Change) -> List<u8> fails GaveUp {
  before = change.before
  wanted = change.goal.wanted
  facts = Survey.new(before, change.goal)
  partly_unknown = change.unknown?.partial_rows(wanted) else []
  var known = Matches.empty(), contest = Contest {}
  with_rows(wanted, new => {
    with_rows(before, rows => {
      sources = Sources {
        old: OldRows { rows, partly_unknown },
        new,
        has_typing: facts.row_has_typing,
      }

      each_plan(Opening {}, facts.changed, sources, facts, edit known, plan => {
        contest.enter(plan, wanted, facts)
      })
    })

    if not bound.repaint_takes(contest.limit else never, new, facts) {
      each_clearing_plan(new, facts, edit known, plan => contest.enter(plan, wanted, facts))
    }
  })

  (take contest.best else never).stream(wanted)
}

// Returns a stream that copies blocks, if it finds one that takes fewer bytes than `limit`.
pub fn encode_with_blocks(change: Change, limit: Size) -> List<u8>? fails GaveUp {
  if limit <= wire.block_order_size { return none }
  before = change.before
  wanted = change.goal.wanted
  facts = Survey.new(before, change.goal)
  (chosen, stale) = blocks.choose(before, wanted, facts)
  if chosen.is_empty() { return none }
  var opening = Opening {}, known = Matches.empty(), contest = Contest { limit }
  for block in chosen { wire.put(edit opening.orders, :copy_block(block)) }
  longest_stretch = if bitmap.count(stale) > max_stale_for_slow_search {
    wire.max_count
  } else {
    facts.cell_count
  }

  if facts.count_breaks(stale) > max_breaks_for_two_plans {
    contest.enter(Plan { opening, copies: [], stale, longest_stretch }, wanted, facts)
  } else {
    with_rows(wanted, new => with_rows(before, rows => {
      // Weighing the partly unknown rows is slow, and `encode` has done it for the stream that this
      // has to beat. Here blocks can bring their known cells, so they're just rows like any other.
      earlier = OldRows { rows, partly_unknown: [] }
      sources = Sources { old: earlier, new, has_typing: facts.row_has_typing }
      each_plan(opening, stale, sources, facts, edit known, plan => {
        contest.enter(Plan { ..plan, longest_stretch }, wanted, facts)
      })
    }))
  }

  (try take contest.best).stream(wanted)
}

pub fn repaint(goal: Goal) -> List<u8> fails GaveUp {
  wanted = goal.wanted
  facts = Survey.new(wanted, goal)
  var known = Matches.empty(), contest = Contest {}
  with_rows(wanted, new => {
    each_clearing_plan(new, facts, edit known, plan => contest.enter(plan, wanted, facts))
  })

  (take contest.best else never).stream(wanted)
}

// Calls `f` with the plan that has copies, if any are worth making, and then with the one that has
// none. `stale` has the cells that the opening leaves to be put right.
inline fn each_plan(
  opening: Opening,
  stale: [u64],
  sources: Sources,
  facts: Survey,
  edit known: Matches,
  f: fn(Plan) fails GaveUp,
) fails GaveUp {
  var left = copy stale
  chosen = sources.choose(facts, edit left, edit known)
  if not chosen.is_empty() { f(Plan { opening, copies: chosen, stale: left }) }
  f(Plan { opening, copies: [], stale })
}

// The same, for the plans that clear the screen first.
inline fn each_clearing_plan(
  new: Rows,
  facts: Survey,
  edit known: Matches,
  f: fn(Plan) fails GaveUp,
) fails GaveUp {
  sources = Sources { old: none, new, has_typing: facts.row_has_typing }
  each_plan(painter.clear(facts), facts.inked, sources, facts, edit known, f)
}

// Makes a plan the best, if it's under the limit. Its size is then the limit for the others.
fn Contest.enter(edit self, plan: Plan, wanted: Screen, facts: Survey) fails GaveUp {
  require wanted.cell_count() == facts.cell_count, wanted.columns == facts.columns
  proved require plan.fits(facts)
  claim if succeeds and (old @limit is none or old @best is not none) { @best is not none }
  claim if succeeds { @limit is not none }

  if @limit is some(limit) and bound.least_size(plan, facts) >= limit { return }
  draft = plan.draft(wanted, facts, @limit) else return
  @limit = draft.size()
  @best = draft
}

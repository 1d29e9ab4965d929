// A lower bound on a plan's size, which is quick to work out and rules out most plans that lose.
//
// It charges bytes to cells, in such a way that no order takes fewer than those of the cells that
// it covers. A run is a longest stretch of like cells, and a gap is one of cells that aren't stale.
//
// - A run's first cell is charged a byte, if it's stale or begins a gap. A jump, an erase or a
//   repeat covers at most one such cell.
// - The second cell of a run is charged for a repeat's character, if it's stale and not a space.
// - A stale cell that's a run by itself, and not a space, is charged again for a write's header.
//   But that's only if no earlier such cell could be in the same write, or an uncharged one is
//   between.
// - A change of attribute between two stale cells is charged for the order that sets it.

import ./painter { Plan }
import ./survey { Survey }

// May stop counting once it has found `enough`.
pub simd fn least_size(plan: Plan, facts: Survey, enough: Int) -> Int {
  require plan.stale.size == facts.blocks.size

  // The last gap needn't be crossed.
  var size = plan.opening.orders.size - 1
  var last_stale: u64 = 0, last_repeats: u64 = 0, last_free: u64 = 0
  for index in 0..plan.stale.size - 1 {
    (stale, block) = (plan.stale[index], facts.blocks[index])
    after_stale = follow(stale, last_stale)
    firsts = ~block.repeats & (stale | after_stale)
    seconds = block.repeats & ~follow(block.repeats, last_repeats) & ~block.spaces & stale
    in_run = block.repeats | (block.repeats >> 1) | (facts.blocks[index + 1].repeats <<% 63)
    plain = stale & ~block.spaces & ~in_run
    free = ~(firsts | seconds) | (~block.joined & ~plain)
    headers = plain & (~block.joined | follow(free, last_free))
    attributes = stale & after_stale & ~block.joined
    size += (firsts | seconds).count_ones() + headers.count_ones() + attributes.count_ones()
    if size >= enough { break }
    (last_stale, last_repeats, last_free) = (stale, block.repeats, free)
  }

  size
}

// Returns the cells that follow those of a set, given one of its words and the word before.
inline fn follow(word: u64, previous: u64) -> u64 { (word <<% 1) | (previous >> 63) }

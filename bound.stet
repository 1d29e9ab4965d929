// A lower bound on a plan's size, which is quick to work out and rules out most plans that lose.
//
// It charges bytes to cells, in such a way that no order takes fewer than those of the cells that
// it covers. A run is a longest stretch of like cells, and a gap is one of cells that aren't stale.
//
// - A run's first cell is charged a byte, if it's stale or begins a gap. A jump, an erase or a
//   repeat covers at most one such cell.
// - The second cell of a run is charged for a repeat's character, if it's stale and not a space.
// - A stale cell that's a run by itself, and not a space, is charged again for a write's header.
//   But that's only if no earlier such cell could be in the same write, or an uncharged one is
//   between.
// - A change of attribute between two stale cells is charged for the bytes that set it.

import masks
import ./bitmap { band, band_at, band_size, following }
import ./painter { Plan }
import ./rows { Rows }
import ./survey { Survey }

pub simd fn least_size(plan: Plan, facts: Survey) -> Int {
  require plan.stale.size == facts.typed.size

  var charges = [0; band_size]
  var last_stale = band(_ => 0), last_repeats = band(_ => 0), last_free = band(_ => 0)
  for base in 0..plan.stale.size / band_size {
    at = base * band_size
    (stale, spaces) = (band_at(plan.stale, at), band_at(facts.spaces, at))
    (joined, repeats) = (band_at(facts.joined, at), band_at(facts.repeats, at))
    (after_stale, after_repeat) = (following(stale, last_stale), following(repeats, last_repeats))
    (in_runs, high) = (facts.in_runs(at), band_at(facts.high, at))
    charged = band(k => {
      (~repeats[k] & (stale[k] | after_stale[k]))
        | (repeats[k] & ~after_repeat[k] & ~spaces[k] & stale[k])
    })

    plain = band(k => stale[k] & ~spaces[k] & ~in_runs[k])
    free = band(k => ~charged[k] | ~(joined[k] | plain[k]))
    after_free = following(free, last_free)
    for k in 0..band_size {
      headers = plain[k] & (~joined[k] | after_free[k])
      attributes = stale[k] & after_stale[k] & ~joined[k]
      charges[k] += charged[k].count_ones() + headers.count_ones()
      charges[k] += attributes.count_ones() + (attributes & high[k]).count_ones()
    }

    (last_stale, last_repeats, last_free) = (stale, repeats, free)
  }

  // The last gap needn't be crossed.
  plan.opening.orders.size + charges.sum() - 1
}

// Whether it's quick to see that clearing and repainting takes at least `size` bytes, whichever
// rows are then copied. That's usual for a small update, and saves choosing the copies.
//
// A cell that's novel takes a byte unless it's blank or comes with a copy. This only looks at each
// row's first word, and supposes that the row is copied from whichever one above would bring most.
pub simd fn repaint_takes(size: Int, wanted: Rows, facts: Survey) -> Bool {
  require wanted.count == facts.row_has_typing.size, wanted.columns == facts.columns

  if size > bitmap.count(facts.novel) * 2 / 3 { return false }
  (characters, columns, skipped) =
    (wanted.cells.characters, wanted.columns, rows.margin(wanted.columns))
  var least = 0
  for row in 0..facts.row_has_typing.size {
    start = row * columns
    novel = (bitmap.window(facts.novel, start) & bitmap.window(facts.inked, start)) <<% skipped
    target = survey.load(characters, start)
    var fewest = novel.count_ones(), from = max(row - rows.reach, 0) * columns
    while from < start {
      fewest = min(
        fewest,
        (masks.bitmask_x64(k => characters[from + k] != target[k]) & novel).count_ones(),
      )
      from += columns
    }

    least += fewest
    if least >= size { return true }
  }

  false
}

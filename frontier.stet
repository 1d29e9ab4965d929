// Finds the fewest bytes that put a stretch of cells right, working from left to right.
//
// It's a shortest path over the cursor's places, with no stale cell left behind. Three facts keep
// it quick:
//
// - Attributes can be left out of the search. An order that paints no stale cell is no cheaper than
//   a jump, so a best path only needs the attributes of the stale cells, in turn.
// - Getting further never costs less. So it's enough to know the furthest place for each cost,
//   which is that cost's frontier, and the time goes by the stream's bytes and not by the cells.
// - Headers differ by at most a byte. So a write should start wherever its characters would bring
//   the total lowest, and at the last such place if there's a tie.
//
// Of two orders that end a path at the same cost, a jump is chosen, then an erase, a write and a
// repeat, and then the shorter. Jumps have to come first, or an erase of correct cells might be
// chosen, and then need an attribute that wasn't counted.

import ./bitmap
import ./path { Path, Stretch }
import ./survey { Survey }
import ./wire { max_count, max_short_count }

// `write_start` is where to start a write that covers one more cell for one more byte, if any does.
data Frontier { place: Size, write_start: Int }

const no_write = -1

// Puts the stretch's orders before those that a path already has.
pub fn search(facts: Survey, stale: [u64], stretch: Stretch, edit found: Path) {
  frontiers = advance(facts, stale, stretch)
  var place = stretch.to, cost = frontiers.size
  while cost > 0 {
    earliest = max(stretch.from, place - max_count)
    jump_start = bitmap.after_last_in(earliest, place, i => stale[i])
    size_before = found.size
    if count_to(frontiers, cost, jump_start, place) is some(count) {
      found.prepend(:jump_forward, count)
      place -= count
    } else {
      place -= prepend_paint(
        facts,
        frontiers,
        cost,
        earliest,
        place,
        jump_start == place,
        edit found,
      )
    }

    cost -= found.size - size_before
  }
}

// Adds the best order that paints up to `place`, and returns how many cells it covers.
fn prepend_paint(
  facts: Survey,
  frontiers: [Frontier],
  cost: Size,
  earliest: Size,
  place: Size,
  is_last_stale: Bool,
  edit found: Path,
) -> wire.Count {
  run_start = bitmap.after_last_in(earliest + 1, place, i => ~facts.repeats[i]) - 1
  is_space = bitmap.has(facts.spaces, place - 1)
  if is_space and count_to(frontiers, cost, run_start, place) is some(count) {
    found.prepend(:erase, count)
    return count
  }

  last = frontiers[cost - 1]
  if is_last_stale and last.place == place - 1 and last.write_start != no_write {
    found.prepend(:write, place - last.write_start)
    return place - last.write_start
  }

  count = count_to(frontiers, cost - 1, run_start, place) else panic("some order got this far")
  found.prepend(:repeat, count)
  count
}

// Returns the count of an order that starts no sooner than `earliest` and ends at `place`, if one
// can with the path up to its header costing no more than `cost`.
inline fn count_to(frontiers: [Frontier], cost: Int, earliest: Size, place: Size) -> Int? {
  short_start = max(earliest, place - max_short_count)
  if cost >= 1 and short_start <= frontiers[cost - 1].place { return place - short_start }
  if cost >= 2 and earliest <= frontiers[cost - 2].place { return place - earliest }
  none
}

// Returns the frontier of each cost that isn't enough to cross the stretch.
fn advance(facts: Survey, stale: [u64], stretch: Stretch) -> List<Frontier> {
  var frontiers = List<Frontier>(), place: Int = stretch.from

  // How far two and three more bytes are known to reach.
  var second = place, third = place

  // Where the correct cells from `place` on end, and those that are like it, and its attribute.
  var gap_end = -1, run_end = -1, attribute_end = -1

  // A place's excess is how much more it costs to reach than a byte for each cell.
  var write_start = 0, write_excess = 0
  while place < stretch.to {
    cost = frontiers.size
    if place > gap_end { gap_end = bitmap.first_in(place, stretch.to, i => stale[i]) }
    is_typed = bitmap.has(facts.typed, place)
    if place >= run_end {
      run_end = if is_typed {
        place
      } else {
        bitmap.first_in(place + 1, stretch.to, i => ~facts.repeats[i])
      }
    }

    if place >= attribute_end or cost - place <= write_excess {
      (write_start, write_excess) = (place, cost - place)
    } else if place - write_start >= max_count {
      (write_start, write_excess) = best_write_start(frontiers, place)
    }

    if place >= attribute_end {
      attribute_end = bitmap.first_in(place + 1, stretch.to, i => ~facts.joined[i])
    }

    can_write =
      not is_typed and write_excess + place + wire.header_size(place + 1 - write_start) <= cost
    frontiers.push(Frontier { place, write_start: if can_write { write_start } else { no_write } })

    free_end = if bitmap.has(facts.spaces, place) { max(gap_end, run_end) } else { gap_end }

    (short, long) = (place + max_short_count, place + max_count)
    (place, second, third) = (
      max(max(second, min(free_end, short)), place + Int(can_write)),
      max(third, max(min(free_end, long), min(run_end, short))),
      min(run_end, long),
    )
  }

  frontiers
}

// Returns the best start of a write that covers the cell at `place`, and its excess.
//
// This scan is only needed when the best start falls out of reach. The next best has a higher
// excess, and a write adds at most two to that, so there are only a few scans in every max_count
// cells.
fn best_write_start(frontiers: [Frontier], place: Size) -> (Int, Int) {
  var start: Int = place, excess = frontiers.size - place
  for cost, frontier in reverse frontiers {
    if frontier.place <= place - max_count { break }
    if cost - frontier.place < excess { (start, excess) = (frontier.place, cost - frontier.place) }
  }

  (start, excess)
}
